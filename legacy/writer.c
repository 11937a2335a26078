// The older encoder, which gives each step an absolute instruction of its own.
#include "iconpack.h"

static void put_byte(const IcpWriter *writer, uint8_t byte) {
  writer->put(writer->context, &byte, 1);
}

static void put_count(const IcpWriter *writer, uint32_t count) {
  for (; count >= 0x80; count >>= 7) put_byte(writer, 0x80 | (count & 0x7f));
  put_byte(writer, (uint8_t)count);
}

static void put_number(const IcpWriter *writer, int32_t number) {
  put_count(writer, (uint32_t)(number < 0 ? -2 * number - 1 : 2 * number));
}

void icp_begin_pack(const IcpWriter *writer, uint32_t grid, uint32_t icon_count) {
  writer->put(writer->context, (const uint8_t *)ICP_MAGIC, ICP_MAGIC_SIZE);
  put_count(writer, grid);
  put_count(writer, icon_count);
}

void icp_begin_icon(const IcpWriter *writer, const char *name, uint32_t name_size) {
  put_count(writer, name_size);
  writer->put(writer->context, (const uint8_t *)name, name_size);
}

void icp_write_step(const IcpWriter *writer, IcpVerb verb, const IcpPoint *points) {
  put_byte(writer, (uint8_t)(verb << 3));
  for (int i = 0; i < icp_point_count(verb); i++) {
    put_number(writer, points[i].x);
    put_number(writer, points[i].y);
  }
}

void icp_end_icon(const IcpWriter *writer) { put_byte(writer, ICP_END); }
