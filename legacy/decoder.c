// The decoder that the application draws with.
#include <stdbool.h>
#include <string.h>
#include "iconpack.h"

typedef struct {
  const uint8_t *bytes;
  size_t size, at;
  const char *problem;
  const IcpSink *sink;
} Reader;

// The state that starts afresh with each icon.
typedef struct {
  size_t step_count;
} Path;

typedef struct { int64_t x, y; } Vector;

// Every function that returns a bool returns false once it has recorded a problem.
static bool refuse(Reader *reader, const char *problem) {
  reader->problem = problem;
  return false;
}

static bool read_byte(Reader *reader, uint8_t *byte) {
  if (reader->at == reader->size) return refuse(reader, "it's cut short");
  *byte = reader->bytes[reader->at++];
  return true;
}

static bool read_count(Reader *reader, uint32_t *count) {
  *count = 0;
  for (int shift = 0;; shift += 7) {
    uint8_t byte;
    if (!read_byte(reader, &byte)) return false;
    if (shift == 28 && byte > 0x0f) return refuse(reader, "a number is too large");
    *count |= (uint32_t)(byte & 0x7f) << shift;
    if (byte < 0x80) return true;
  }
}

static bool read_number(Reader *reader, int64_t *number) {
  uint32_t count;
  if (!read_count(reader, &count)) return false;
  *number = count % 2 ? -(int64_t)(count / 2) - 1 : (int64_t)(count / 2);
  return true;
}

static bool read_vector(Reader *reader, Vector *vector) {
  return read_number(reader, &vector->x) && read_number(reader, &vector->y);
}

static bool is_coordinate(int64_t number) { return INT16_MIN <= number && number <= INT16_MAX; }

static bool draw_absolute(Reader *reader, Path *path, IcpVerb verb) {
  if (path->step_count == 0 && verb != ICP_MOVE) return refuse(reader, "an icon starts with no move");

  IcpPoint points[3];
  for (int i = 0; i < icp_point_count(verb); i++) {
    Vector point;
    if (!read_vector(reader, &point)) return false;
    if (!is_coordinate(point.x) || !is_coordinate(point.y)) return refuse(reader, "a point is out of range");
    points[i] = (IcpPoint){(int16_t)point.x, (int16_t)point.y};
  }

  path->step_count++;
  reader->sink->step(reader->sink->context, verb, points);
  return true;
}

static bool run_drawing(Reader *reader, Path *path, uint8_t opcode) {
  int form = opcode >> 3;
  if (form < ICP_MOVE || form > ICP_CUBIC) return refuse(reader, "an opcode is unknown");

  for (int left = (opcode & 7) + 1; left > 0; left--) {
    if (!draw_absolute(reader, path, (IcpVerb)form)) return false;
  }
  return true;
}

static bool is_name_byte(uint8_t c) {
  return ('a' <= c && c <= 'z') || ('A' <= c && c <= 'Z') || ('0' <= c && c <= '9')
    || c == '-' || c == '_' || c == '.';
}

static bool read_name(Reader *reader) {
  uint32_t size;
  if (!read_count(reader, &size)) return false;
  if (size == 0) return refuse(reader, "a name is invalid");

  const char *name = (const char *)reader->bytes + reader->at;
  for (uint32_t i = 0; i < size; i++) {
    uint8_t byte;
    if (!read_byte(reader, &byte)) return false;
    if (!is_name_byte(byte)) return refuse(reader, "a name is invalid");
  }

  reader->sink->begin_icon(reader->sink->context, name, size);
  return true;
}

static bool read_icon(Reader *reader) {
  size_t start = reader->at;
  if (!read_name(reader)) return false;

  Path path = {0};
  for (;;) {
    uint8_t opcode;
    if (!read_byte(reader, &opcode)) return false;
    if (opcode == ICP_END) break;
    if (!run_drawing(reader, &path, opcode)) return false;
  }

  reader->sink->end_icon(reader->sink->context, reader->at - start);
  return true;
}

static bool read_pack(Reader *reader) {
  if (reader->size < ICP_MAGIC_SIZE || memcmp(reader->bytes, ICP_MAGIC, ICP_MAGIC_SIZE) != 0) {
    return refuse(reader, "it isn't an icon pack");
  }
  reader->at = ICP_MAGIC_SIZE;

  uint32_t grid, icon_count;
  if (!read_count(reader, &grid)) return false;
  if (grid == 0 || grid % 2 != 0 || grid > INT16_MAX) return refuse(reader, "the grid is invalid");
  reader->sink->begin_pack(reader->sink->context, grid);

  if (!read_count(reader, &icon_count)) return false;
  for (uint32_t i = 0; i < icon_count; i++) {
    if (!read_icon(reader)) return false;
  }
  return reader->at == reader->size || refuse(reader, "bytes follow the last icon");
}

IcpResult icp_decode(const uint8_t *bytes, size_t size, const IcpSink *sink) {
  Reader reader = {.bytes = bytes, .size = size, .sink = sink};
  read_pack(&reader);
  return (IcpResult){reader.problem, reader.at};
}
