// Gives the decoder damaged copies of the pack on standard input. decoder.sh builds it.
#include <stdio.h>
#include <stdlib.h>
#include <string.h>
#include "iconpack.h"

// The sink reads all that it's given, so that the sanitizers see a bad pointer.
static volatile int seen;

static void begin_pack(void *context, uint32_t grid) { seen = (int)grid; }
static void end_icon(void *context, size_t byte_count) { seen = (int)byte_count; }

static void begin_icon(void *context, const char *name, uint32_t name_size) {
  for (uint32_t i = 0; i < name_size; i++) seen = name[i];
}

static void step(void *context, IcpVerb verb, const IcpPoint *points) {
  for (int i = 0; i < icp_point_count(verb); i++) seen = points[i].x + points[i].y;
}

int main(void) {
  static uint8_t pack[1 << 16];
  size_t pack_size = fread(pack, 1, sizeof pack, stdin);
  IcpSink sink = {begin_pack, begin_icon, step, end_icon, NULL};
  if (icp_decode(pack, pack_size, &sink).problem) return 1;

  for (int round = 0; round < 200000; round++) {
    size_t size = round % 4 ? pack_size : 1 + rand() % pack_size;
    uint8_t *bytes = memcpy(malloc(size), pack, size);
    for (int edits = rand() % 4; edits > 0; edits--) bytes[rand() % size] = (uint8_t)rand();
    if (icp_decode(bytes, size, &sink).offset > size) return 1;
    free(bytes);
  }
  return 0;
}
