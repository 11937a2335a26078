// The C side of legacy.stet, which carries icons to and from the library in the legacy folder.
// files: legacy
// cc: -Ilegacy legacy/writer.c
#include <stdlib.h>
#include "iconpack.h"
#include "stet.h"

static const IcpVerb verb_of_kind[] = {
  [Kind_line] = ICP_LINE, [Kind_quadratic] = ICP_QUADRATIC, [Kind_cubic] = ICP_CUBIC,
};

static void append_bytes(void *context, const uint8_t *bytes, size_t size) {
  stet_append((Bytes *)context, bytes, size);
}

static uint32_t as_count(size_t size) {
  if (size > UINT32_MAX) abort();
  return (uint32_t)size;
}

// Returns the points that follow this step's.
static const Point *write_step(const IcpWriter *writer, IcpVerb verb, const Point *points) {
  IcpPoint narrow[3];
  int count = icp_point_count(verb);
  for (int i = 0; i < count; i++) narrow[i] = (IcpPoint){(int16_t)points[i].x, (int16_t)points[i].y};
  icp_write_step(writer, verb, narrow);
  return points + count;
}

// The types in pack.stet ensure that coordinates fit in 16 bits, and that no point is missing.
static void write_outline(const IcpWriter *writer, Outline outline) {
  const Point *next = write_step(writer, ICP_MOVE, outline.points.data);
  for (size_t i = 0; i < outline.kinds.size; i++) {
    next = write_step(writer, verb_of_kind[outline.kinds.data[i]], next);
  }
}

static Bytes legacy_encode(Pack pack) {
  Bytes bytes = {0};
  IcpWriter writer = {append_bytes, &bytes};
  icp_begin_pack(&writer, (uint32_t)pack.grid, as_count(pack.icons.size));
  for (size_t i = 0; i < pack.icons.size; i++) {
    Icon icon = pack.icons.data[i];
    icp_begin_icon(&writer, icon.name.data, as_count(icon.name.size));
    for (size_t j = 0; j < icon.outlines.size; j++) write_outline(&writer, icon.outlines.data[j]);
    icp_end_icon(&writer);
  }
  return bytes;
}
