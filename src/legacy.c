// The C side of legacy.stet, which carries icons to and from the library in the legacy folder.
// files: legacy
// cc: -Ilegacy legacy/writer.c legacy/decoder.c
#include <stdlib.h>
#include "iconpack.h"
#include "stet.h"

static const IcpVerb verb_of_kind[] = {
  [Kind_line] = ICP_LINE, [Kind_quadratic] = ICP_QUADRATIC, [Kind_cubic] = ICP_CUBIC,
};

static const Kind kind_of_verb[] = {
  [ICP_LINE] = Kind_line, [ICP_QUADRATIC] = Kind_quadratic, [ICP_CUBIC] = Kind_cubic,
};

static void append_bytes(void *context, const uint8_t *bytes, size_t size) {
  stet_append((Bytes *)context, bytes, size);
}

static uint32_t as_count(size_t size) {
  if (size > UINT32_MAX) abort();
  return (uint32_t)size;
}

// Returns the points that follow this step's.
static const Point *write_step(const IcpWriter *writer, IcpVerb verb, const Point *points) {
  IcpPoint narrow[3];
  int count = icp_point_count(verb);
  for (int i = 0; i < count; i++) narrow[i] = (IcpPoint){(int16_t)points[i].x, (int16_t)points[i].y};
  icp_write_step(writer, verb, narrow);
  return points + count;
}

// The types in pack.stet ensure that coordinates fit in 16 bits, and that no point is missing.
static void write_outline(const IcpWriter *writer, Outline outline) {
  const Point *next = write_step(writer, ICP_MOVE, outline.points.data);
  for (size_t i = 0; i < outline.kinds.size; i++) {
    next = write_step(writer, verb_of_kind[outline.kinds.data[i]], next);
  }
}

static Bytes legacy_encode(Pack pack) {
  Bytes bytes = {0};
  IcpWriter writer = {append_bytes, &bytes};
  icp_begin_pack(&writer, (uint32_t)pack.grid, as_count(pack.icons.size));
  for (size_t i = 0; i < pack.icons.size; i++) {
    Icon icon = pack.icons.data[i];
    icp_begin_icon(&writer, icon.name.data, as_count(icon.name.size));
    for (size_t j = 0; j < icon.outlines.size; j++) write_outline(&writer, icon.outlines.data[j]);
    icp_end_icon(&writer);
  }
  return bytes;
}

// These make up a sink that collects everything in a Decoded.

static void begin_pack(void *context, uint32_t grid) { ((Decoded *)context)->pack.grid = grid; }

static void begin_icon(void *context, const char *name, uint32_t name_size) {
  stet_push(&((Decoded *)context)->pack.icons, (Icon){.name = stet_text(name, name_size)});
}

static void add_step(void *context, IcpVerb verb, const IcpPoint *points) {
  IconList icons = ((Decoded *)context)->pack.icons;
  OutlineList *outlines = &icons.data[icons.size - 1].outlines;
  if (verb == ICP_MOVE) stet_push(outlines, (Outline){0});

  Outline *outline = &outlines->data[outlines->size - 1];
  if (verb != ICP_MOVE) stet_push(&outline->kinds, kind_of_verb[verb]);
  for (int i = 0; i < icp_point_count(verb); i++) {
    stet_push(&outline->points, (Point){points[i].x, points[i].y});
  }
}

static void end_icon(void *context, size_t byte_count) {
  stet_push(&((Decoded *)context)->icon_sizes, (int64_t)byte_count);
}

static StetOutcome legacy_decode(Bytes bytes, StetOutcome ok(Decoded result)) {
  Decoded decoded = {0};
  IcpSink sink = {begin_pack, begin_icon, add_step, end_icon, &decoded};
  IcpResult result = icp_decode(bytes.data, bytes.size, &sink);
  if (!result.problem) return ok(decoded);
  return fail_with_Damaged((Damaged){stet_string(result.problem), (int64_t)result.offset});
}
