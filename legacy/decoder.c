// The decoder that the application draws with.
#include <stdbool.h>
#include <string.h>
#include "iconpack.h"

typedef struct {
  const uint8_t *bytes;
  size_t size, at;
  const char *problem;
  const IcpSink *sink;
} Reader;

typedef struct { int64_t x, y; } Vector;
typedef struct { IcpVerb verb; Vector legs[3]; } Step;

// A backward replay reaches the furthest: 256 steps, and two more for each of its next 15.
#define HISTORY_SIZE (256 + 2 * 15)

// The state that starts afresh with each icon.
typedef struct {
  Vector pen;
  size_t step_count;
  Step history[HISTORY_SIZE];  // Step n is at n % HISTORY_SIZE.
} Path;

typedef enum { UNKNOWN, ABSOLUTE, RELATIVE, ACROSS, DOWN, SMOOTH } Style;

static const struct { Style style; IcpVerb verb; } forms[16] = {
  [1] = {ABSOLUTE, ICP_MOVE}, {ABSOLUTE, ICP_LINE}, {ABSOLUTE, ICP_QUADRATIC}, {ABSOLUTE, ICP_CUBIC},
  [5] = {RELATIVE, ICP_MOVE}, {RELATIVE, ICP_LINE}, {RELATIVE, ICP_QUADRATIC}, {RELATIVE, ICP_CUBIC},
  [9] = {ACROSS, ICP_LINE}, {DOWN, ICP_LINE}, {SMOOTH, ICP_QUADRATIC}, {SMOOTH, ICP_CUBIC},
};

enum { REPLAY = 0x80, BACKWARD = 0x40, FLIP_Y = 0x20, FLIP_X = 0x10 };

// Every function that returns a bool returns false once it has recorded a problem.
static bool refuse(Reader *reader, const char *problem) {
  reader->problem = problem;
  return false;
}

static bool read_byte(Reader *reader, uint8_t *byte) {
  if (reader->at == reader->size) return refuse(reader, "it's cut short");
  *byte = reader->bytes[reader->at++];
  return true;
}

static bool read_count(Reader *reader, uint32_t *count) {
  *count = 0;
  for (int shift = 0;; shift += 7) {
    uint8_t byte;
    if (!read_byte(reader, &byte)) return false;
    if (shift == 28 && byte > 0x0f) return refuse(reader, "a number is too large");
    *count |= (uint32_t)(byte & 0x7f) << shift;
    if (byte < 0x80) return true;
  }
}

static bool read_number(Reader *reader, int64_t *number) {
  uint32_t count;
  if (!read_count(reader, &count)) return false;
  *number = count % 2 ? -(int64_t)(count / 2) - 1 : (int64_t)(count / 2);
  return true;
}

static bool read_vector(Reader *reader, Vector *vector) {
  return read_number(reader, &vector->x) && read_number(reader, &vector->y);
}

static bool is_coordinate(int64_t number) { return INT16_MIN <= number && number <= INT16_MAX; }

static bool draw(Reader *reader, Path *path, Step step) {
  IcpPoint points[3];
  for (int i = 0; i < icp_point_count(step.verb); i++) {
    Vector pen = {path->pen.x + step.legs[i].x, path->pen.y + step.legs[i].y};
    if (!is_coordinate(pen.x) || !is_coordinate(pen.y)) return refuse(reader, "a point is out of range");
    points[i] = (IcpPoint){(int16_t)pen.x, (int16_t)pen.y};
    path->pen = pen;
  }

  path->history[path->step_count++ % HISTORY_SIZE] = step;
  reader->sink->step(reader->sink->context, step.verb, points);
  return true;
}

static Vector last_leg(const Path *path) {
  const Step *step = &path->history[(path->step_count - 1) % HISTORY_SIZE];
  return step->legs[icp_point_count(step->verb) - 1];
}

// Fills in the legs of a step that has only its verb.
static bool read_legs(Reader *reader, const Path *path, Style style, Step *step) {
  if (style == ACROSS) return read_number(reader, &step->legs[0].x);
  if (style == DOWN) return read_number(reader, &step->legs[0].y);
  if (style == SMOOTH) step->legs[0] = last_leg(path);

  Vector from = path->pen;
  for (int i = style == SMOOTH ? 1 : 0; i < icp_point_count(step->verb); i++) {
    Vector read;
    if (!read_vector(reader, &read)) return false;
    step->legs[i] = style == ABSOLUTE ? (Vector){read.x - from.x, read.y - from.y} : read;
    from = read;
  }
  return true;
}

static bool run_drawing(Reader *reader, Path *path, uint8_t opcode) {
  Style style = forms[opcode >> 3].style;
  IcpVerb verb = forms[opcode >> 3].verb;
  if (style == UNKNOWN) return refuse(reader, "an opcode is unknown");
  if (path->step_count == 0 && verb != ICP_MOVE) return refuse(reader, "an icon starts with no move");

  for (int left = (opcode & 7) + 1; left > 0; left--) {
    Step step = {.verb = verb};
    if (!read_legs(reader, path, style, &step) || !draw(reader, path, step)) return false;
  }
  return true;
}

static Step replayed(const Step *source, uint8_t opcode) {
  Step step = {.verb = source->verb};
  int count = icp_point_count(step.verb);
  for (int i = 0; i < count; i++) {
    Vector leg = source->legs[opcode & BACKWARD ? count - 1 - i : i];
    if (opcode & BACKWARD) leg = (Vector){-leg.x, -leg.y};
    step.legs[i] = (Vector){opcode & FLIP_X ? -leg.x : leg.x, opcode & FLIP_Y ? -leg.y : leg.y};
  }
  return step;
}

static bool run_replay(Reader *reader, Path *path, uint8_t opcode) {
  uint8_t skipped;
  if (!read_byte(reader, &skipped)) return false;

  int64_t source = (int64_t)path->step_count - 1 - skipped;
  for (int left = (opcode & 15) + 1; left > 0; left--) {
    if (source < 0) return refuse(reader, "a replay reaches before its icon");
    if (!draw(reader, path, replayed(&path->history[source % HISTORY_SIZE], opcode))) return false;
    source += opcode & BACKWARD ? -1 : 1;
  }
  return true;
}

static bool is_name_byte(uint8_t c) {
  return ('a' <= c && c <= 'z') || ('A' <= c && c <= 'Z') || ('0' <= c && c <= '9')
    || c == '-' || c == '_' || c == '.';
}

static bool read_name(Reader *reader) {
  uint32_t size;
  if (!read_count(reader, &size)) return false;
  if (size == 0) return refuse(reader, "a name is invalid");

  const char *name = (const char *)reader->bytes + reader->at;
  for (uint32_t i = 0; i < size; i++) {
    uint8_t byte;
    if (!read_byte(reader, &byte)) return false;
    if (!is_name_byte(byte)) return refuse(reader, "a name is invalid");
  }

  reader->sink->begin_icon(reader->sink->context, name, size);
  return true;
}

static bool read_icon(Reader *reader) {
  size_t start = reader->at;
  if (!read_name(reader)) return false;

  Path path = {0};
  for (;;) {
    uint8_t opcode;
    if (!read_byte(reader, &opcode)) return false;
    if (opcode == ICP_END) break;
    bool is_valid = opcode & REPLAY ? run_replay(reader, &path, opcode) : run_drawing(reader, &path, opcode);
    if (!is_valid) return false;
  }

  reader->sink->end_icon(reader->sink->context, reader->at - start);
  return true;
}

static bool read_pack(Reader *reader) {
  if (reader->size < ICP_MAGIC_SIZE || memcmp(reader->bytes, ICP_MAGIC, ICP_MAGIC_SIZE) != 0) {
    return refuse(reader, "it isn't an icon pack");
  }
  reader->at = ICP_MAGIC_SIZE;

  uint32_t grid, icon_count;
  if (!read_count(reader, &grid)) return false;
  if (grid == 0 || grid % 2 != 0 || grid > INT16_MAX) return refuse(reader, "the grid is invalid");
  reader->sink->begin_pack(reader->sink->context, grid);

  if (!read_count(reader, &icon_count)) return false;
  for (uint32_t i = 0; i < icon_count; i++) {
    if (!read_icon(reader)) return false;
  }
  return reader->at == reader->size || refuse(reader, "bytes follow the last icon");
}

IcpResult icp_decode(const uint8_t *bytes, size_t size, const IcpSink *sink) {
  Reader reader = {.bytes = bytes, .size = size, .sink = sink};
  read_pack(&reader);
  return (IcpResult){reader.problem, reader.at};
}
