// The older icon library. FORMAT.md describes the bytes.
#ifndef ICONPACK_H
#define ICONPACK_H

#include <stddef.h>
#include <stdint.h>

#define ICP_MAGIC "ICP1"
#define ICP_MAGIC_SIZE 4
#define ICP_END 0x00

typedef struct { int16_t x, y; } IcpPoint;

// Each verb's value is also the number of its absolute form.
typedef enum { ICP_MOVE = 1, ICP_LINE, ICP_QUADRATIC, ICP_CUBIC } IcpVerb;

static inline int icp_point_count(IcpVerb verb) {
  return verb == ICP_CUBIC ? 3 : verb == ICP_QUADRATIC ? 2 : 1;
}

// The writer hands its bytes to `put`, in order.
typedef struct {
  void (*put)(void *context, const uint8_t *bytes, size_t size);
  void *context;
} IcpWriter;

// Begin the pack. Then for each icon, begin it, write its steps and end it.
void icp_begin_pack(const IcpWriter *writer, uint32_t grid, uint32_t icon_count);
void icp_begin_icon(const IcpWriter *writer, const char *name, uint32_t name_size);
void icp_write_step(const IcpWriter *writer, IcpVerb verb, const IcpPoint *points);
void icp_end_icon(const IcpWriter *writer);

// The decoder tells a sink what it reads, in order. The application's sink draws it.
typedef struct {
  void (*begin_pack)(void *context, uint32_t grid);
  void (*begin_icon)(void *context, const char *name, uint32_t name_size);
  void (*step)(void *context, IcpVerb verb, const IcpPoint *points);
  void (*end_icon)(void *context, size_t byte_count);  // The count includes the icon's name.
  void *context;
} IcpSink;

typedef struct {
  const char *problem;  // This is NULL if the pack is whole and valid.
  size_t offset;        // The number of bytes that were read.
} IcpResult;

// Reads any bytes safely. The sink may hear of the start of a pack that turns out to be damaged.
IcpResult icp_decode(const uint8_t *bytes, size_t size, const IcpSink *sink);

#endif
