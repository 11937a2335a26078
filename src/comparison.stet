// Compares the new encoding of a pack with the old writer's, through the old decoder.

import ./legacy { Decoded, Legacy }
import ./pack { Pack }

pub data Sizes { old_bytes: Size, new_bytes: Size }

// A new encoding that has passed the comparison. Only `compare` can make one.
pub type Compared {
  pub readonly bytes: List<u8>,
  pub readonly whole_file: Sizes,
  pub readonly icons: List<Sizes>,
}
  // No icon has grown, even if the others would make up for it.
  claim every sizes in @icons { sizes.new_bytes <= sizes.old_bytes }

// Any of these is a bug in an encoder or in the decoder.
pub table Mismatch | message: Str {
  old_differs      | "the old encoding doesn't decode to the snapped points"
  new_differs      | "the new encoding doesn't decode to the snapped points"
  larger           | "the new encoding is larger than the old"
}

fn decode_exactly(bytes: [u8], snapped: Pack, mismatch: Mismatch) -> Decoded {
  decoded = Legacy.decode(bytes) catch _ { fail mismatch }
  if decoded.pack != snapped { fail mismatch }
  decoded
}

spec fn was_decoded(bytes: [u8], snapped: Pack, icon_sizes: [Size]) -> Bool {
  any Legacy.decode(given) returned decoded {
    given == bytes and decoded.pack == snapped and decoded.icon_sizes == icon_sizes
  }
}

pub fn compare(snapped: Pack, bytes: [u8]) -> Compared {
  claim if succeeds {
    any Legacy.encode(given) returned encoding {
      given == snapped and result.bytes.size <= encoding.size
    }
  }

  // Both encodings decode to the snapped points. The sizes are theirs, and those of their icons as
  // the decoder counts them.
  claim if succeeds {
    any Legacy.encode(given) returned encoding {
      given == snapped
        and result.whole_file == Sizes { old_bytes: encoding.size, new_bytes: bytes.size }
        and was_decoded(encoding, snapped, result.icons.map(sizes => sizes.old_bytes))
        and was_decoded(result.bytes, snapped, result.icons.map(sizes => sizes.new_bytes))
    }
  }

  old_encoding = Legacy.encode(snapped)
  old_sizes = decode_exactly(old_encoding, snapped, :old_differs).icon_sizes
  new_sizes = decode_exactly(bytes, snapped, :new_differs).icon_sizes

  whole_file = Sizes { old_bytes: old_encoding.size, new_bytes: bytes.size }
  icons =
    List.filled_by(new_sizes.size, i => Sizes { old_bytes: old_sizes[i], new_bytes: new_sizes[i] })
  if (icons + [whole_file]).any(sizes => sizes.new_bytes > sizes.old_bytes) { fail Mismatch.larger }
  Compared { bytes: copy bytes, whole_file, icons }
}
