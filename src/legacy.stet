// The older C writer and its decoder. legacy.c answers this port with the library in legacy/.

import ./pack { Pack }

// `icon_sizes` has the number of bytes that each icon took.
pub data Decoded { pack: Pack, icon_sizes: List<Size> } where icon_sizes.size == pack.icons.size

// `offset` is the number of bytes that the decoder had read when it stopped.
pub data Damaged { problem: Text, offset: Size }

pub port Legacy {
  encode(pack: Pack) readonly -> List<u8>
  decode(bytes: [u8]) readonly -> Decoded fails Damaged
}
