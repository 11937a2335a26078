// The older C writer. legacy.c answers this port with the library in the legacy folder.

import ./pack { Pack }

pub port Legacy {
  encode(pack: Pack) readonly -> List<u8>
}
