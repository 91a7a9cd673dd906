// Where a byte of the file is kept. Only claims use this: each part of the merged index says, in
// the plainest way, where it has each byte, and each way of reading claims to return just those.

import ../storage/device { Run }

pub spec data Location { worker: Int, address: Int }

// The byte at a location, or the one that's `under` it if there's none.
pub spec fn shown(runs: [Run], location: Location?, under: u8) -> u8 {
  Location { worker, address } = location else return under
  if 0 <= worker < runs.size and 0 <= address < runs[worker].bytes.size {
    runs[worker].bytes[address]
  } else {
    0
  }
}
