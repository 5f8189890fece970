// The rack of the cases that were worked out by hand, in which each block is full of one byte.

import parity { DiskArray, Options }
import ../drives { Drives, block_size }
import ../simulator { Rack }
import ./helpers { play }

pub const options = Options { chunk_blocks: 2, region_stripes: 1 }

pub fn fill(edit rack: Rack, edit array: DiskArray, first: Size, count: Size, value: u8) {
  with Drives = edit rack { array.write(first, List.filled(count * block_size, value)) }
}

pub fn record(edit rack: Rack, edit array: DiskArray, value: u8) {
  fill(edit rack, edit array, 0, 4, value)
  with Drives = edit rack { array.flush() }
}

// The byte that each of a few blocks is full of.
pub fn values(
  edit rack: Rack,
  edit array: DiskArray,
  count: Size = 4,
  first: Size = 0,
) -> List<u8> {
  bytes = with Drives = edit rack { play(edit array, first, count) }
  found = List.filled_by(count, block => bytes[block * block_size])
  expect bytes == found.flat_map(value => List.filled(block_size, value))
  found
}

pub fn filled_rack() -> (Rack, DiskArray) {
  var rack = Rack.new(6, 66, seed: each(0..8))
  var array = with Drives = edit rack { DiskArray.create([0, 1, 2], options) }
  fill(edit rack, edit array, 0, 128, 1)
  with Drives = edit rack { array.flush() }
  (rack, array)
}
