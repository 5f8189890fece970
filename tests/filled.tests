// The rack of the cases that were worked out by hand, in which each block is full of one byte.

import parity { DiskArray, Options }
import ../drives { Drives, block_size }
import ../simulator { Rack }
import ./helpers { play }

pub const options = Options { chunk_blocks: 2, region_stripes: 1 }

pub fn fill(edit rack: Rack, edit array: DiskArray, first: Size, count: Size, value: u8) {
  with Drives = edit rack { array.write(first, List.filled(count * block_size, value)) }
}

// Fills the first stripe, and flushes it.
pub fn record(edit rack: Rack, edit array: DiskArray, value: u8) {
  fill(edit rack, edit array, 0, 4, value)
  with Drives = edit rack { array.flush() }
}

// The byte that each of a few blocks is full of.
pub fn values(
  edit rack: Rack,
  edit array: DiskArray,
  count: Size = 4,
  first: Size = 0,
) -> List<u8> {
  bytes = with Drives = edit rack { play(edit array, first, count) }
  found = List.filled_by(count, block => bytes[block * block_size])
  expect bytes == found.flat_map(value => List.filled(block_size, value))
  found
}

pub fn expect_ones(edit rack: Rack, edit array: DiskArray, count: Size = 128) {
  expect values(edit rack, edit array, count).all(value => value == 1)
}

pub fn each_seed() -> Int { each(0..8) }

// Six drives, with an array in the first three bays whose 128 blocks are full of 1 and flushed.
// Unless it's given a seed, the test runs once for each.
pub fn filled_rack(seed: Int? = none) -> (Rack, DiskArray) {
  var rack = Rack.new(6, 66, seed else each_seed())
  var array = with Drives = edit rack { DiskArray.create([0, 1, 2], options) }
  fill(edit rack, edit array, 0, 128, 1)
  with Drives = edit rack { array.flush() }
  (rack, array)
}

// As `filled_rack`, with a journal in bay 3.
pub fn journaled_rack(seed: Int? = none) -> (Rack, DiskArray) {
  var (rack, array) = filled_rack(seed)
  with Drives = edit rack { array.attach_journal(3) }
  (rack, array)
}
