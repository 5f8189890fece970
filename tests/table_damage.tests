// Damage to the drives' tables of lost blocks.

import parity { DiskArray }
import ../drives { Drives }
import ../simulator { Rack }
import ./filled { fill, filled_rack, values }
import ./helpers { flip, restart }

const table_block = 1

test "a bit in one drive's table doesn't cost a good block, even once another drive has gone" {
  var (rack, array) = filled_rack()
  flip(edit rack, 1, table_block, bit: 0)
  array = restart(edit rack)
  expect array.status() == :healthy and array.unknowable_blocks().is_empty()
  expect values(edit rack, edit array, 128).all(value => value == 1)

  rack.fail_drive(0)
  array = restart(edit rack)
  expect values(edit rack, edit array, 128).all(value => value == 1)
}

test "a block outside the array isn't listed, even if every table has it" {
  var (rack, _) = filled_rack()
  bit = each(800, 128)
  for bay in 0..3 { flip(edit rack, bay, table_block, bit) }
  expect restart(edit rack).unknowable_blocks().is_empty()
}

// A healthy array on bays 0, 4 and 2, which has lost blocks 2 and 3.
fn rebuilt_rack() -> (Rack, DiskArray) {
  var (rack, array) = filled_rack()
  rack.fail_drive(1)
  fill(edit rack, edit array, 0, 1, 2)
  array = restart(edit rack)
  with Drives = edit rack {
    array.start_rebuild(4)
    expect array.rebuild(32)
  }

  expect array.unknowable_blocks() == [2, 3]
  (rack, array)
}

test "a block that really was lost stays so" {
  var (rack, array) = rebuilt_rack()
  flip(edit rack, each(0, 4, 2), table_block, bit: 2)
  array = restart(edit rack)
  expect array.status() == :healthy and array.unknowable_blocks() == [2, 3]
}
