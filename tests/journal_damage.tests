// A flipped bit on the journal.

import ../drives { Drives }
import ./filled { fill, filled_rack, values }
import ./helpers { flip, restart }

// The first record has block 0's audio, and then its parity.
const audio_block = 2
const parity_block = 3

test "a damaged record costs the journal, and no audio when a drive fails later" {
  var (rack, array) = filled_rack()
  with Drives = edit rack { array.attach_journal(3) }
  fill(edit rack, edit array, 0, 1, 2)
  flip(edit rack, 3, each(parity_block, audio_block), bit: 0)
  array = restart(edit rack)
  expect array.status() == :healthy and array.unknowable_blocks().is_empty()
  journal = array.journal()

  rack.fail_drive(1)
  found = values(edit rack, edit array, 128)
  expect found[0] is 1 | 2 and found[1..].all(value => value == 1)
  expect journal is none
}

test "with a drive missing, it costs what having no journal would" {
  var (rack, array) = filled_rack()
  with Drives = edit rack { array.attach_journal(3) }
  rack.fail_drive(1)
  fill(edit rack, edit array, 0, 1, 2)
  var intact = copy rack
  array = restart(edit intact)
  expect array.journal() == 3 and array.unknowable_blocks().is_empty()

  flip(edit rack, 3, parity_block, bit: 0)
  array = restart(edit rack)
  expect array.status() == :degraded and array.journal() is none
  expect array.unknowable_blocks() == [2, 3]
  expect values(edit rack, edit array, 2) is [1 | 2, 1]
  expect values(edit rack, edit array, 124, first: 4).all(value => value == 1)
}
