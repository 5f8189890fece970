// Pins what's on the drives, so that arrays written by earlier versions go on opening.

import crc
import parity { DiskArray, Options }
import random
import ../drives { Drives, block_size }
import ../simulator { Rack }
import ./helpers { audio, drive_blocks, plant, play, restart, small_array }

// Leaves out each label's array id, which is random, and the checksum that covers it.
fn fingerprint(rack: Rack, bays: Size) -> u32 {
  var sum: u32 = 0
  for bay in 0..bays {
    label = rack.peek(bay, 0)
    sum = crc.crc32c(crc.crc32c(sum, label[..8]), label[16..block_size - 4])
    for block in 1..drive_blocks { sum = crc.crc32c(sum, rack.peek(bay, block)) }
  }

  sum
}

// Writes at random through a failure, a rebuild and power cuts, and sums the drives at each step.
fn history(drives: Size) -> u32 {
  var (rack, array) = small_array(drives, seed: drives)
  var rng = random.new(drives), sum: u32 = 0
  spare = rack.add_drive(drive_blocks)
  for step in 1..=60 {
    if step == 20 { rack.fail_drive(1) }
    if step % 7 == 0 { array = restart(edit rack) }
    with Drives = edit rack {
      if step == 30 { array.start_rebuild(spare) }
      if step > 30 and step % 3 == 0 { _ = array.rebuild(1) }
      first = rng.below(array.blocks())
      array.write(first, audio(step, first, 1 + rng.below(array.blocks() - first)))
      if step % 5 == 0 { array.flush() }
    }

    sum = crc.crc32c(sum, fingerprint(rack, drives + 1).le_bytes())
  }

  sum
}

test "the drives hold the same bytes as they did before the package was tuned" {
  expect [3, 4, 5, 6, 11].map(drives => history(drives))
    == [2_029_655_540, 2_613_046_457, 1_431_803_710, 3_858_916_347, 2_042_516_852]
}

// An index from before records had checksums. Each record is a stripe's first block and its parity.
fn unsealed_index(stripes: Size) -> List<u8> {
  var index = copy "StJournl".bytes
  index.put_le32(u32(stripes))
  for stripe in 0..stripes {
    index.put_le32(u32(stripe))
    index.extend([0, 0, 1, 0, 0, 1])
  }

  index.grow_to(block_size - 4, 0)
  index.put_le32(crc.crc32c(0, index))
  index
}

test "an earlier version's journal is replayed, whether it's empty or full" {
  stripes = each(0, 1, 408)
  var rack = Rack.new(4, 1000)
  var array = with Drives = edit rack { DiskArray.create([0, 1, 2], Options { chunk_blocks: 1 }) }
  with Drives = edit rack {
    array.attach_journal(3)
    array.write(0, audio(0, 0, 2 * stripes))  // This marks the regions, and leaves them silent.
  }

  plant(edit rack, 3, 1, unsealed_index(stripes))
  for stripe in 0..stripes {
    plant(edit rack, 3, 2 + 2 * stripe, audio(1, 2 * stripe, 1) + audio(1, 2 * stripe, 1))
  }

  rack.fail_drive(1)
  array = restart(edit rack)
  expect array.journal() == 3 and array.unknowable_blocks().is_empty()
  with Drives = edit rack {
    for block in 0..2 * stripes by 2 {
      expect play(edit array, block, 2) == audio(1, block, 1) + audio(0, 0, 1)
    }

    array.write(0, audio(2, 0, 1))
  }

  expect restart(edit rack).journal() == 3
}
