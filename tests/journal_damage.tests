// A flipped bit on the journal.

import parity { DiskArray }
import random
import ../drives { Drives, Fault, Stamp, block_size }
import ../simulator { Rack }
import ./filled { each_seed, fill, journaled_rack, values }
import ./helpers {
  at_every_request, audio, drive_blocks, flip, journal_blocks, journaled_array, restart,
}

const index_block = 1

// The first record has block 0's audio, and then its parity.
const audio_block = 2
const parity_block = 3

test "a damaged record costs the journal, and no audio when a drive fails later" {
  var (rack, array) = journaled_rack()
  fill(edit rack, edit array, 0, 1, 2)
  flip(edit rack, 3, each(parity_block, audio_block), bit: 0)
  array = restart(edit rack)
  expect array.status() == :healthy and array.unknowable_blocks().is_empty()
  journal = array.journal()

  rack.fail_drive(1)
  found = values(edit rack, edit array, 128)
  expect found[0] is 1 | 2 and found[1..].all(value => value == 1)
  expect journal is none
}

test "with a drive missing, a damaged record costs what having no journal would" {
  var (rack, array) = journaled_rack()
  rack.fail_drive(1)
  fill(edit rack, edit array, 0, 1, 2)
  var intact = copy rack
  array = restart(edit intact)
  expect array.journal() == 3 and array.unknowable_blocks().is_empty()

  flip(edit rack, 3, parity_block, bit: 0)
  array = restart(edit rack)
  expect array.status() == :degraded and array.journal() is none
  expect array.unknowable_blocks() == [2, 3]
  expect values(edit rack, edit array, 2) is [1 | 2, 1]
  expect values(edit rack, edit array, 124, first: 4).all(value => value == 1)
}

test "a damaged record of a drive that then fails costs just that drive's marked blocks" {
  var (rack, array) = journaled_rack()
  fill(edit rack, edit array, 0, 1, 2)
  flip(edit rack, 3, audio_block, bit: 0)
  rack.cut_power()
  rack.fail_drive(0)
  array = restart(edit rack)
  expect array.status() == :degraded and array.journal() is none
  expect array.unknowable_blocks() == [0, 1]
  expect values(edit rack, edit array, 126, first: 2).all(value => value == 1)
  expect values(edit rack, edit array, 2, first: 1) fails problem
    and "{problem}" == "block 1 was lost to a power cut while a drive was missing"
}

// Cuts the power after a few writes. A drive may fail at any point, and may be partly rebuilt.
fn interrupted_rack(seed: Int, drives: Size) -> Rack {
  var rng = random.new(seed)
  var (rack, array) = journaled_array(drives, seed)
  spare = rack.add_drive(drive_blocks)
  victim = rng.below(drives)
  if rng.below(3) == 0 {
    rack.fail_drive(victim)
    with Drives = edit rack {
      array.start_rebuild(spare)
      _ = array.rebuild(rng.below(helpers.stripes))
    }
  }

  for take_number in 2..3 + rng.below(4) {
    if rng.below(5) == 0 {
      rack.fail_drive(if rack.has_failed(victim) { spare } else { victim })
    }

    first = rng.below(array.blocks())
    count = 1 + rng.below(min(array.blocks() - first, array.stripe_blocks()))
    with Drives = edit rack { array.write(first, audio(take_number, first, count)) }
  }

  rack.cut_power()
  rack.restore_power()
  if rng.below(4) == 0 { rack.fail_drive(victim) }
  rack
}

// What a restart leaves. The drives' blocks are those after their labels.
data Outcome { journal: Size?, lost: List<Size>, blocks: List<List<u8>> }

fn outcome_of(take rack: Rack) -> Outcome {
  array = restart(edit rack)
  blocks = array.bays().flat_map(bay => {
    List.filled_by(drive_blocks - 1, block => rack.peek(bay, 1 + block).list())
  })

  Outcome { journal: array.journal(), lost: array.unknowable_blocks(), blocks }
}

fn with_flip(take rack: Rack, bay: Size, block: Size, bit: Size) -> Rack {
  flip(edit rack, bay, block, bit)
  rack
}

fn expect_flips_contained(seed: Int, drives: Size) {
  var rng = random.new(seed)
  rack = interrupted_rack(seed, drives)
  journal = drives
  intact = outcome_of(rack)
  expect intact.journal == journal and intact.lost.is_empty()

  dropped = outcome_of(with_flip(rack, journal, index_block, bit: 0))
  expect dropped.journal is none
  for block in 0..journal_blocks(drives) {
    outcome = outcome_of(with_flip(rack, journal, block, rng.below(block_size * 8)))
    expect outcome == intact or outcome == dropped
  }
}

test "a flip in any block of the journal does nothing, or just what a damaged index does" {
  expect_flips_contained(each(0..60), drives: each(3, 4))
}

test "after any writes, a flip in the journal does nothing, or just what a damaged index does" (
  seed: Int,
  extra_drives: u8,
) {
  expect_flips_contained(seed, drives: 3 + extra_drives % 4)
}

// Flips a bit of what one read of a bay gives, as if the damage were done during a call.
type LateFlip { bay: Size, reads_left: Int }

LateFlip is Drives {
  forward bay_count, block_count, stamp, write, flush, seize, openings, add_opening

  fn read(edit self, bay: Size, block: Size, edit into: [u8], stamp: Stamp) fails Fault {
    Drives.read(bay, block, edit into, stamp)
    if bay != @bay { return }
    if @reads_left == 0 { into[99] ^= 1 }
    @reads_left -= 1
  }
}

test "a bit that flips at any read of the journal doesn't reach the other drives" {
  seed = each_seed()
  victim = each(0..3)
  at_every_request(after => {
    var (rack, array) = journaled_rack(seed)
    for block in [0, 5] { fill(edit rack, edit array, block, 1, 2) }
    var late = LateFlip { bay: 3, reads_left: after }
    array = with Drives = edit rack {
      with Drives = edit late { DiskArray.open() }
    }

    is_flipped = late.reads_left < 0
    expect (array.journal() is none) == is_flipped
    rack.fail_drive(victim)
    expect values(edit rack, edit array, 8) is [1 | 2, 1, 1, 1, 1, 1 | 2, 1, 1]
    is_flipped
  })
}
