// Damage to the drives' tables of lost blocks.

import parity { DiskArray }
import random { Rng }
import ../drives { Drives, block_size }
import ../simulator { Rack }
import ./filled { expect_ones, fill, filled_rack, values }
import ./helpers {
  at_every_request, audio, flip, is_cut_short, open_and_drop, plant, play, restart,
}
import ./shapes { Shape }

const table_block = 1

test "a bit in one drive's table doesn't cost a good block, even once another drive has gone" {
  var (rack, array) = filled_rack()
  flip(edit rack, 1, table_block, bit: 0)
  array = restart(edit rack)
  expect array.status() == :healthy and array.unknowable_blocks().is_empty()
  expect_ones(edit rack, edit array)

  rack.fail_drive(0)
  array = restart(edit rack)
  expect_ones(edit rack, edit array)
}

test "a block outside the array isn't listed, even if every table has it" {
  var (rack, _) = filled_rack()
  bit = each(800, 128)
  for bay in 0..3 { flip(edit rack, bay, table_block, bit) }
  expect restart(edit rack).unknowable_blocks().is_empty()
}

// A healthy array on bays 0, 4 and 2, which has lost blocks 2 and 3.
fn rebuilt_rack() -> (Rack, DiskArray) {
  var (rack, array) = filled_rack()
  rack.fail_drive(1)
  fill(edit rack, edit array, 0, 1, 2)
  array = restart(edit rack)
  with Drives = edit rack {
    array.start_rebuild(4)
    expect array.rebuild(32)
  }

  expect array.unknowable_blocks() == [2, 3]
  (rack, array)
}

test "a block that really was lost stays so when one table is damaged" {
  var (rack, array) = rebuilt_rack()
  flip(edit rack, each(0, 4, 2), table_block, bit: 2)
  array = restart(edit rack)
  expect array.status() == :healthy and array.unknowable_blocks() == [2, 3]
}

// An array that has lost some blocks, and is left degraded, rebuilding or healthy.
fn array_with_losses(shape: Shape, edit rng: Rng) -> (Rack, DiskArray) {
  var (rack, array) = shape.new_array(rng.below(1000))
  spare = rack.add_drive(shape.drive_blocks())
  rack.fail_drive(rng.below(shape.drives))
  for _ in 0..rng.below(3) {
    (first, count) = shape.any_blocks(edit rng)
    with Drives = edit rack { array.write(first, audio(1, first, count)) }
  }

  array = restart(edit rack)
  with Drives = edit rack {
    if rng.below(3) > 0 {
      array.start_rebuild(spare)
      _ = array.rebuild(rng.below(2) * shape.stripes)
    }
  }

  (rack, array)
}

// Flips the bit of a block that's in use, or else fills a page with zeros, ones or noise.
fn damage_table(edit rack: Rack, shape: Shape, bay: Size, edit rng: Rng) {
  page_bits = block_size * 8
  (block, _) = shape.any_blocks(edit rng)
  page = table_block + block / page_bits
  match rng.below(4) {
    0 => plant(edit rack, bay, page, List.filled(block_size, u8(0xff * rng.below(2))))
    1 => plant(edit rack, bay, page, List.filled_by(block_size, _ => u8(rng.below(256))))
    else => flip(edit rack, bay, page, block % page_bits)
  }
}

fn table_of(rack: Rack, shape: Shape, bay: Size) -> List<List<u8>> {
  List.filled_by(shape.metadata_blocks() - 1, page => rack.peek(bay, table_block + page).list())
}

fn expect_damage_contained(seed: Int, shape: Shape) {
  var rng = random.new(seed)
  var (rack, intact) = array_with_losses(shape, edit rng)
  bays = intact.bays()
  good_table = table_of(rack, shape, bays[0])
  damage_table(edit rack, shape, bays[rng.below(bays.size)], edit rng)
  _ = is_cut_short(edit rack, rng.below(16 * shape.drives), open_and_drop)

  array = restart(edit rack)
  lost = array.unknowable_blocks()
  expect (array.status(), array.bays()) == (intact.status(), bays)
  if bays.size >= 3 {
    expect lost == intact.unknowable_blocks()
    for bay in bays { expect table_of(rack, shape, bay) == good_table }
  } else {
    expect intact.unknowable_blocks().all(block => lost.has(block))
    expect lost.all(block => block < array.blocks())
  }
}

test "any damage to one table changes nothing, or with two drives in use, only adds doubt" {
  expect_damage_contained(each(0..100), shapes.small(drives: each(3, 4)))
}

test "damage to one table changes nothing or only adds doubt, in any small shape" (seed: Int) {
  expect_damage_contained(seed, shapes.any_small(seed))
}

test "damage to one table changes nothing or only adds doubt, across two pages" {
  expect_damage_contained(each(0..20), shapes.two_pages)
}

test "a loss whose save was cut short is still known, whichever table is then damaged" {
  var (before, array) = helpers.recorded_array(each(3, 4), seed: each(0..4))
  with Drives = edit before { array.write(0, audio(2, 0, 1)) }
  before.cut_power()
  before.fail_drive(1)
  var twin = copy before
  lost = restart(edit twin).unknowable_blocks()

  damaged = each(0, 2)
  at_every_request(after => {
    var rack = copy before
    is_cut = is_cut_short(edit rack, after, open_and_drop)
    rack.restore_power()
    flip(edit rack, damaged, table_block, bit: lost[0])
    expect restart(edit rack).unknowable_blocks() == lost
    is_cut
  })
}

test "a block in doubt can be read once it's written again" {
  var (rack, array) = filled_rack()
  flip(edit rack, 1, table_block, bit: 0)
  rack.fail_drive(0)
  array = restart(edit rack)
  with Drives = edit rack { expect play(edit array, 0, 1) fails :unknowable(0) }
  fill(edit rack, edit array, 0, 1, 2)
  expect values(edit rack, edit array) == [2, 1, 1, 1]
}

test "a block that two tables list is unknowable until it's written again" {
  var (rack, array) = filled_rack()
  for bay in [0, 1] { flip(edit rack, bay, table_block, bit: 0) }
  array = restart(edit rack)
  expect array.status() == :healthy and array.unknowable_blocks() == [0]

  fill(edit rack, edit array, 0, 1, 2)
  with Drives = edit rack { array.flush() }
  array = restart(edit rack)
  expect array.unknowable_blocks().is_empty()
  expect values(edit rack, edit array, 128) == [u8(2)] + List.filled(127, u8(1))
}
