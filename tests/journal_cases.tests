// An array with a journal, in cases that were worked out by hand.

import parity { DiskArray, Options }
import ../drives { Drives, block_size }
import ../simulator { Rack }
import ./filled { each_seed, fill, filled_rack, journaled_rack, options, record, values }
import ./helpers { at_every_request, audio, is_cut_short, open_and_drop, play, restart }

fn expect_intact_without_drive_1(edit rack: Rack) {
  var array = restart(edit rack)
  expect array.status() == :degraded and array.bays() == [0, 2] and array.journal() == 3
  expect array.unknowable_blocks().is_empty()
  expect values(edit rack, edit array) is [1 | 2, 1, 1, 1]
}

test "with a journal, a power cut loses nothing, whether a drive failed before it or during it" {
  var (rack, array) = journaled_rack()
  if each(false, true) { rack.fail_drive(1) }
  fill(edit rack, edit array, 0, 1, 2)
  rack.cut_power()
  rack.fail_drive(1)
  expect_intact_without_drive_1(edit rack)
}

test "with a journal, a cut at any request of a degraded write or its recovery loses nothing" {
  seed = each_seed()
  cuts_write = each(false, true)
  at_every_request(after => {
    var (rack, array) = journaled_rack(seed)
    rack.fail_drive(1)
    is_cut = if cuts_write {
      is_cut_short(edit rack, after, (edit live) => fill(edit live, edit array, 0, 1, 2))
    } else {
      fill(edit rack, edit array, 0, 1, 2)
      rack.cut_power()
      is_cut_short(edit rack, after, open_and_drop)
    }

    expect_intact_without_drive_1(edit rack)
    is_cut
  })
}

test "the smallest journal covers a write that's many times its size" {
  var (rack, array) = filled_rack()
  for blocks in [15, 16] { _ = rack.add_drive(blocks) }
  with Drives = edit rack {
    expect array.attach_journal(6) fails :drive_too_small(6)
    array.attach_journal(7)
  }

  rack.fail_drive(0)
  fill(edit rack, edit array, 1, 126, 2)
  array = restart(edit rack)
  found = values(edit rack, edit array, 128)
  expect found[0] == 1 and found[127] == 1 and found.all(value => value is 1 | 2)

  with Drives = edit rack {
    array.start_rebuild(4)
    expect array.rebuild(32)
  }

  rack.fail_drive(1)
  expect values(edit rack, edit array, 128) == found
}

test "a journal covers the stripes on both sides of a rebuild's progress" {
  var (rack, array) = journaled_rack()
  rack.fail_drive(1)
  with Drives = edit rack {
    array.start_rebuild(4)
    _ = array.rebuild(8)
  }

  for block in [0, 120] { fill(edit rack, edit array, block, 1, 2) }
  array = restart(edit rack)
  expect array.status() == :rebuilding(8, 32)
  for block, value in values(edit rack, edit array, 128) {
    expect value == 1 or (value == 2 and block is 0 | 120)
  }
}

test "a journal that comes back isn't replayed, even once it's attached again" {
  var (rack, array) = journaled_rack()
  fill(edit rack, edit array, 0, 4, 2)
  rack.cut_power()
  rack.fail_drive(3)
  array = restart(edit rack)
  expect array.status() == :healthy and array.journal() is none
  expect array.unknowable_blocks().is_empty()

  record(edit rack, edit array, 3)
  rack.revive_drive(3)
  rack.fail_drive(1)
  fill(edit rack, edit array, 0, 1, 4)
  array = restart(edit rack)
  found = values(edit rack, edit array, 2)
  expect array.journal() is none and found is [3 | 4, 3] and array.unknowable_blocks() == [2, 3]

  with Drives = edit rack { array.attach_journal(3) }
  array = restart(edit rack)
  expect array.journal() == 3 and array.unknowable_blocks() == [2, 3]
  expect values(edit rack, edit array, 2) == found

  record(edit rack, edit array, 5)
  expect values(edit rack, edit array) == [5, 5, 5, 5]
}

test "losing the journal doesn't stop a degraded take" {
  var (rack, array) = journaled_rack()
  for bay in [1, 3] { rack.fail_drive(bay) }
  record(edit rack, edit array, 2)
  if each(false, true) { array = restart(edit rack) }
  expect array.status() == :degraded and array.journal() is none
  expect values(edit rack, edit array) == [2, 2, 2, 2]
}

test "a journal covers a second failed drive that comes back, and no earlier value touches it" {
  var (rack, older) = journaled_rack()
  rack.fail_drive(1)
  fill(edit rack, edit older, 0, 1, 2)
  rack.fail_drive(0)
  with Drives = edit rack {
    expect older.flush() fails :too_many_failures
    expect older.attach_journal(5) fails :too_many_failures
    expect older.detach_journal() fails :too_many_failures
  }

  rack.revive_drive(0)
  rack.swap_drives(3, 4)
  var array = with Drives = edit rack { DiskArray.open() }
  expect array.journal() == 4
  expect values(edit rack, edit array) is [1 | 2, 1, 1, 1]

  written = rack.traffic.blocks_written
  with Drives = edit rack {
    expect older.attach_journal(5) fails :opened_elsewhere
    expect older.detach_journal() fails :opened_elsewhere
  }

  expect rack.traffic.blocks_written == written
}

test "a journal belongs to its array until it's detached or overwritten" {
  var (rack, array) = journaled_rack()
  with Drives = edit rack {
    expect array.attach_journal(4) fails :has_journal
    expect DiskArray.create([3, 4, 5]) fails :drive_in_use(3)
  }

  rack.fail_drive(1)
  var other = with Drives = edit rack {
    expect array.start_rebuild(3, overwrite: true) fails :drive_in_use(3)
    for _ in 0..2 { array.detach_journal() }
    expect array.attach_journal(0) fails :drive_in_use(0)
    expect array.attach_journal(1) fails :unusable_drive(1)
    array.attach_journal(4)
    expect DiskArray.create([3, 4, 5]) fails :drive_in_use(4)
    DiskArray.create([3, 4, 5], Options { ..options, overwrite: true })
  }

  record(edit rack, edit other, 2)
  record(edit rack, edit array, 3)
  expect array.journal() is none
  expect values(edit rack, edit array) == [3, 3, 3, 3]
  expect values(edit rack, edit other) == [2, 2, 2, 2]
}

// A take of full stripes, with the default options.
data Take { drives: Size, stripes: Size = 64, flushes_each: Bool = false, failed_bay: Size? = none }

// How many blocks it writes. It may read none.
fn Take.cost(self, journal_blocks: Size?) -> Size {
  var rack = Rack.new(@drives, 1100)
  var array = with Drives = edit rack { DiskArray.create(List.filled_by(@drives, bay => bay)) }
  if journal_blocks is some(blocks) {
    bay = rack.add_drive(blocks)
    with Drives = edit rack { array.attach_journal(bay) }
  }

  if @failed_bay is some(bay) { rack.fail_drive(bay) }
  before = rack.traffic
  bytes = audio(1, 0, array.stripe_blocks())
  with Drives = edit rack {
    for stripe in 0..@stripes {
      array.write(stripe * array.stripe_blocks(), bytes)
      if @flushes_each { array.flush() }
    }

    array.flush()
  }

  expect rack.traffic.blocks_read == before.blocks_read
  rack.traffic.blocks_written - before.blocks_written
}

test "with a journal, a take of full stripes reads nothing, and writes at most 2.1 times as much" {
  expect Take { drives: 5 }.cost(none) == 5205
  expect Take { drives: 5 }.cost(1100) <= 10_930
}

fn Take.expect_cheap_with_smallest_journal(self) {
  expect 10 * @cost(2 * 16 * (@drives - 1) + 8) <= 21 * @cost(none)
}

test "the smallest journal costs at most 2.1 times the writes, at other widths and flush rates" {
  Take {
    drives: each(3, 4, 8),
    flushes_each: each(false, true),
  }.expect_cheap_with_smallest_journal()
}

test "a journal costs a short take at most 2.1 times the writes, whichever drive is missing" {
  Take {
    drives: each(3, 5),
    stripes: each(1, 2, 5),
    flushes_each: each(false, true),
    failed_bay: each(none, 0, 1, 2),
  }.expect_cheap_with_smallest_journal()
}
