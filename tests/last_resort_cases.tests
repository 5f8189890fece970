// A degraded array that loses another drive, in cases that were worked out by hand.

import parity { DiskArray }
import ../drives { Drives }
import ../simulator { Rack }
import ./filled { expect_ones, fill, filled_rack, journaled_rack, options, record, values }
import ./helpers { at_every_request, fails_during, is_cut_short, loosen, open_and_drop, restart }

fn expect_no_restart(edit rack: Rack) {
  written = rack.traffic.blocks_written
  expect restart(edit rack) fails :too_many_failures
  expect rack.traffic.blocks_written == written
}

test "open takes back the dropped drive when it needs it, and drops the newly missing one" {
  var (rack, array) = filled_rack()
  journal: Size? = each(none, 3)
  if journal is some(bay) {
    with Drives = edit rack { array.attach_journal(bay) }
  }

  _ = loosen(edit rack, 1)
  rack.fail_drive(0)
  for _ in 0..2 {
    array = restart(edit rack)
    expect array.status() == :degraded and array.bays() == [1, 2] and array.journal() == journal
    expect_ones(edit rack, edit array)
    rack.revive_drive(0)
  }

  with Drives = edit rack { array.take_back(0) }
  expect array.status() == :healthy and array.journal() == journal
}

test "open doesn't take back a dropped drive that missed a write" {
  var (rack, _) = filled_rack()
  var array = loosen(edit rack, 1)
  fill(edit rack, edit array, 0, 1, 2)
  with Drives = edit rack { array.flush() }
  rack.fail_drive(0)
  expect_no_restart(edit rack)

  rack.revive_drive(0)
  array = restart(edit rack)
  expect array.status() == :degraded and array.bays() == [0, 2]
}

test "open doesn't go back to the drive that a last resort dropped, once that has missed a write" {
  var (rack, _) = filled_rack()
  _ = loosen(edit rack, 1)
  rack.fail_drive(0)
  var array = restart(edit rack)
  record(edit rack, edit array, 2)
  rack.revive_drive(0)
  rack.fail_drive(2)
  expect_no_restart(edit rack)

  rack.revive_drive(2)
  array = restart(edit rack)
  expect array.status() == :degraded and array.bays() == [1, 2]
  expect values(edit rack, edit array, 128) == List.filled(4, u8(2)) + List.filled(124, u8(1))
}

test "open doesn't take a drive back while a rebuild is under way" {
  var (rack, _) = filled_rack()
  var array = loosen(edit rack, 1)
  with Drives = edit rack { array.start_rebuild(4) }
  rack.fail_drive(0)
  if each(false, true) { rack.fail_drive(4) }
  expect_no_restart(edit rack)
}

test "a power cut at any request of a last resort loses nothing, whichever drive is missing next" {
  var (before, _) = filled_rack()
  _ = loosen(edit before, 1)
  before.fail_drive(0)
  absent: Size? = each(none, 0, 1, 2)
  at_every_request(after => {
    var rack = copy before
    is_cut = is_cut_short(edit rack, after, open_and_drop)
    rack.revive_drive(0)
    if absent is some(bay) { rack.fail_drive(bay) }
    var array = restart(edit rack)
    expect_ones(edit rack, edit array)
    is_cut
  })
}

test "an array that needs the last resort counts as one that can run, with or without an id" {
  var (rack, older) = filled_rack()
  older = loosen(edit rack, 1)
  rack.fail_drive(0)
  with Drives = edit rack {
    other = DiskArray.create([3, 4, 5], options)
    expect DiskArray.open() fails :several_arrays(ids) and ids == [older.id(), other.id()].sorted()
    expect DiskArray.open(older.id()).bays() == [1, 2]
    expect older.flush() fails :opened_elsewhere
  }
}

test "a last resort leaves the unknowable blocks as they are" {
  var (rack, array) = filled_rack()
  fill(edit rack, edit array, 0, 1, 1)
  array = loosen(edit rack, 1)
  with Drives = edit rack {
    array.start_rebuild(1)
    expect array.rebuild(32)
  }

  _ = loosen(edit rack, 1)
  rack.fail_drive(0)
  array = restart(edit rack)
  expect array.bays() == [1, 2] and array.unknowable_blocks() == [2, 3]
}

test "a spare that failed doesn't prevent a last resort, and is never used for one" {
  var (before, _) = filled_rack()
  before.swap_drives(1, 4)  // The spare's bay comes first, so it's found first.
  var older = loosen(edit before, 4)
  with Drives = edit before { older.start_rebuild(1) }
  before.fail_drive(1)
  with Drives = edit before { older.flush() }
  before.revive_drive(1)
  before.fail_drive(0)
  at_every_request(after => {
    var rack = copy before
    is_cut = is_cut_short(edit rack, after, open_and_drop)

    var twin = copy rack
    var array = restart(edit twin)
    expect array.bays() == [4, 2]
    expect_ones(edit twin, edit array)

    rack.fail_drive(4)
    expect_no_restart(edit rack)
    is_cut
  })
}

test "if the dropped drive fails at any request of a last resort, the other can still come back" {
  var (before, _) = filled_rack()
  _ = loosen(edit before, 1)
  before.fail_drive(0)
  at_every_request(after => {
    var rack = copy before
    has_struck = fails_during(edit rack, 1, after, (edit live) => {
      open_and_drop(edit live) catch :too_many_failures {}
    })

    rack.fail_drive(1)
    rack.revive_drive(0)
    var array = restart(edit rack)
    expect array.bays() == [0, 2]
    expect_ones(edit rack, edit array)
    has_struck
  })
}

test "the drive that a last resort drops can be taken back, even if it left with news of a spare" {
  var (rack, _) = filled_rack()
  var array = loosen(edit rack, 1)

  // This cuts the labels' save, once drive 0 has its own and before drive 2 does.
  expect is_cut_short(edit rack, 7, (edit live) => {
    with Drives = edit live { array.start_rebuild(4) }
  })

  for bay in [0, 4] { rack.fail_drive(bay) }
  array = restart(edit rack)
  rack.revive_drive(0)
  with Drives = edit rack { array.take_back(0) }
  expect array.status() == :healthy and array.bays() == [0, 1, 2]
}

test "a last resort finds the dropped drive in another bay, and the array can then be rebuilt" {
  var (rack, _) = filled_rack()
  _ = loosen(edit rack, 1)
  rack.swap_drives(1, 5)
  rack.fail_drive(0)
  var array = restart(edit rack)
  expect array.status() == :degraded and array.bays() == [5, 2]

  with Drives = edit rack {
    array.start_rebuild(4)
    expect array.rebuild(32)
  }

  expect array.status() == :healthy and array.bays() == [4, 5, 2]
  rack.fail_drive(2)
  expect_ones(edit rack, edit array)
}

test "a journal that's absent at a last resort stays dropped" {
  var (rack, _) = journaled_rack()
  _ = loosen(edit rack, 1)
  for bay in [0, 3] { rack.fail_drive(bay) }
  var array = restart(edit rack)
  expect array.status() == :degraded and array.bays() == [1, 2] and array.journal() is none
  expect_ones(edit rack, edit array)

  for bay in [0, 3] { rack.revive_drive(bay) }
  array = restart(edit rack)
  with Drives = edit rack { array.take_back(0) }
  expect array.status() == :healthy and array.journal() is none
}

test "a dropped drive that has since been the journal isn't taken back, even as a last resort" {
  var (rack, _) = filled_rack()
  var array = loosen(edit rack, 1)
  with Drives = edit rack {
    array.attach_journal(1)
    array.detach_journal()
    expect array.take_back(1) fails :needs_rebuild(1)
  }

  rack.fail_drive(0)
  expect restart(edit rack) fails problem
    and problem == :too_many_failures
    and "{problem}" == "more than one of the array's drives is missing"
}
