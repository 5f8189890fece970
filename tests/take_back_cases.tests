// Taking back a drive whose cable was loose, in cases that were worked out by hand.

import parity { DiskArray }
import ../drives { Drives }
import ../simulator { Rack }
import ./filled {
  each_seed, expect_ones, fill, filled_rack, journaled_rack, options, record, values,
}
import ./helpers { at_every_request, is_cut_short, loosen, restart }

fn take_back(edit rack: Rack, edit array: DiskArray, bay: Size) {
  with Drives = edit rack { array.take_back(bay) }
}

test "a drive that was absent at open is taken back, however many restarts later" {
  var (rack, _) = filled_rack()
  var array = loosen(edit rack, 1)
  for _ in 0..2 {
    expect array.status() == :degraded
    array = restart(edit rack)
  }

  expect array.status() == :degraded
  take_back(edit rack, edit array, 1)
  expect array.status() == :healthy and array.bays() == [0, 1, 2]
  array = restart(edit rack)
  expect array.status() == :healthy and array.bays() == [0, 1, 2]

  rack.fail_drive(0)
  expect_ones(edit rack, edit array)
}

test "a drive that failed while the array was open is taken back, once it works again" {
  var (rack, array) = filled_rack()
  rack.fail_drive(1)
  expect_ones(edit rack, edit array)
  expect array.status() == :degraded
  expect take_back(edit rack, edit array, 1) fails :unusable_drive(1)

  rack.revive_drive(1)
  take_back(edit rack, edit array, 1)
  record(edit rack, edit array, 2)
  rack.fail_drive(2)
  expect values(edit rack, edit array, 128) == List.filled(4, u8(2)) + List.filled(124, u8(1))
}

test "a drive that was moved is taken back from the bay that it's in now" {
  var (rack, array) = filled_rack()
  rack.swap_drives(1, 4)
  with Drives = edit rack {
    array.flush()
    expect array.status() == :degraded
    expect array.take_back(1) fails :needs_rebuild(1)
    expect array.take_back(0) fails :drive_in_use(0)
    array.take_back(4)
    expect array.status() == :healthy and array.bays() == [0, 4, 2]
    expect array.take_back(4) fails :not_degraded
  }
}

test "the journal isn't taken for the dropped drive, and goes on working" {
  var (rack, array) = journaled_rack()
  array = loosen(edit rack, 1)
  expect take_back(edit rack, edit array, 3) fails :drive_in_use(3)
  take_back(edit rack, edit array, 1)
  expect array.journal() == 3

  rack.fail_drive(0)
  fill(edit rack, edit array, 0, 1, 2)
  array = restart(edit rack)
  expect array.unknowable_blocks().is_empty()
  found = values(edit rack, edit array, 128)
  expect found[0] is 1 | 2 and found[1..].all(value => value == 1)
}

test "take_back refuses another array's drive, and an earlier value takes nothing back" {
  var (rack, first) = filled_rack()
  other = with Drives = edit rack { DiskArray.create([3, 4, 5], options) }
  rack.fail_drive(1)
  rack.cut_power()
  rack.restore_power()
  var older = with Drives = edit rack { DiskArray.open(first.id()) }
  rack.revive_drive(1)
  expect take_back(edit rack, edit older, 3) fails :drive_in_use(3)

  var newer = with Drives = edit rack { DiskArray.open(first.id()) }
  before = rack.traffic
  expect take_back(edit rack, edit older, 1) fails :opened_elsewhere
  expect rack.traffic == before

  take_back(edit rack, edit newer, 1)
  with Drives = edit rack { expect DiskArray.open(other.id()).status() == :healthy }
}

test "a cut at any request of take_back leaves the array healthy, or the drive there to take back" {
  seed = each_seed()
  at_every_request(after => {
    var (rack, _) = filled_rack(seed)
    var array = loosen(edit rack, 1)
    is_cut = is_cut_short(edit rack, after, (edit live) => take_back(edit live, edit array, 1))

    array = restart(edit rack)
    expect array.unknowable_blocks().is_empty()
    if is_cut and array.status() is :degraded { take_back(edit rack, edit array, 1) }
    expect array.status() == :healthy

    rack.fail_drive(2)
    expect_ones(edit rack, edit array)
    is_cut
  })
}

test "nothing is taken back during a rebuild" {
  var (rack, _) = filled_rack()
  var array = loosen(edit rack, 1)
  with Drives = edit rack { array.start_rebuild(4) }
  expect take_back(edit rack, edit array, 1) fails :not_degraded
  expect array.status() == :rebuilding(0, 32)
}

test "take_back reads one label and writes six, far below its limit of 100 blocks each way" {
  var rack = Rack.new(5, 9280)
  var array = with Drives = edit rack { DiskArray.create([0, 1, 2, 3, 4]) }
  fill(edit rack, edit array, 0, 3072, 1)
  with Drives = edit rack { array.flush() }
  array = loosen(edit rack, 3)

  before = rack.traffic
  take_back(edit rack, edit array, 3)
  expect rack.traffic.blocks_read - before.blocks_read == 1
  expect rack.traffic.blocks_written - before.blocks_written == 6

  rack.fail_drive(0)
  expect_ones(edit rack, edit array, 3072)
}
