// A second user of the rack, in cases that were worked out by hand.

import parity { DiskArray, Options }
import ../drives { Drives }
import ../simulator { Rack }
import ./filled { each_seed, fill, options, record, values }
import ./helpers { restart }

fn plays(edit rack: Rack, edit array: DiskArray, value: u8) -> Bool {
  values(edit rack, edit array) == [value; 4]
}

// A rack with an array in its first three bays, on which 1 has been recorded.
fn recorded_rack(drives: Size) -> (Rack, DiskArray) {
  var rack = Rack.new(drives, 66, each_seed())
  var array = with Drives = edit rack { DiskArray.create([0, 1, 2], options) }
  record(edit rack, edit array, 1)
  (rack, array)
}

// As `recorded_rack`, with another array in bays 3 to 5, on which 2 has been recorded.
fn two_recordings() -> (Rack, DiskArray, DiskArray) {
  var (rack, array) = recorded_rack(6)
  var other = with Drives = edit rack { DiskArray.create([3, 4, 5], options) }
  record(edit rack, edit other, 2)
  (rack, array, other)
}

fn create_over_drive_2(edit rack: Rack) -> DiskArray {
  with Drives = edit rack {
    DiskArray.create([2, 3, 4], Options { ..options, overwrite: true })
  }
}

test "once an array has been opened again, the older value can't write" {
  var (rack, older) = recorded_rack(3)
  fill(edit rack, edit older, 0, 1, 2)
  with Drives = edit rack { _ = DiskArray.open() }

  written = rack.traffic.blocks_written
  expect fill(edit rack, edit older, 0, 1, 3) fails :opened_elsewhere
  expect rack.traffic.blocks_written == written

  var array = restart(edit rack)
  rack.fail_drive(1)
  expect values(edit rack, edit array) is [1 | 2, 1, 1, 1]
}

test "an older value can't play stale audio from a drive that the newer one never saw" {
  var (rack, older) = recorded_rack(3)
  rack.fail_drive(0)
  var newer = with Drives = edit rack { DiskArray.open() }
  record(edit rack, edit newer, 2)
  rack.revive_drive(0)
  expect values(edit rack, edit older, each(4, 1)) fails :opened_elsewhere
  expect plays(edit rack, edit newer, 2)
}

test "a refused create doesn't make the running array trust a blank drive" {
  var (rack, array) = recorded_rack(4)
  rack.fail_drive(0)
  rack.swap_drives(0, 3)
  with Drives = edit rack {
    expect DiskArray.create([0, 1, 2], options) fails :drive_in_use(1)
  }

  expect plays(edit rack, edit array, 1) and array.status() == :degraded
  array = with Drives = edit rack { DiskArray.open() }
  expect plays(edit rack, edit array, 1) and array.status() == :degraded
}

test "a flush fails after a power cut that only another array met" {
  var rack = Rack.new(6, 66, each_seed())
  var array = with Drives = edit rack { DiskArray.create([0, 1, 2], options) }
  var other = with Drives = edit rack { DiskArray.create([3, 4, 5], options) }
  fill(edit rack, edit array, 0, 4, 1)
  rack.cut_power()
  expect values(edit rack, edit other) fails :no_power
  rack.restore_power()
  with Drives = edit rack { expect array.flush() fails :no_power }
}

test "a drive that create takes counts as failed for the array that had it" {
  var (rack, array) = recorded_rack(5)
  var other = create_over_drive_2(edit rack)
  record(edit rack, edit other, 2)
  expect plays(edit rack, edit array, 1)
  record(edit rack, edit array, 3)
  expect array.status() == :degraded and array.bays() == [0, 1]
  expect plays(edit rack, edit array, 3) and plays(edit rack, edit other, 2)

  rack.fail_drive(3)
  expect plays(edit rack, edit other, 2)
}

test "a drive that's taken as a spare counts as failed for the array that had it" {
  var (rack, array, other) = two_recordings()
  rack.fail_drive(3)
  with Drives = edit rack {
    other.start_rebuild(0, overwrite: true)
    expect other.rebuild(32)
  }

  expect plays(edit rack, edit array, 1)
  record(edit rack, edit array, 3)
  expect array.bays() == [1, 2]
  expect plays(edit rack, edit array, 3) and plays(edit rack, edit other, 2)
}

test "a power cut that only cost a drive's new array doesn't stop its old one" {
  var (rack, array) = recorded_rack(5)
  var other = create_over_drive_2(edit rack)
  fill(edit rack, edit other, 0, 4, 2)
  rack.cut_power()
  rack.restore_power()
  record(edit rack, edit array, 3)
  expect array.bays() == [0, 1] and plays(edit rack, edit array, 3)
}

test "asking for a broken array by its id doesn't open the other" {
  var (rack, array, other) = two_recordings()
  id = other.id()
  for bay in [3, 4] { rack.fail_drive(bay) }
  with Drives = edit rack { expect DiskArray.open(id) fails :too_many_failures }
  rack.fail_drive(5)
  with Drives = edit rack { expect DiskArray.open(id) fails :no_array }
  expect plays(edit rack, edit array, 1)

  for bay in [3, 4, 5] { rack.revive_drive(bay) }
  other = with Drives = edit rack { DiskArray.open(id) }
  expect other.id() == id and other.status() == :healthy and plays(edit rack, edit other, 2)
}

test "after a restart, each of two arrays is opened by its id" {
  var (rack, array, other) = two_recordings()
  rack.cut_power()
  rack.restore_power()
  ids = [min(array.id(), other.id()), max(array.id(), other.id())]
  with Drives = edit rack {
    expect DiskArray.open() fails :several_arrays(given) and given == ids
    array = DiskArray.open(array.id())
  }

  fill(edit rack, edit array, 0, 4, 3)
  with Drives = edit rack {
    other = DiskArray.open(other.id())
    array.flush()
  }

  expect plays(edit rack, edit array, 3) and plays(edit rack, edit other, 2)
}
