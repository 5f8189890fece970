// The status of a value that has stopped.

import parity { DiskArray }
import ../drives { Drives }
import ./filled { filled_rack, journaled_rack }
import ./helpers { play }

test "a value says that it has stopped once a call has failed for good, and not before" {
  var (rack, first) = filled_rack()
  rack.cut_power()
  expect first.status() == :healthy
  with Drives = edit rack { expect first.flush() fails :no_power }
  expect first.status() == :stopped
  rack.restore_power()
  expect first.status() == :stopped

  var third = with Drives = edit rack {
    var second = DiskArray.open()
    expect play(edit second, 128, 1) fails :out_of_range
    expect second.status() == :healthy

    newer = DiskArray.open()
    expect second.status() == :healthy
    expect second.flush() fails :opened_elsewhere
    expect second.status() == :stopped and newer.status() == :healthy
    newer
  }

  for bay in [0, 1] { rack.fail_drive(bay) }
  with Drives = edit rack { expect third.flush() fails :too_many_failures }
  expect third.status() == :stopped
}

test "a stopped value still describes its array, and fails even a call that asks for nothing" {
  var (rack, array) = journaled_rack()
  rack.cut_power()
  with Drives = edit rack { expect array.flush() fails :no_power }
  rack.restore_power()
  expect array.blocks() == 128 and array.stripe_blocks() == 4
  expect array.bays() == [0, 1, 2] and array.journal() == 3

  with Drives = edit rack {
    expect play(edit array, 128, 1) fails :no_power
    expect array.write(0, []) fails :no_power
    expect array.rebuild(0) fails problem
      and problem == :no_power
      and "{problem}" == "the drives have lost power"
  }
}
