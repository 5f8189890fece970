// Faults that are over before the open array makes its next request.

import ../drives { Drives }
import ./helpers { audio, drive_blocks, play, recorded_array, restart }

test "a blank drive in the bay of one that failed unnoticed isn't taken for it" {
  var (rack, array) = recorded_array(3)
  rack.fail_drive(0)
  rack.swap_drives(0, rack.add_drive(drive_blocks))
  with Drives = edit rack {
    array.write(20, audio(1, 20, 4))
    array.flush()
  }

  array = restart(edit rack)
  expect array.status() == :degraded
  with Drives = edit rack { expect play(edit array, 0, 24) == audio(1, 0, 24) }
}

test "a drive that lost its cache to a loose cable is dropped, though it's back for the flush" {
  var (rack, array) = recorded_array(3, seed: each(0..8))
  with Drives = edit rack { array.write(0, audio(2, 0, 4)) }
  rack.fail_drive(0)
  rack.revive_drive(0)
  with Drives = edit rack {
    array.flush()
    expect array.status() == :degraded
    expect play(edit array, 0, 4) == audio(2, 0, 4)
  }
}

test "a flush fails if the power was cut since the write, though it's back" {
  var (rack, array) = recorded_array(3)
  with Drives = edit rack { array.write(0, audio(2, 0, 1)) }
  rack.cut_power()
  rack.restore_power()
  with Drives = edit rack { expect array.flush() fails :no_power }
}
