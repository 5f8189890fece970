// Faults that are over before the open array makes its next request.

import parity { DiskArray }
import ../drives { Drives }
import ./helpers { audio, drive_blocks, parity_matches, play, recorded_array, restart }
import ./mishaps { Mishap }

test "a blank drive in the bay of one that failed unnoticed isn't taken for it" {
  var (rack, array) = recorded_array(3)
  rack.fail_drive(0)
  rack.swap_drives(0, rack.add_drive(drive_blocks))
  with Drives = edit rack {
    array.write(20, audio(1, 20, 4))
    array.flush()
  }

  array = restart(edit rack)
  expect array.status() == :degraded
  with Drives = edit rack { expect play(edit array, 0, 24) == audio(1, 0, 24) }
}

test "a drive that lost its cache to a loose cable is dropped, though it's back for the flush" {
  var (rack, array) = recorded_array(3, seed: each(0..8))
  with Drives = edit rack { array.write(0, audio(2, 0, 4)) }
  rack.fail_drive(0)
  rack.revive_drive(0)
  with Drives = edit rack {
    array.flush()
    expect array.status() == :degraded
    expect play(edit array, 0, 4) == audio(2, 0, 4)
  }
}

test "a flush fails if the power was cut since the write, though it's back" {
  var (rack, array) = recorded_array(3)
  with Drives = edit rack { array.write(0, audio(2, 0, 1)) }
  rack.cut_power()
  rack.restore_power()
  with Drives = edit rack { expect array.flush() fails :no_power }
}

data Overdub { first: Int where 0 <= it <= 24, count: Int where 0 <= it <= 12 }

fn Overdub.take_at(self, block: Size) -> Size {
  if 0 <= block - @first < @count { 2 } else { 1 }
}

fn Overdub.expect_in(self, edit array: DiskArray) {
  for block in 0..array.blocks() {
    bytes = play(edit array, block, 1)  // A fault may end this, so it's outside the expect.
    expect bytes == audio(@take_at(block), block, 1)
  }
}

// The call that comes first after the mishap.
type Call = read | write(Overdub) | flush

test "no mishap between two calls gives wrong audio, or leaves wrong parity" (
  overdub: Overdub,
  mishap: Mishap,
  next: Call,
  seed: Int,
) {
  var (rack, array) = recorded_array(4, seed)
  with Drives = edit rack {
    array.write(overdub.first, audio(2, overdub.first, overdub.count))
  }

  mishap.strike(edit rack)

  var is_flushed = true
  with Drives = edit rack {
    match next {
      :read => overdub.expect_in(edit array)
      :write(again) => {
        for block in again.first..again.first + again.count {
          array.write(block, audio(overdub.take_at(block), block, 1))
        }
      }
      :flush => {}
    }

    array.flush()
  } catch problem {
    expect problem == mishap.excuse()
    is_flushed = false
  }

  with Drives = edit rack {
    array = DiskArray.open()
    if mishap is :loose_cable(bay) | :replacement(bay) and array.status() is :degraded {
      array.start_rebuild(bay)
      expect array.rebuild(helpers.stripes)
    }

    expect array.status() == :healthy
    for block in 0..array.blocks() {
      bytes = play(edit array, block, 1)
      expect bytes == audio(overdub.take_at(block), block, 1)
        or (not is_flushed and bytes == audio(1, block, 1))
    }
  }

  expect parity_matches(rack, array.bays())
}
