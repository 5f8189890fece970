// Limits on how many requests a call makes, in an array of three drives.

import parity { Problem }
import ../drives { Drives }
import ../simulator { Rack }
import ./filled { fill, filled_rack, journaled_rack }
import ./helpers { audio, drive_blocks, loosen, open_and_drop, recorded_array, stripes }

fn requests_of(edit rack: Rack, work: fn(edit Rack) fails Problem) -> Int {
  rack.restore_power()
  before = rack.traffic.requests
  work(edit rack)
  rack.traffic.requests - before
}

test "take_back makes at most 15 requests, or 17 with a journal" {
  has_journal = each(false, true)
  var (rack, _) = if has_journal { journaled_rack() } else { filled_rack() }
  var array = loosen(edit rack, 1)
  count = requests_of(edit rack, (edit live) => with Drives = edit live { array.take_back(1) })
  expect count <= if has_journal { 17 } else { 15 }
}

test "an open that takes a drive back makes at most 32 requests" {
  var (rack, _) = filled_rack()
  _ = loosen(edit rack, 1)
  rack.fail_drive(0)
  expect requests_of(edit rack, open_and_drop) <= 32
}

test "a degraded array writes a full stripe in at most 12 requests" {
  var (rack, _) = filled_rack()
  var array = loosen(edit rack, 1)
  expect requests_of(edit rack, (edit live) => fill(edit live, edit array, 0, 4, 2)) <= 12
}

test "with a journal and a failed drive, a short write or its recovery makes at most 50 requests" {
  var (rack, array) = journaled_rack()
  rack.fail_drive(1)
  expect requests_of(edit rack, (edit live) => fill(edit live, edit array, 0, 1, 2)) <= 50
  rack.cut_power()
  expect requests_of(edit rack, open_and_drop) <= 50
}

test "a recovery that loses blocks makes at most 50 requests, even with four drives" {
  var (rack, array) = recorded_array(each(3, 4))
  with Drives = edit rack { array.write(0, audio(2, 0, 1)) }
  rack.cut_power()
  rack.fail_drive(1)
  expect requests_of(edit rack, open_and_drop) <= 50
}

test "a rebuild makes three requests for each stripe, and at most 12 more to finish" {
  var (rack, _) = recorded_array(3)
  var array = loosen(edit rack, 1)
  spare = rack.add_drive(drive_blocks)
  with Drives = edit rack { array.start_rebuild(spare) }
  count = requests_of(edit rack, (edit live) => {
    with Drives = edit live { expect array.rebuild(stripes) }
  })

  expect count <= 3 * stripes + 12
}
