// Which drives may be taken back. One that may have missed a write never is.

import parity { DiskArray, Options }
import ../drives { Drives }
import ../simulator { Rack }
import ./forging { Field, forge }
import ./helpers {
  at_every_request, audio, drive_blocks, expect_taken_back, is_cut_short, journaled_array, loosen,
  plant, play, recorded_array, restart, small, stripes,
}

// It's refused, also after a restart, and nothing is written to any drive.
fn expect_refused(edit rack: Rack, edit array: DiskArray, bay: Size) {
  with Drives = edit rack { array.flush() }
  for _ in 0..2 {
    written = rack.traffic.blocks_written
    with Drives = edit rack {
      expect array.take_back(bay) fails :needs_rebuild(named) and named == bay
      array.flush()
    }

    expect array.status() == :degraded and rack.traffic.blocks_written == written
    array = restart(edit rack)
  }
}

fn rebuild_onto(edit rack: Rack, edit array: DiskArray, bay: Size, count: Size = stripes) {
  with Drives = edit rack {
    array.start_rebuild(bay)
    _ = array.rebuild(count)
  }
}

test "a drive that was out during a write needs a rebuild, and then has the new audio" {
  var (rack, array) = recorded_array(3)
  if each(false, true) { array = loosen(edit rack, 1) } else { rack.fail_drive(1) }
  first = each(0, 2, 23)
  with Drives = edit rack { array.write(first, audio(2, first, 1)) }
  rack.revive_drive(1)
  with Drives = edit rack { expect array.take_back(1) fails :needs_rebuild(1) }
  expect_refused(edit rack, edit array, 1)

  rebuild_onto(edit rack, edit array, 1)
  rack.fail_drive(0)
  with Drives = edit rack { expect play(edit array, first, 1) == audio(2, first, 1) }
}

test "a drive that left with writes unflushed needs a rebuild, with or without a journal" {
  seed = each(0..4)
  var (rack, array) = if each(false, true) {
    journaled_array(3, seed)
  } else {
    recorded_array(3, seed)
  }

  with Drives = edit rack { array.write(0, audio(2, 0, 4)) }
  if each(false, true) {
    array = loosen(edit rack, 1)
  } else {
    rack.fail_drive(1)
    rack.revive_drive(1)
  }

  expect_refused(edit rack, edit array, 1)
}

test "wherever a write is cut short, the dropped drive is refused or else the array is as it was" {
  seed = each(0..4)
  at_every_request(after => {
    var (rack, _) = recorded_array(3, seed)
    var array = loosen(edit rack, 1)
    is_cut = is_cut_short(edit rack, after, (edit live) => {
      with Drives = edit live { array.write(0, audio(2, 0, 4)) }
    })

    array = restart(edit rack)
    expect_taken_back(edit rack, edit array, 1) catch :needs_rebuild(1) { return is_cut }
    expect is_cut
    true
  })
}

test "a write that's empty or refused, or a change of journal, costs a dropped drive nothing" {
  var (rack, _) = journaled_array(3)
  var array = loosen(edit rack, 1)
  with Drives = edit rack {
    array.write(0, [])
    expect array.write(24, audio(2, 0, 1)) fails :out_of_range
    array.detach_journal()
    array.attach_journal(3)
  }

  expect_taken_back(edit rack, edit array, 1)
}

test "take_back refuses a spare that was dropped, and not the drive that it was to replace" {
  var (rack, _) = recorded_array(3)
  var array = loosen(edit rack, 1)
  spare = rack.add_drive(drive_blocks)
  rebuild_onto(edit rack, edit array, spare, each(0, stripes - 1))
  if each(false, true) { array = loosen(edit rack, spare) } else { rack.swap_drives(spare, 1) }

  (spare_bay, own_bay) = if array.status() is :degraded { (spare, 1) } else { (1, spare) }
  expect_refused(edit rack, edit array, spare_bay)
  expect_taken_back(edit rack, edit array, own_bay)
}

test "a drive that has begun to be rebuilt is only a spare" {
  var (rack, _) = recorded_array(3)
  var array = loosen(edit rack, 1)
  rebuild_onto(edit rack, edit array, 1, each(0, stripes - 1))
  array = loosen(edit rack, 1)
  expect_refused(edit rack, edit array, 1)
}

test "of the drives that a slot has had, only the last is taken back" {
  var (rack, array) = recorded_array(3)
  spare = rack.add_drive(drive_blocks)
  rack.fail_drive(1)
  rebuild_onto(edit rack, edit array, spare)
  rack.revive_drive(1)
  array = loosen(edit rack, spare)
  expect_refused(edit rack, edit array, 1)
  expect_taken_back(edit rack, edit array, spare)
}

test "take_back refuses an earlier drive of another slot, and a journal that was dropped" {
  var (rack, array) = journaled_array(3)
  for bay in [0, 3] { rack.fail_drive(bay) }
  rebuild_onto(edit rack, edit array, rack.add_drive(drive_blocks))
  for bay in [0, 3] { rack.revive_drive(bay) }
  array = loosen(edit rack, 1)
  expect_refused(edit rack, edit array, each(0, 3))
}

test "take_back refuses a drive that's too small, even with the right label" {
  var (rack, _) = recorded_array(3)
  var array = loosen(edit rack, 1)
  blocks = each(0, drive_blocks - 1)
  bay = rack.add_drive(blocks)
  if blocks > 0 { plant(edit rack, bay, 0, rack.peek(1, 0).list()) }
  expect_refused(edit rack, edit array, bay)
  with Drives = edit rack { expect array.take_back(99) fails :unusable_drive(99) }
}

test "take_back refuses a drive that has been put to another use" {
  var (rack, _) = recorded_array(3)
  var array = loosen(edit rack, 1)
  in_bays = [1, rack.add_drive(drive_blocks), rack.add_drive(drive_blocks)]
  with Drives = edit rack {
    var other = DiskArray.create(in_bays, Options { ..small, overwrite: true })
    expect array.take_back(1) fails :drive_in_use(1)
    other.flush()
    expect other.status() == :healthy
  }
}

test "an array that an earlier version left degraded opens, but its drive needs a rebuild" {
  var (rack, _) = recorded_array(3)
  _ = loosen(edit rack, 1)
  for bay in [0, 2] {
    forge(edit rack, bay, Field.vouched_since.at, u64(0).le_bytes())
  }

  var array = restart(edit rack)
  expect_refused(edit rack, edit array, 1)
  with Drives = edit rack { expect play(edit array, 0, 24) == audio(1, 0, 24) }
}

test "blocks that were unknowable stay so, on the drive that's taken back too" {
  var (rack, array) = recorded_array(3)
  with Drives = edit rack { array.write(0, audio(1, 0, 1)) }
  array = loosen(edit rack, 0)
  rebuild_onto(edit rack, edit array, 0)
  lost = array.unknowable_blocks()
  expect lost == [0, 1, 6, 7]

  array = loosen(edit rack, 1)
  with Drives = edit rack { array.take_back(1) }
  expect array.unknowable_blocks() == lost and rack.peek(1, 1) == rack.peek(0, 1)
  expect restart(edit rack).unknowable_blocks() == lost
}
