// Faults during every request of `take_back`, and of the calls in which a drive is dropped.

import parity { DiskArray, Problem }
import ../drives { Drives }
import ../simulator { Rack }
import ./helpers {
  audio, drive_blocks, expect_taken_back, is_cut_short, journaled_array, loosen, open_and_drop,
  parity_matches, play, recorded_array, restart, stripes,
}

// With a journal, `take_back` makes fewer requests than this.
const requests = 17

fn loosened(seed: Int) -> (Rack, DiskArray) {
  var (rack, _) = journaled_array(3, seed)
  array = loosen(edit rack, 1)
  (rack, array)
}

// Returns the problem, if there was one.
fn take_back_with_failure(
  edit rack: Rack,
  edit array: DiskArray,
  victim: Size,
  after: Size,
) -> Problem? {
  rack.schedule(:drive_failure(victim), after)
  var problem: Problem? = none
  with Drives = edit rack { array.take_back(1) } catch failure { problem = failure }
  rack.cancel_schedule()
  expect after < requests or not rack.has_failed(victim)
  problem
}

// The array is healthy, or takes back whichever drive it's missing, and all its audio is intact.
fn expect_mendable(edit rack: Rack, edit array: DiskArray) {
  expect array.unknowable_blocks().is_empty()
  if [0, 1, 2].first_where(bay => not array.bays().has(bay)) is some(missing) {
    with Drives = edit rack { array.take_back(missing) }
  }

  expect array.status() == :healthy and parity_matches(rack, [0, 1, 2])
  with Drives = edit rack { expect play(edit array, 0, 24) == audio(1, 0, 24) }
}

test "if the drive fails, the array goes on degraded, and can take it back later" {
  var (rack, array) = loosened(each(0..4))
  problem = take_back_with_failure(edit rack, edit array, 1, each(0..=requests))
  if not rack.has_failed(1) {
    expect problem is none and array.status() == :healthy
    return
  }

  expect problem == :unusable_drive(1) and array.status() == :degraded and array.journal() == 3
  with Drives = edit rack { expect play(edit array, 0, 24) == audio(1, 0, 24) }
  rack.revive_drive(1)
  if each(false, true) { array = restart(edit rack) }
  expect_taken_back(edit rack, edit array, 1)
}

test "a drive that failed while it was being taken back is never mistaken for its spare" {
  var (rack, array) = loosened(each(0..4))
  if take_back_with_failure(edit rack, edit array, 1, each(0..=requests)) is none { return }
  spare = rack.add_drive(drive_blocks)
  with Drives = edit rack { array.start_rebuild(spare) }
  rack.revive_drive(1)
  expect restart(edit rack).bays() == [0, spare, 2]
}

test "if another drive fails, the array is stopped or degraded, and loses nothing" {
  var (rack, array) = loosened(each(0..4))
  victim = each(0, 2)
  problem = take_back_with_failure(edit rack, edit array, victim, each(0..=requests))
  expect problem is none | some(:too_many_failures)
  if problem is none {
    expect array.bays().has(1)
    with Drives = edit rack { expect play(edit array, 0, 24) == audio(1, 0, 24) }
  }

  rack.revive_drive(victim)
  array = restart(edit rack)
  expect_mendable(edit rack, edit array)
}

test "if the journal fails, the drive is taken back all the same" {
  var (rack, array) = loosened(each(0..4))
  expect take_back_with_failure(edit rack, edit array, 3, each(0..=requests)) is none
  expect array.status() == :healthy and restart(edit rack).status() == :healthy
}

test "a power cut stops the value, and one that comes with a loose cable loses nothing either" {
  var (rack, array) = loosened(each(0..3))
  is_cut = is_cut_short(edit rack, each(0..=requests), (edit live) => {
    with Drives = edit live { array.take_back(1) }
  })

  rack.restore_power()
  if is_cut {
    with Drives = edit rack { expect array.take_back(1) fails :no_power }
  }

  // The next open is cut short too, and has to do without the drive.
  rack.fail_drive(1)
  _ = is_cut_short(edit rack, each(0..40), open_and_drop)
  rack.revive_drive(1)
  array = restart(edit rack)
  expect array.journal() == 3
  expect_mendable(edit rack, edit array)
}

test "a drive that fails at any request of an open can be taken back" {
  var (rack, _) = recorded_array(3, seed: each(0..4))
  victim = each(0..3)
  rack.schedule(:drive_failure(victim), after: each(0..30))
  var array = with Drives = edit rack { DiskArray.open() }
  rack.cancel_schedule()
  rack.revive_drive(victim)
  expect_mendable(edit rack, edit array)
}

test "one that fails during a flush is taken back only if its audio was safe by then" {
  var (rack, array) = recorded_array(3, seed: each(0..4))
  with Drives = edit rack { array.write(0, audio(2, 0, 4)) }

  // The first three requests flush the audio, and the next six clear the marks.
  after = each(0..8)
  rack.schedule(:drive_failure(1), after)
  with Drives = edit rack { array.flush() }
  rack.revive_drive(1)
  with Drives = edit rack {
    if after <= 1 { expect array.take_back(1) fails :needs_rebuild(1) } else { array.take_back(1) }
  }

  expect after <= 1 or parity_matches(rack, [0, 1, 2])
  with Drives = edit rack { expect play(edit array, 0, 4) == audio(2, 0, 4) }
}

test "a spare that fails at any request of its rebuild is taken back only if it was finished" {
  var (rack, array) = recorded_array(3, seed: each(0..4))
  spare = rack.add_drive(drive_blocks)
  rack.fail_drive(1)
  with Drives = edit rack { array.start_rebuild(spare) }

  // Each stripe takes three requests, and the spare is the second of the drives to be flushed.
  after = each(0..3 * stripes + 8)
  rack.schedule(:drive_failure(spare), after)
  with Drives = edit rack { expect array.rebuild(stripes) fails :no_spare }
  rack.revive_drive(spare)
  if after <= 3 * stripes + 1 {
    with Drives = edit rack { expect array.take_back(spare) fails :needs_rebuild(3) }
  } else {
    expect_taken_back(edit rack, edit array, spare)
  }
}

test "wherever a rebuild is cut short, the spare and the old drive can't both be taken back" {
  var (rack, _) = recorded_array(3, seed: each(0..8))
  var array = loosen(edit rack, 1)
  spare = rack.add_drive(drive_blocks)
  with Drives = edit rack { array.start_rebuild(spare) }
  after = each(3 * stripes..=3 * stripes + 12)
  is_cut = is_cut_short(edit rack, after, (edit live) => {
    with Drives = edit live { _ = array.rebuild(stripes) }
  })

  expect after < 3 * stripes + 12 or not is_cut
  _ = loosen(edit rack, spare)
  var taken = 0
  for bay in [1, spare] {
    var twin = copy rack
    array = restart(edit twin)
    expect_taken_back(edit twin, edit array, bay) catch :needs_rebuild(_) { continue }
    taken += 1
  }

  expect taken == 1
}
