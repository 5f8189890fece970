// Faults during every request of `take_back`, and of the calls in which a drive is dropped.

import parity { DiskArray, Problem }
import ../drives { Drives }
import ../simulator { Rack }
import ./helpers {
  at_every_request, audio, drive_blocks, expect_taken_back, fails_during, is_cut_short,
  journaled_array, loosen, open_and_drop, parity_matches, play, recorded_array, restart, stripes,
}

fn loosened(seed: Int) -> (Rack, DiskArray) {
  var (rack, _) = journaled_array(3, seed)
  array = loosen(edit rack, 1)
  (rack, array)
}

// Returns the problem, if there was one.
fn take_back_with_failure(
  edit rack: Rack,
  edit array: DiskArray,
  victim: Size,
  after: Size,
) -> Problem? {
  rack.schedule(:drive_failure(victim), after)
  var problem: Problem? = none
  with Drives = edit rack { array.take_back(1) } catch failure { problem = failure }
  rack.cancel_schedule()
  problem
}

// The array is healthy, or takes back whichever drive it's missing, and all its audio is intact.
fn expect_mendable(edit rack: Rack, edit array: DiskArray) {
  expect array.unknowable_blocks().is_empty()
  if [0, 1, 2].first_where(bay => not array.bays().has(bay)) is some(missing) {
    with Drives = edit rack { array.take_back(missing) }
  }

  expect array.status() == :healthy and parity_matches(rack, [0, 1, 2])
  with Drives = edit rack { expect play(edit array, 0, 24) == audio(1, 0, 24) }
}

test "if a drive fails as it's taken back, the array goes on degraded, and can take it back later" {
  seed = each(0..4)
  restarts = each(false, true)
  at_every_request(after => {
    var (rack, array) = loosened(seed)
    problem = take_back_with_failure(edit rack, edit array, 1, after)
    if not rack.has_failed(1) {
      expect problem is none and array.status() == :healthy
      return false
    }

    expect problem == :unusable_drive(1) and array.status() == :degraded and array.journal() == 3
    with Drives = edit rack { expect play(edit array, 0, 24) == audio(1, 0, 24) }
    rack.revive_drive(1)
    if restarts { array = restart(edit rack) }
    expect_taken_back(edit rack, edit array, 1)
    true
  })
}

test "a drive that failed while it was being taken back is never mistaken for its spare" {
  seed = each(0..4)
  at_every_request(after => {
    var (rack, array) = loosened(seed)
    if take_back_with_failure(edit rack, edit array, 1, after) is none { return rack.has_failed(1) }
    spare = rack.add_drive(drive_blocks)
    with Drives = edit rack { array.start_rebuild(spare) }
    rack.revive_drive(1)
    expect restart(edit rack).bays() == [0, spare, 2]
    true
  })
}

test "if another drive fails during take_back, the array stops or is degraded, and loses nothing" {
  seed = each(0..4)
  victim = each(0, 2)
  at_every_request(after => {
    var (rack, array) = loosened(seed)
    problem = take_back_with_failure(edit rack, edit array, victim, after)
    has_struck = rack.has_failed(victim)
    expect problem is none | some(:too_many_failures)
    if problem is none {
      expect array.bays().has(1)
      with Drives = edit rack { expect play(edit array, 0, 24) == audio(1, 0, 24) }
    }

    rack.revive_drive(victim)
    array = restart(edit rack)
    expect_mendable(edit rack, edit array)
    has_struck
  })
}

test "if the journal fails during take_back, the drive is taken back all the same" {
  seed = each(0..4)
  at_every_request(after => {
    var (rack, array) = loosened(seed)
    expect take_back_with_failure(edit rack, edit array, 3, after) is none
    expect array.status() == :healthy and restart(edit rack).status() == :healthy
    rack.has_failed(3)
  })
}

// The next open has to do without drive 1, and is cut short.
fn expect_mendable_after_any_cut_open(before: Rack) {
  at_every_request(after => {
    var rack = copy before
    rack.fail_drive(1)
    is_cut = is_cut_short(edit rack, after, open_and_drop)
    rack.revive_drive(1)
    var array = restart(edit rack)
    expect array.journal() == 3
    expect_mendable(edit rack, edit array)
    is_cut
  })
}

test "a power cut during take_back stops the value, and loses nothing even with a loose cable" {
  seed = each(0..3)
  at_every_request(after => {
    var (rack, array) = loosened(seed)
    is_cut = is_cut_short(edit rack, after, (edit live) => {
      with Drives = edit live { array.take_back(1) }
    })

    rack.restore_power()
    if is_cut {
      with Drives = edit rack { expect array.take_back(1) fails :no_power }
    }

    expect_mendable_after_any_cut_open(rack)
    is_cut
  })
}

test "a drive that fails at any request of an open can be taken back" {
  seed = each(0..4)
  victim = each(0..3)
  at_every_request(after => {
    var (rack, array) = recorded_array(3, seed)
    has_struck = fails_during(edit rack, victim, after, (edit live) => {
      array = with Drives = edit live { DiskArray.open() }
    })

    rack.revive_drive(victim)
    expect_mendable(edit rack, edit array)
    has_struck
  })
}

test "a drive that fails during a flush is taken back only if its audio was safe by then" {
  seed = each(0..4)
  at_every_request(after => {
    var (rack, array) = recorded_array(3, seed)
    with Drives = edit rack { array.write(0, audio(2, 0, 4)) }
    has_struck = fails_during(edit rack, 1, after, (edit live) => {
      with Drives = edit live { array.flush() }
    })

    // Drive 1 has the second of the requests that flush the audio, and the last but one of those
    // that clear the marks.
    is_safe = after > 1
    is_noticed = after < 8
    rack.revive_drive(1)
    with Drives = edit rack {
      if not is_safe {
        expect array.take_back(1) fails :needs_rebuild(1)
      } else if is_noticed {
        array.take_back(1)
      }

      expect play(edit array, 0, 4) == audio(2, 0, 4)
    }

    expect not is_safe or (array.status() == :healthy and parity_matches(rack, [0, 1, 2]))
    has_struck
  })
}

test "a spare that fails at any request of its rebuild is taken back only if it was finished" {
  seed = each(0..4)
  at_every_request(after => {
    var (rack, array) = recorded_array(3, seed)
    spare = rack.add_drive(drive_blocks)
    rack.fail_drive(1)
    with Drives = edit rack { array.start_rebuild(spare) }

    // Each stripe takes three requests, and the spare is the second of the drives to be flushed.
    // Nine more save the labels, and the last but one of those is its own.
    is_finished = after > 3 * stripes + 1
    is_noticed = after < 3 * stripes + 11
    has_struck = fails_during(edit rack, spare, after, (edit live) => {
      with Drives = edit live {
        if is_noticed {
          expect array.rebuild(stripes) fails :no_spare
        } else {
          expect array.rebuild(stripes)
        }
      }
    })

    rack.revive_drive(spare)
    if not is_noticed {
      expect parity_matches(rack, array.bays())
    } else if is_finished {
      expect_taken_back(edit rack, edit array, spare)
    } else {
      with Drives = edit rack { expect array.take_back(spare) fails :needs_rebuild(3) }
    }

    has_struck
  })
}

test "wherever a rebuild is cut short, the spare and the old drive can't both be taken back" {
  seed = each(0..8)
  at_every_request(after => {
    var (rack, _) = recorded_array(3, seed)
    var array = loosen(edit rack, 1)
    spare = rack.add_drive(drive_blocks)
    with Drives = edit rack { array.start_rebuild(spare) }
    is_cut = is_cut_short(edit rack, after, (edit live) => {
      with Drives = edit live { _ = array.rebuild(stripes) }
    })

    _ = loosen(edit rack, spare)
    var taken = 0
    for bay in [1, spare] {
      var twin = copy rack
      array = restart(edit twin)
      expect_taken_back(edit twin, edit array, bay) catch :needs_rebuild(_) { continue }
      taken += 1
    }

    expect taken == 1
    is_cut
  })
}
