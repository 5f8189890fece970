// Attaching, finding, dropping and detaching the journal's drive.

import parity { DiskArray, Options }
import ../drives { Drives }
import ./helpers {
  at_every_request, audio, drive_blocks, fails_during, is_cut_short, journal_blocks,
  journaled_array, open_and_drop, play, recorded_array, restart, small,
}

test "a healthy, degraded or rebuilding array takes a journal, and finds it in any bay" {
  var (rack, array) = recorded_array(3)
  bay = rack.add_drive(journal_blocks(3))
  spare = rack.add_drive(drive_blocks)
  steps = each(0..3)
  if steps >= 1 { rack.fail_drive(1) }
  with Drives = edit rack {
    if steps == 2 { array.start_rebuild(spare) } else { array.flush() }
  }

  before = (array.status(), array.bays(), array.blocks())
  with Drives = edit rack { array.attach_journal(bay) }
  expect array.journal() == bay and (array.status(), array.bays(), array.blocks()) == before

  other_bay = rack.add_drive(0)
  rack.swap_drives(bay, other_bay)
  array = restart(edit rack)
  expect array.journal() == other_bay and (array.status(), array.bays(), array.blocks()) == before
}

test "a drive that's refused as a journal isn't written to, and both arrays go on" {
  var (rack, array) = recorded_array(3)
  for _ in 0..3 { _ = rack.add_drive(journal_blocks(3)) }
  short = rack.add_drive(journal_blocks(3) - 1)
  var other = with Drives = edit rack { DiskArray.create([3, 4, 5], small) }
  written = rack.traffic.blocks_written
  with Drives = edit rack {
    expect array.attach_journal(0, overwrite: true) fails :drive_in_use(0)
    expect array.attach_journal(3) fails :drive_in_use(3)
    expect array.attach_journal(short) fails :drive_too_small(6)
    expect array.attach_journal(7) fails :unusable_drive(7)
    array.flush()
    other.flush()
  }

  expect rack.traffic.blocks_written == written and other.status() == :healthy
  with Drives = edit rack {
    array.attach_journal(3, overwrite: true)
    expect array.attach_journal(each(3, 7)) fails :has_journal
    other.flush()
    expect other.bays() == [4, 5]
  }
}

test "another array only takes a journal with overwrite, and then it counts as failed" {
  var (rack, array) = journaled_array(3)
  for _ in 0..3 { _ = rack.add_drive(drive_blocks) }
  var other = with Drives = edit rack { DiskArray.create([4, 5, 6], small) }
  rack.fail_drive(6)
  with Drives = edit rack {
    expect other.start_rebuild(3) fails :drive_in_use(3)
    expect other.attach_journal(3) fails :drive_in_use(3)
    array.flush()
    expect array.journal() == 3

    if each(false, true) { other.start_rebuild(3, true) } else { other.attach_journal(3, true) }
  }

  before = copy rack
  with Drives = edit rack {
    if each(false, true) { array.write(0, audio(2, 0, 4)) } else { array.detach_journal() }
  }

  expect array.journal() is none and array.status() == :healthy
  for block in 0..journal_blocks(3) { expect rack.peek(3, block) == before.peek(3, block) }
}

test "a journal that fails or moves is dropped by any write or flush, and stays dropped" {
  var (rack, array) = journaled_array(3)
  rack.fail_drive(2)
  with Drives = edit rack { array.write(0, audio(2, 0, 8)) }
  if each(false, true) { rack.fail_drive(3) } else { rack.swap_drives(3, rack.add_drive(99)) }
  with Drives = edit rack {
    // The first stripe's parity is on the missing drive, and the second's isn't.
    if each(false, true) { array.flush() } else { array.write(each(0, 4), audio(3, 0, each(0, 1))) }
  }

  expect array.journal() is none and array.status() == :degraded
  rack.revive_drive(3)
  expect restart(edit rack).journal() is none
}

test "an array can take its dropped journal afresh, as a journal or a spare" {
  var (rack, array) = journaled_array(3)
  for bay in [1, 3] { rack.fail_drive(bay) }
  array = restart(edit rack)
  rack.revive_drive(3)
  is_spare = each(false, true)
  with Drives = edit rack {
    if is_spare { array.start_rebuild(3) } else { array.attach_journal(3) }
  }

  array = restart(edit rack)
  expect array.bays().has(3) == is_spare and (array.journal() is none) == is_spare
}

test "a drive that fails as it's attached is never mistaken for the next journal" {
  seed = each(0..4)
  is_gone = each(false, true)
  at_every_request(after => {
    var (rack, array) = recorded_array(3, seed)
    for _ in 0..2 { _ = rack.add_drive(journal_blocks(3)) }
    has_struck = fails_during(edit rack, 3, after, (edit live) => {
      with Drives = edit live {
        array.attach_journal(3) catch :unusable_drive(3) { expect array.journal() is none }
      }
    })

    rack.fail_drive(3)
    with Drives = edit rack { array.attach_journal(4) }
    rack.revive_drive(3)
    if is_gone { rack.fail_drive(4) }
    expect restart(edit rack).journal() == if is_gone { none } else { some(4) }
    has_struck
  })
}

test "interrupted openings never cost the journal" {
  seed = each(0..4)
  at_every_request(after => {
    var (rack, _) = journaled_array(3, seed)
    is_cut = is_cut_short(edit rack, after, open_and_drop)
    for _ in 0..5 {
      expect is_cut_short(edit rack, after, open_and_drop) == is_cut
    }

    expect restart(edit rack).journal() == 3
    is_cut
  })
}

test "a power cut while attaching or detaching leaves the journal, or else a blank drive" {
  seed = each(0..6)
  is_attaching = each(false, true)
  at_every_request(after => {
    var (rack, array) = journaled_array(3, seed)
    if is_attaching {
      with Drives = edit rack { array.detach_journal() }
    }

    is_cut = is_cut_short(edit rack, after, (edit live) => {
      with Drives = edit live {
        if is_attaching { array.attach_journal(3) } else { array.detach_journal() }
      }
    })

    array = restart(edit rack)
    for _ in 0..2 { _ = rack.add_drive(drive_blocks) }
    with Drives = edit rack {
      expect array.status() == :healthy and play(edit array, 0, 24) == audio(1, 0, 24)
      if array.journal() is none { _ = DiskArray.create([3, 4, 5], small) }
    }

    expect is_cut or (array.journal() == 3) == is_attaching
    is_cut
  })
}
