// Faults at every request of an array with a journal, and journals that hold the wrong things.

import crc
import parity { DiskArray, Options }
import ../drives { Drives, block_size }
import ../simulator { Rack }
import ./helpers {
  at_every_request, audio, drive_blocks, is_cut_short, journal_blocks, journaled_array,
  open_and_drop, parity_matches, plant, play, restart,
}

// The journal of an array of three drives.
const journal_bay = 3

// Takes 2, 3 and 4, each by its first block and its length. They share rows, and overfill the
// journal, which ends up with several records of one row.
const overdubs: [(Size, Size); 3] = [(1, 12), (12, 1), (14, 1)]

fn overdub(edit rack: Rack, edit array: DiskArray) {
  with Drives = edit rack {
    for number, (first, count) in overdubs { array.write(first, audio(2 + number, first, count)) }
  }
}

// Each block that can be read has take 1, or one of the overdubs that reached it.
fn expect_no_wrong_audio(edit rack: Rack, edit array: DiskArray) {
  for block in 0..array.blocks() {
    if array.unknowable_blocks().has(block) { continue }
    var versions: List<List<u8>> = [audio(1, block, 1)]
    for number, (first, count) in overdubs {
      if first <= block < first + count { versions.push(audio(2 + number, block, 1)) }
    }

    with Drives = edit rack { expect versions.has(play(edit array, block, 1)) }
  }

  if array.status() is :healthy { expect parity_matches(rack, array.bays()) }
}

fn expect_nothing_lost(edit rack: Rack) {
  var array = restart(edit rack)
  expect array.journal() == journal_bay and array.unknowable_blocks().is_empty()
  expect_no_wrong_audio(edit rack, edit array)
}

test "with a journal, a cut at any request of a take loses nothing, whichever drive is missing" {
  seed = each(0..3)
  victim = each(0..3)
  fails_first = each(false, true)
  at_every_request(after => {
    var (rack, array) = journaled_array(3, seed: seed * 1000 + after)
    if fails_first { rack.fail_drive(victim) }
    is_cut = is_cut_short(edit rack, after, (edit live) => {
      overdub(edit live, edit array)
      with Drives = edit live { array.flush() }
    })

    rack.fail_drive(victim)
    expect_nothing_lost(edit rack)
    is_cut
  })
}

// A rack whose power was cut after the overdubs, and is back.
fn interrupted_rack(seed: Int, has_journal: Bool = true) -> Rack {
  var (rack, array) = journaled_array(3, seed)
  if not has_journal {
    with Drives = edit rack { array.detach_journal() }
  }

  overdub(edit rack, edit array)
  rack.cut_power()
  rack.restore_power()
  rack
}

test "with a journal, a failure at any request of a recovery that's cut short twice loses nothing" {
  seed = each(0..3)
  victim = each(0..3)
  at_every_request(after => {
    var rack = interrupted_rack(seed * 1000 + after)
    rack.schedule(:drive_failure(victim), after)
    is_cut = is_cut_short(edit rack, after + 4 * seed, open_and_drop)
    _ = is_cut_short(edit rack, after, open_and_drop)
    expect_nothing_lost(edit rack)
    is_cut
  })
}

test "a cut at any request of a rebuild that passes the journal's records loses nothing" {
  seed = each(0..3)
  victim = each(0..3)
  at_every_request(after => {
    var (rack, array) = journaled_array(3, seed: seed * 1000 + after)
    spare = rack.add_drive(drive_blocks)
    rack.fail_drive(victim)
    with Drives = edit rack { array.start_rebuild(spare) }
    overdub(edit rack, edit array)
    is_cut = is_cut_short(edit rack, after, (edit live) => {
      with Drives = edit live { _ = array.rebuild(4) }
    })

    expect_nothing_lost(edit rack)
    is_cut
  })
}

test "a journal that fails at any request of a recovery costs no more than having had none" {
  seed = each(0..3)
  victim: Size? = each(none, 0, 1, 2)
  var plain = interrupted_rack(seed, has_journal: false)
  if victim is some(bay) { plain.fail_drive(bay) }
  lost_anyway = restart(edit plain).unknowable_blocks()
  at_every_request(after => {
    var rack = interrupted_rack(seed * 1000 + after)
    if victim is some(bay) { rack.fail_drive(bay) }
    rack.schedule(:drive_failure(journal_bay), after)
    var array = with Drives = edit rack { DiskArray.open() }
    if not rack.has_failed(journal_bay) { return false }

    expect array.journal() is none
    expect array.unknowable_blocks().all(block => lost_anyway.has(block))
    expect_no_wrong_audio(edit rack, edit array)
    true
  })
}

test "a journal that fails at any request of a degraded take doesn't stop it, or undo it later" {
  victim = each(0..3)
  at_every_request(after => {
    var (rack, array) = journaled_array(3, seed: after)
    rack.fail_drive(victim)
    rack.schedule(:drive_failure(journal_bay), after)
    overdub(edit rack, edit array)
    with Drives = edit rack {
      array.write(0, audio(5, 0, 16))
      array.flush()
    }

    if not rack.has_failed(journal_bay) { return false }
    expect array.journal() is none

    rack.revive_drive(journal_bay)
    array = restart(edit rack)
    expect array.journal() is none
    with Drives = edit rack {
      expect play(edit array, 0, 24) == audio(5, 0, 16) + audio(1, 16, 8)
    }

    true
  })
}

test "a journal covers more short writes than its index can list" {
  var rack = Rack.new(4, 1000, seed: each(0..3))
  var array = with Drives = edit rack { DiskArray.create([0, 1, 2], Options { chunk_blocks: 1 }) }
  with Drives = edit rack {
    array.attach_journal(journal_bay)
    for block in 0..900 by 2 { array.write(block, audio(1, block, 1)) }
  }

  rack.cut_power()
  rack.fail_drive(1)
  array = restart(edit rack)
  for block in 0..900 {
    bytes = with Drives = edit rack { play(edit array, block, 1) }
    expect bytes == audio(0, block, 1) or (block % 2 == 0 and bytes == audio(1, block, 1))
  }
}

fn image_of_journal(rack: Rack) -> List<u8> {
  var bytes = List<u8>()
  for block in 0..journal_blocks(3) { bytes.extend(rack.peek(journal_bay, block)) }
  bytes
}

test "an old image of the journal isn't replayed, whether it's attached or just turns up" {
  var (rack, array) = journaled_array(3, seed: each(0..4))
  overdub(edit rack, edit array)
  bay = rack.add_drive(journal_blocks(3))
  plant(edit rack, bay, 0, image_of_journal(rack))
  is_attached = each(false, true)
  with Drives = edit rack {
    array.write(0, audio(5, 0, 24))
    array.flush()
    if is_attached {
      array.detach_journal()
      array.attach_journal(bay)
    }

    array.write(8, audio(5, 8, 1))  // This marks the region of the image's records again.
  }

  rack.fail_drive(journal_bay)
  array = restart(edit rack)
  expect (array.journal() == bay) == is_attached
  with Drives = edit rack { expect play(edit array, 0, 24) == audio(5, 0, 24) }
}

test "a journal is dropped if its index is damaged, or lists what it can't hold" {
  var rack = interrupted_rack(seed: 0)
  var index = rack.peek(journal_bay, 1).list()

  // Each of these spoils the magic, the count or a field of the first record, or moves that record
  // to a stripe that isn't marked. The last only spoils the checksum.
  (at, byte) = each((0, 0), (8, 99), (12, 99), (16, 2), (18, 3), (20, 2), (21, 3), (12, 5), (99, 1))
  index[at] = u8(byte)
  if at != 99 {
    index.store_le32(block_size - 4, crc.crc32c(0, index[..block_size - 4]))
  }

  plant(edit rack, journal_bay, 1, index)

  var array = restart(edit rack)
  expect array.journal() is none and array.status() == :healthy
  expect_no_wrong_audio(edit rack, edit array)
}

test "a copy of a journal that's too short for its records is dropped" {
  var (rack, array) = helpers.recorded_array(3)
  _ = rack.add_drive(99)
  with Drives = edit rack { array.attach_journal(journal_bay) }
  overdub(edit rack, edit array)
  short = rack.add_drive(journal_blocks(3))
  plant(edit rack, short, 0, image_of_journal(rack))
  rack.fail_drive(journal_bay)
  array = restart(edit rack)
  expect array.journal() is none
  expect_no_wrong_audio(edit rack, edit array)
}
