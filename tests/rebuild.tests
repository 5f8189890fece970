import parity { DiskArray, Options }
import ../drives { Drives, block_size }
import ../simulator { Rack }
import ./filled { filled_rack, options }
import ./helpers {
  at_every_request, audio, drive_blocks, is_cut_short, parity_matches, plant, play, recorded_array,
  restart, small,
}

// A spare isn't always blank. This one has noise in as many blocks as a small array uses.
fn add_used_drive(edit rack: Rack, blocks: Size = drive_blocks) -> Size {
  bay = rack.add_drive(blocks)
  plant(edit rack, bay, 0, List.filled(drive_blocks * block_size, u8(0xa5)))
  bay
}

// Four drives full of take 1, of which the one in bay 1 has failed. Bay 4 has a spare.
fn degraded_array(seed: Int = 0) -> (Rack, DiskArray) {
  var (rack, array) = recorded_array(4, seed)
  rack.fail_drive(1)
  _ = add_used_drive(edit rack)
  (rack, array)
}

// Finishes the rebuild, and checks that the array can lose another drive.
fn expect_rebuilt(edit rack: Rack, edit array: DiskArray, expected: [u8]) {
  with Drives = edit rack { expect array.rebuild(6) }
  expect parity_matches(rack, array.bays())
  rack.fail_drive(0)
  with Drives = edit rack { expect play(edit array, 0, 36) == expected }
}

test "writes behind, across and ahead of a rebuild all reach the spare" {
  var (rack, array) = degraded_array()
  done = each(0..6)
  first = each(0, 7, 16, 27)
  with Drives = edit rack {
    array.start_rebuild(4)
    expect not array.rebuild(done) and array.status() == :rebuilding(done, 6)
    array.write(first, audio(2, first, 9))
  }

  expected = audio(1, 0, first) + audio(2, first, 9) + audio(1, first + 9, 27 - first)
  expect_rebuilt(edit rack, edit array, expected)
}

test "a rebuild resumes after a power cut during any request" {
  seed = each(0..4)
  at_every_request(after => {
    var (rack, array) = degraded_array(seed * 1000 + after)
    var done = 0
    is_cut = is_cut_short(edit rack, after, (edit live) => {
      with Drives = edit live {
        array.start_rebuild(4)
        while not array.rebuild(2) { done += 2 }
      }
    })

    array = restart(edit rack)
    match array.status() {
      :healthy => expect done == 4
      :rebuilding(saved, _) => expect saved == done or saved == done + 2
      :degraded => {
        expect done == 0
        with Drives = edit rack { array.start_rebuild(4) }
      }
      :stopped => panic("no call on it has failed")
    }

    expect_rebuilt(edit rack, edit array, audio(1, 0, 36))
    is_cut
  })
}

test "a resumed rebuild reads only the stripes that were left" {
  var (rack, array) = degraded_array()
  with Drives = edit rack {
    array.start_rebuild(4)
    expect not array.rebuild(5)
  }

  array = restart(edit rack)
  before = rack.traffic.blocks_read
  with Drives = edit rack { expect array.rebuild(100) }
  expect rack.traffic.blocks_read == before + 6
}

// Three drives of 200 stripes, and a spare that has none of them yet.
fn long_rebuild() -> (Rack, DiskArray) {
  var rack = Rack.new(4, 202)
  var array = with Drives = edit rack { DiskArray.create([0, 1, 2], Options { chunk_blocks: 1 }) }
  rack.fail_drive(2)
  with Drives = edit rack { array.start_rebuild(3) }
  (rack, array)
}

test "one long call of rebuild saves its progress as it goes" {
  var (rack, array) = long_rebuild()
  rack.schedule(:power_cut, after: 500)
  with Drives = edit rack { expect array.rebuild(200) fails :no_power }
  array = restart(edit rack)
  expect array.status() == :rebuilding(128, 200)
}

test "rebuild does just as many stripes as it's asked for, and saves them" {
  var (rack, array) = long_rebuild()
  done = each(0, 7)
  count = each(63, 64, 65, 128, 129, 192)
  before = rack.traffic.blocks_read
  with Drives = edit rack { expect not array.rebuild(done) and not array.rebuild(count) }
  expect rack.traffic.blocks_read == before + 2 * (done + count)

  array = restart(edit rack)
  expect array.status() == :rebuilding(done + count, 200)
  with Drives = edit rack { expect array.rebuild(200 - done - count) }
}

test "a spare that fails during any request can be replaced" {
  at_every_request(after => {
    var (rack, array) = degraded_array(seed: after)
    other = add_used_drive(edit rack)
    rack.schedule(:drive_failure(4), after)
    problem: parity.Problem? = with Drives = edit rack {
      {
        array.start_rebuild(4)
        expect array.status() == :rebuilding(0, 6)
        while not array.rebuild(2) {}
        none
      } catch refusal {
        refusal
      }
    }

    if problem is none { return false }
    expect problem == :no_spare or problem == :unusable_drive(4)
    with Drives = edit rack { array.start_rebuild(other) }

    // The failed spare has a label for the same slot, and comes first in the rack.
    rack.revive_drive(4)
    array = restart(edit rack)
    expect array.bays() == [0, other, 2, 3]
    expect_rebuilt(edit rack, edit array, audio(1, 0, 36))
    true
  })
}

test "a lost block stays lost after every drive has been replaced" {
  var (rack, array) = recorded_array(3)
  with Drives = edit rack { array.write(0, audio(1, 0, 1)) }
  rack.fail_drive(0)
  array = restart(edit rack)
  for victim in 0..3 {
    rack.fail_drive(victim)
    spare = add_used_drive(edit rack)
    with Drives = edit rack {
      array.start_rebuild(spare)
      expect array.rebuild(6)
    }
  }

  array = restart(edit rack)
  expect array.unknowable_blocks() == [0, 1, 6, 7] and parity_matches(rack, [3, 4, 5])
  with Drives = edit rack {
    expect play(edit array, 2, 4) == audio(1, 2, 4) and play(edit array, 8, 16) == audio(1, 8, 16)
  }
}

test "a loss on the table's second page outlasts every drive, and a used spare brings none" {
  // The table's second page starts with stripe 2,048.
  var rack = Rack.new(3, 3 + 2050 * 8)
  large = Options { chunk_blocks: 8, region_stripes: 1 }
  var array = with Drives = edit rack { DiskArray.create([0, 1, 2], large) }
  with Drives = edit rack { array.write(32_767, audio(1, 32_767, 2)) }
  rack.fail_drive(2)
  array = restart(edit rack)
  lost = array.unknowable_blocks()
  expect lost == List.filled_by(8, at => 32_752 + at) + List.filled_by(8, at => 32_776 + at)

  for victim in [2, 1, 0] {
    rack.fail_drive(victim)
    spare = add_used_drive(edit rack, 3 + 2050 * 8)
    with Drives = edit rack {
      array.start_rebuild(spare)
      expect array.rebuild(2050)
    }
  }

  array = restart(edit rack)
  expect array.bays() == [5, 4, 3] and array.unknowable_blocks() == lost
}

test "a spare that won't do is refused" {
  var (rack, array) = recorded_array(3)
  for _ in 0..3 { _ = rack.add_drive(drive_blocks) }
  tiny = rack.add_drive(drive_blocks - 1)
  with Drives = edit rack {
    _ = DiskArray.create([3, 4, 5], small)
    expect array.start_rebuild(3, overwrite: true) fails :not_degraded
  }

  rack.fail_drive(0)
  with Drives = edit rack {
    expect array.start_rebuild(0) fails :unusable_drive(0)
    expect array.start_rebuild(1, overwrite: true) fails :drive_in_use(1)
    expect array.start_rebuild(3) fails :drive_in_use(3)
    expect array.start_rebuild(tiny) fails :drive_too_small(6)
    expect array.rebuild(1) fails :no_spare
    array.start_rebuild(3, overwrite: true)
    expect array.start_rebuild(4, overwrite: true) fails :not_degraded
  }
}

test "a spare leaves its old array before it's given this one's table of lost blocks" {
  seed = each(0..4)
  at_every_request(after => {
    var (rack, array) = recorded_array(3, seed: seed * 1000 + after)
    with Drives = edit rack { array.write(0, audio(1, 0, 1)) }
    rack.fail_drive(0)
    array = restart(edit rack)
    others = [
      rack.add_drive(drive_blocks),
      rack.add_drive(drive_blocks),
      rack.add_drive(drive_blocks),
    ]
    with Drives = edit rack { _ = DiskArray.create(others, small) }
    is_cut = is_cut_short(edit rack, after, (edit live) => {
      with Drives = edit live { array.start_rebuild(3, overwrite: true) }
    })

    for bay in [1, 2] { rack.fail_drive(bay) }
    array = restart(edit rack)
    expect array.bays().has(4) and array.unknowable_blocks().is_empty()
    is_cut
  })
}

test "a rebuild with nothing to do, or of no stripes, makes no request" {
  var (rack, array) = filled_rack()
  var before = rack.traffic
  with Drives = edit rack { expect array.rebuild(5) }
  expect rack.traffic == before

  rack.fail_drive(1)
  with Drives = edit rack { array.start_rebuild(4) }
  before = rack.traffic
  with Drives = edit rack { expect not array.rebuild(0) }
  expect rack.traffic == before and array.status() == :rebuilding(0, 32)
}

test "a spare needs only the blocks that the array uses, and may be smaller than its drives" {
  var (rack, _) = filled_rack()
  for blocks in [41, 39, 40] { _ = rack.add_drive(blocks) }
  var array = with Drives = edit rack { DiskArray.create([3, 4, 6], options) }
  expect array.blocks() == 76

  rack.fail_drive(3)
  with Drives = edit rack {
    expect array.start_rebuild(7) fails problem
      and problem == :drive_too_small(7)
      and "{problem}" == "the drive in bay 7 is too small"
    array.start_rebuild(8)
    expect array.rebuild(19)
  }
}
