import parity { DiskArray, Options }
import ../drives { Drives }
import ../simulator { Rack }
import ./helpers {
  at_every_request, audio, drive_blocks, is_cut_short, open_and_drop, plant, play, recorded_array,
  restart, small,
}

test "an array opens with its drives in other bays, and with any one of them gone" {
  var (rack, array) = recorded_array(4)
  rack.swap_drives(0, rack.add_drive(drive_blocks))
  rack.swap_drives(1, 3)
  victim = each(0..5)
  rack.fail_drive(victim)
  array = restart(edit rack)
  expect array.status() == if victim == 0 { :healthy } else { :degraded }
  expect array.bays() == [4, 3, 2, 1].filter(bay => bay != victim)
  with Drives = edit rack { expect play(edit array, 0, 36) == audio(1, 0, 36) }
}

test "a drive that missed writes isn't trusted when it comes back" {
  var (rack, array) = recorded_array(3)
  stale = each(0..3)
  rack.fail_drive(stale)
  if each(false, true) { array = restart(edit rack) }
  with Drives = edit rack {
    array.write(0, audio(2, 0, 24))
    array.flush()
  }

  rack.revive_drive(stale)
  array = restart(edit rack)
  expect array.status() == :degraded
  with Drives = edit rack { expect play(edit array, 0, 24) == audio(2, 0, 24) }

  rack.fail_drive((stale + 1) % 3)
  expect restart(edit rack) fails :too_many_failures
}

test "interrupted openings can't make a stale drive's label the newest" {
  seed = each(0..4)
  at_every_request(after => {
    var (rack, array) = recorded_array(3, seed)
    is_cut = is_cut_short(edit rack, after, open_and_drop)
    for _ in 0..11 {
      expect is_cut_short(edit rack, after, open_and_drop) == is_cut
    }

    rack.fail_drive(0)
    array = restart(edit rack)
    with Drives = edit rack {
      array.write(0, audio(2, 0, 24))
      array.flush()
    }

    rack.revive_drive(0)
    array = restart(edit rack)
    expect array.bays() == [1, 2]
    with Drives = edit rack { expect play(edit array, 0, 24) == audio(2, 0, 24) }
    is_cut
  })
}

test "with two drives gone nothing is written, and the array opens once they're back" {
  var (rack, array) = recorded_array(4)
  for bay in [1, 2] { rack.fail_drive(bay) }
  written = rack.traffic.blocks_written
  expect restart(edit rack) fails :too_many_failures
  expect rack.traffic.blocks_written == written

  for bay in [1, 2] { rack.revive_drive(bay) }
  array = restart(edit rack)
  expect array.status() == :healthy
}

test "blank drives have no array, and two arrays aren't guessed between" {
  var rack = Rack.new(6, drive_blocks)
  with Drives = edit rack {
    expect DiskArray.open() fails :no_array
    _ = DiskArray.create([0, 1, 2], small)
    _ = DiskArray.create([3, 4, 5], small)
    expect DiskArray.open() fails :several_arrays(_)
  }
}

type Choice = Int where 0 <= it <= 2

test "whichever drives of three arrays fail, open finds just what it's asked for" (
  has_failed: [Bool; 9],
  wanted: Choice?,
) {
  var rack = Rack.new(9, drive_blocks)
  bays_of: List<List<Size>> = [[0, 3, 6], [1, 4, 7], [2, 5, 8]]
  var arrays = List<DiskArray>()
  for bays in bays_of {
    with Drives = edit rack { arrays.push(DiskArray.create(bays, small)) }
  }

  for bay in 0..9 {
    if has_failed[bay] { rack.fail_drive(bay) }
  }

  candidates = [0, 1, 2].filter(number => wanted is none or wanted == number)
  answering = bays_of.map(bays => bays.count(bay => not has_failed[bay]))
  ids = candidates.filter(number => answering[number] >= 2).map(number => arrays[number].id())
  id = wanted.map(number => arrays[number].id())
  before = copy rack
  with Drives = edit rack {
    if candidates.all(number => answering[number] == 0) {
      expect DiskArray.open(id) fails :no_array
    } else if ids.is_empty() {
      expect DiskArray.open(id) fails :too_many_failures
    } else if ids.size > 1 {
      expect DiskArray.open(id) fails :several_arrays(given) and given == ids.sorted()
    } else {
      expect DiskArray.open(id).id() == ids[0]
    }
  }

  // The arrays that weren't opened haven't been written to, or stopped.
  for number, edit array in arrays {
    if ids == [array.id()] { continue }
    for bay in bays_of[number] {
      for block in 0..drive_blocks { expect rack.peek(bay, block) == before.peek(bay, block) }
      rack.revive_drive(bay)
    }

    with Drives = edit rack { array.flush() }
  }
}

test "a drive left over from an older array is ignored" {
  var (rack, array) = recorded_array(4)
  with Drives = edit rack {
    _ = DiskArray.create([1, 2, 3], Options { ..small, overwrite: true })
  }

  array = restart(edit rack)
  expect array.bays() == [1, 2, 3]
  with Drives = edit rack { expect play(edit array, 0, 24) == audio(0, 0, 24) }
}

test "a drive that left with the newest label isn't mistaken for its spare" {
  seed = each(0..8)
  at_every_request(after => {
    var (rack, array) = recorded_array(3, seed)
    spare = rack.add_drive(drive_blocks)
    is_cut = is_cut_short(edit rack, after, open_and_drop)
    rack.fail_drive(0)
    array = restart(edit rack)
    with Drives = edit rack { array.start_rebuild(spare) }
    rack.revive_drive(0)
    array = restart(edit rack)
    expect array.bays() == [spare, 1, 2]
    is_cut
  })
}

test "a copy of a drive that was cut short isn't used" {
  var (rack, array) = recorded_array(3)
  short = rack.add_drive(drive_blocks - 1)
  label = rack.peek(0, 0).list()
  plant(edit rack, short, 0, label)
  rack.fail_drive(0)
  array = restart(edit rack)
  expect array.bays() == [1, 2]
}

test "an interrupted overwrite leaves the old array, the new one or none, and never a mixture" {
  seed = each(0..16)
  at_every_request(after => {
    var (rack, array) = recorded_array(3, seed: seed * 1000 + after)
    is_cut = is_cut_short(edit rack, after, (edit live) => {
      with Drives = edit live {
        _ = DiskArray.create([0, 1, 2], Options { ..small, overwrite: true })
      }
    })

    array = restart(edit rack) catch :no_array | :too_many_failures { return true }
    with Drives = edit rack {
      expect [audio(0, 0, 24), audio(1, 0, 24)].has(play(edit array, 0, 24))
    }

    is_cut
  })
}
