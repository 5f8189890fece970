import parity { DiskArray, Options }
import ../drives { Drives, Fault, Stamp }
import ../simulator { Rack }
import ./helpers { at_every_request, audio, play, recorded_array, restart, small_array }

test "with any drive missing, a write of any place and length reads back" {
  var (rack, array) = small_array(4)
  with Drives = edit rack { array.write(0, audio(1, 0, 12)) }
  rack.fail_drive(each(0..4))
  first = each(0..6)
  count = each(1..=6)
  with Drives = edit rack {
    array.write(first, audio(2, first, count))
    expect play(edit array, 0, 12)
      == audio(1, 0, first) + audio(2, first, count) + audio(1, first + count, 12 - first - count)
  }
}

// Overdubs that between them update parity, recompute it and fill whole stripes.
fn overdub(edit array: DiskArray) {
  array.write(3, audio(2, 3, 1))
  array.write(9, audio(2, 9, 18))
  array.flush()
  expect play(edit array, 0, 32)
    == audio(1, 0, 3) + audio(2, 3, 1) + audio(1, 4, 5) + audio(2, 9, 18) + audio(1, 27, 5)
}

test "nothing is lost when any drive fails during any request" {
  victim = each(0..5)
  at_every_request(after => {
    var (rack, array) = small_array(5, seed: after)
    with Drives = edit rack { array.write(0, audio(1, 0, 32)) }
    rack.schedule(:drive_failure(victim), after)
    end = rack.traffic.requests + after
    with Drives = edit rack { overdub(edit array) }
    if rack.traffic.requests <= end { return false }

    with Drives = edit rack { overdub(edit array) }
    expect array.status() == :degraded and not array.bays().has(victim)
    true
  })
}

test "full stripes need no reads with a drive missing either" {
  var (rack, array) = small_array(4)
  rack.fail_drive(each(0..4))
  before = rack.traffic
  with Drives = edit rack { array.write(0, audio(1, 0, array.blocks())) }
  expect rack.traffic.blocks_read == before.blocks_read
}

test "with any drive missing, a read of any place and length is exact" {
  var rack = Rack.new(6, 8)
  options = Options { chunk_blocks: 3 }
  var array = with Drives = edit rack { DiskArray.create([0, 1, 2, 3, 4, 5], options) }
  with Drives = edit rack { array.write(0, audio(1, 0, 30)) }
  rack.fail_drive(each(0..6))
  with Drives = edit rack {
    for first in 0..15 {
      for count in 0..=16 {
        expect play(edit array, first, count) == audio(1, first, count)
      }
    }
  }
}

test "with a drive missing, reading full stripes reads no block twice" {
  var (rack, array) = small_array(5)
  rack.fail_drive(each(0..5))
  before = rack.traffic
  with Drives = edit rack { _ = play(edit array, 0, array.blocks()) }
  expect rack.traffic.blocks_read == before.blocks_read + array.blocks()
}

test "a second failure stops the array" {
  var (rack, array) = small_array(4)
  rack.fail_drive(0)
  rack.fail_drive(2)
  with Drives = edit rack { expect play(edit array, 0, 6) fails :too_many_failures }
  rack.revive_drive(2)
  with Drives = edit rack {
    expect play(edit array, 2, 1) fails :too_many_failures
    expect array.write(0, audio(1, 0, 1)) fails :too_many_failures
    expect array.flush() fails :too_many_failures
    expect array.start_rebuild(0) fails :too_many_failures
    expect array.rebuild(1) fails :too_many_failures
  }
}

test "the array opens when the second drive comes back, though the first had failed unnoticed" {
  var (rack, array) = recorded_array(4)
  rack.fail_drive(3)  // It has the first stripe's parity, so playing that doesn't touch it.
  with Drives = edit rack { expect play(edit array, 0, 6) == audio(1, 0, 6) }
  rack.fail_drive(1)
  with Drives = edit rack { expect play(edit array, 0, 6) fails :too_many_failures }

  rack.revive_drive(1)
  with Drives = edit rack {
    array = DiskArray.open()
    expect play(edit array, 0, 36) == audio(1, 0, 36)
  }
}

// Reads, writes, saves labels and recovers, and leaves take 1 as it was.
fn rerecord(edit array: DiskArray) {
  _ = play(edit array, 0, 4)
  array.write(1, audio(1, 1, 1))
  array = DiskArray.open()
  array.flush()
}

test "whenever two drives fail, the array opens again with just the later one back" {
  set_time_limit(120s)
  drives = each(3, 4)
  first = each(0..drives)
  second = (first + each(1..drives)) % drives
  gap = each(0, 1, 3, 8)
  at_every_request(after => {
    var (rack, array) = recorded_array(drives, seed: after)
    rack.schedule(:drive_failure(first), after)
    rack.schedule(:drive_failure(second), after + gap)
    with Drives = edit rack {
      rerecord(edit array) catch :too_many_failures {}
    }

    if not rack.has_failed(second) { return false }

    rack.revive_drive(second)
    with Drives = edit rack {
      array = DiskArray.open()
      expect array.status() == :degraded and not array.bays().has(first)

      // Only the first region was ever marked.
      lost = array.unknowable_blocks()
      expect lost.all(block => block < helpers.region_stripes * array.stripe_blocks())
      for block in 0..array.blocks() {
        expect lost.has(block) or play(edit array, block, 1) == audio(1, block, 1)
      }
    }

    true
  })
}

// Has one request fail and do nothing, though its drive goes on answering.
type Hiccup { requests_left: Int, victim: Size? = none }

fn Hiccup.count_request(edit self, bay: Size) fails Fault {
  @requests_left -= 1
  if @requests_left == -1 {
    @victim = bay
    fail Fault.dead
  }
}

Hiccup is Drives {
  forward bay_count, block_count, stamp, seize, openings, add_opening

  fn read(edit self, bay: Size, block: Size, edit into: [u8], stamp: Stamp) fails Fault {
    into.fill(0xbd)  // A failed read may leave anything.
    @count_request(bay)
    Drives.read(bay, block, edit into, stamp)
  }

  fn write(edit self, bay: Size, block: Size, bytes: [u8], stamp: Stamp) fails Fault {
    @count_request(bay)
    Drives.write(bay, block, bytes, stamp)
  }

  fn flush(edit self, bay: Size, stamp: Stamp) fails Fault {
    @count_request(bay)
    Drives.flush(bay, stamp)
  }
}

test "a drive that fails any one request is dropped for good, though it answers the next" {
  at_every_request(after => {
    var (rack, array) = small_array(5, seed: after)
    with Drives = edit rack { array.write(0, audio(1, 0, 32)) }
    var hiccup = Hiccup { requests_left: after }
    with Drives = edit rack {
      with Drives = edit hiccup { overdub(edit array) }
    }

    victim = hiccup.victim else return false
    expect array.bays() == [0, 1, 2, 3, 4].filter(bay => bay != victim)

    array = restart(edit rack)
    expect array.status() == :degraded and not array.bays().has(victim)
    with Drives = edit rack { overdub(edit array) }
    true
  })
}
