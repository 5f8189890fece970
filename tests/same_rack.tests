// Compares the simulator with the plain one.

import parity { DiskArray }
import random { Rng }
import ../drives { Drives, Fault, Stamp, block_size }
import ../simulator { Event, Rack }
import ./helpers { audio, small }
import ./plain_rack { PlainRack }

type Pair { rack: Rack, plain: PlainRack, bays: Size, blocks: Size }

fn Pair.new(bays: Size, blocks: Size, seed: Int) -> Pair {
  Pair {
    rack: Rack.new(bays, blocks, seed),
    plain: PlainRack.new(bays, blocks, seed),
    bays,
    blocks,
  }
}

type Request = fetch(Size, Size, Size) | store(Size, Size, List<u8>) | flush(Size) | seize(Size)

// Returns the request's fault, and what it read.
fn answer(request: Request, stamp: Stamp) -> (Fault?, List<u8>) {
  var bytes = List<u8>()
  {
    match request {
      :fetch(bay, first, count) => {
        bytes.grow_by(count * block_size, 0xee)
        Drives.read(bay, first, edit bytes, stamp)
      }
      :store(bay, first, written) => Drives.write(bay, first, written, stamp)
      :flush(bay) => Drives.flush(bay, stamp)
      :seize(bay) => {
        seized = Drives.seize(bay, stamp)  // It may fail, so it's outside the expect.
        expect seized == Drives.stamp(bay)
      }
    }
  } catch fault {
    return (fault, bytes)
  }

  (none, bytes)
}

// The request comes with its bay's latest stamp, or with one that's up to `age` before that.
fn Pair.ask(edit self, request: Request, age: Size = 0) {
  bay = match request {
    :fetch(bay, _, _) | :store(bay, _, _) | :flush(bay) | :seize(bay) => bay
  }

  stamp = max(@stamp(bay) - age, 0)
  got = with Drives = edit @rack { answer(request, stamp) }
  wanted = with Drives = edit @plain { answer(request, stamp) }
  expect got == wanted
}

fn Pair.stamp(edit self, bay: Size) -> Stamp {
  stamp = with Drives = edit @rack { Drives.stamp(bay) }
  expect stamp == with Drives = edit @plain { Drives.stamp(bay) }
  stamp
}

fn Pair.schedule(edit self, event: Event, after: Size) {
  @rack.schedule(event, after)
  @plain.schedule(event, after)
}

fn Pair.restart(edit self) {
  @rack.cut_power()
  @plain.cut_power()
  @rack.restore_power()
  @plain.restore_power()
}

fn Pair.expect_same(edit self) {
  expect @rack.traffic == @plain.traffic and @rack.has_power == @plain.has_power
  for id in [u64(0), 1] {
    count = with Drives = edit @rack { Drives.openings(id) }
    expect count == with Drives = edit @plain { Drives.openings(id) }
  }

  for bay in 0..@bays {
    for block in 0..@blocks { expect @rack.peek(bay, block) == @plain.peek(bay, block) }
  }
}

// Blocks that are often blank, repeated or one byte away from either.
fn any_blocks(edit rng: Rng, first: Size, count: Size) -> List<u8> {
  var bytes = List<u8>()
  for block in first..first + count {
    bytes.append(audio(rng.below(3), block, 1))
    if rng.below(4) == 0 { bytes[bytes.size - 1 - rng.below(block_size)] ^= 1 }
  }

  bytes
}

fn Pair.act(edit self, edit rng: Rng) {
  bay = rng.below(@bays)
  first = rng.below(@blocks)
  count = rng.below(@blocks - first + 1)
  age = if rng.below(4) == 0 { 1 + rng.below(3) } else { 0 }
  match rng.below(18) {
    0..=5 => @ask(:store(bay, first, any_blocks(edit rng, first, count)), age)
    6..=8 => @ask(:fetch(bay, first, count), age)
    9..=10 => @ask(:flush(bay), age)
    11 => @schedule(if rng.below(4) == 0 { :power_cut } else { :drive_failure(bay) }, rng.below(4))
    12..=13 => @restart()
    14 => {
      @rack.revive_drive(bay)
      @plain.revive_drive(bay)
    }
    15 => {
      id = u64(rng.below(2))
      with Drives = edit @rack { Drives.add_opening(id) }
      with Drives = edit @plain { Drives.add_opening(id) }
    }
    16 => @ask(:seize(bay), age)
    else => {
      @rack.swap_drives(bay, 0)
      @plain.swap_drives(bay, 0)
    }
  }
}

test "the rack matches the plain one after any requests and faults" (seed: Int) {
  var rng = random.new(seed), pair = Pair.new(bays: 3, blocks: 10, seed)
  for _ in 0..100 {
    pair.act(edit rng)
    pair.expect_same()
  }
}

test "the rack matches the plain one when a drive overfills its cache and several slabs of memory" {
  var pair = Pair.new(bays: 1, blocks: 9000, seed: each(0..3))
  for first in 0..9000 by 300 { pair.ask(:store(0, first, audio(1, first, 300))) }
  pair.ask(:store(0, 4000, audio(2, 4000, 300)))
  pair.restart()
  pair.ask(:fetch(0, 0, 9000))
  pair.expect_same()
}

test "a spare and the failed drive that it matches can each change without the other" {
  var pair = Pair.new(bays: 2, blocks: 4, seed: each(0..4))
  pair.ask(:store(0, 0, audio(1, 0, 4)))
  pair.schedule(:drive_failure(0), after: 1)
  pair.ask(:flush(0))
  pair.ask(:flush(1))
  pair.ask(:store(1, 0, audio(1, 0, 4)))
  pair.rack.revive_drive(0)
  pair.plain.revive_drive(0)
  changed = each(0, 1)
  for take_number in 2..6 {
    pair.ask(:store(changed, 1, audio(take_number, 1, 2)))
    if take_number == 3 { pair.restart() } else { pair.ask(:flush(changed)) }
    pair.expect_same()
  }
}

test "a copy of a rack goes its own way" {
  var rack = Rack.new(3, 8)
  var array = with Drives = edit rack { DiskArray.create([0, 1, 2], small) }
  before = copy rack
  with Drives = edit rack {
    array.write(0, audio(1, 0, 4))
    array.flush()
  }

  expect rack.peek(0, 2) == audio(1, 0, 1) and before.peek(0, 2) == audio(0, 0, 1)
}
