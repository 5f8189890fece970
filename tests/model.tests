// Long random sessions, with faults during any request, against a plain list of what each block
// may hold.

import parity { DiskArray, Problem }
import random { Rng }
import ../drives { Drives }
import ../simulator { Rack }
import ./helpers {
  audio, chunk_blocks, drive_blocks, parity_matches, play, region_stripes, small_array,
}

// A version is a take's number, or none if the block is unknowable. `versions` has the one that was
// last flushed, and then each one since.
data Block { versions: List<Size?>, is_marked: Bool = false }

fn Block.latest(self) -> Size? { @versions[@versions.size - 1] }

type Model {
  blocks: List<Block>,
  region_blocks: Size,
  takes: Size = 0,
  failed_bays: Set<Size> = Set(),  // The drives that have failed since the array was last healthy.
}

fn Model.write(edit self, edit array: DiskArray, first: Size, count: Size) {
  @takes += 1
  for number, edit block in @blocks {
    if first <= number < first + count { block.versions.push(@takes) }
    if first / @region_blocks <= number / @region_blocks <= (first + count - 1) / @region_blocks {
      block.is_marked = true
    }
  }

  array.write(first, audio(@takes, first, count))
}

fn Model.flush(edit self, edit array: DiskArray) {
  array.flush()
  for edit block in @blocks { block = Block { versions: [block.latest()] } }
}

fn Model.read(self, edit array: DiskArray, first: Size, count: Size) {
  var expected = List<u8>()
  for number in first..first + count {
    take_number = @blocks[number].latest() else {
      expect play(edit array, first, count) fails :unknowable(lost) and lost == number
      return
    }

    expected.append(audio(take_number, number, 1))
  }

  bytes = play(edit array, first, count)  // A fault may end this, so it's outside the expect.
  expect bytes == expected
}

// Checks what a recovered array holds, which from then on is what it has to hold.
fn Model.settle(edit self, edit array: DiskArray) {
  lost = array.unknowable_blocks()
  var newly_lost = List<Size>()
  for number, edit block in @blocks {
    if lost.has(number) {
      if not block.versions.has(none) {
        expect block.is_marked and array.status() is not :healthy
        newly_lost.push(number)
      }

      block = Block { versions: [none] }
    } else {
      bytes = play(edit array, number, 1)
      kept = block.versions.filter(version => version is some(n) and audio(n, number, 1) == bytes)
      expect kept.size == 1
      block = Block { versions: kept }
    }
  }

  for _, in_stripe in newly_lost.group_by(number => number / array.stripe_blocks()) {
    expect in_stripe.size <= chunk_blocks
  }
}

fn Model.act(edit self, edit array: DiskArray, edit rng: Rng) {
  first = rng.below(array.blocks())
  count = 1 + rng.below(min(array.blocks() - first, 2 * array.stripe_blocks()))
  match rng.below(10) {
    0..=2 => @write(edit array, first, count)
    3..=4 => @read(edit array, first, count)
    5 => @flush(edit array)
    6 => if array.status() is :degraded {
      @flush(edit array)
      array.start_rebuild(rng.below(Drives.bay_count())) catch :unusable_drive(_)
        | :drive_in_use(_) {}
    }
    else => _ = array.rebuild(rng.below(4)) catch :no_spare { false }
  }
}

// Sometimes plans a power cut, and sometimes a drive's failure, for the next few requests.
fn Model.plan_faults(edit self, edit rack: Rack, edit rng: Rng, bays: Size, odds: Size) {
  if rng.below(odds) == 0 { rack.schedule(:power_cut, after: rng.below(12 * bays)) }
  if rng.below(2 * odds) == 0 {
    bay = rng.below(bays)
    rack.schedule(:drive_failure(bay), after: rng.below(12 * bays))
    @failed_bays.add(bay)
  }
}

// Starts the array again, through whatever further faults come while it's being opened.
fn Model.restart(edit self, edit rack: Rack, edit rng: Rng, bays: Size) -> DiskArray {
  loop {
    rack.cut_power()
    rack.restore_power()
    for bay in 0..bays {
      if rng.below(2) == 0 { rack.revive_drive(bay) }
    }

    @plan_faults(edit rack, edit rng, bays, odds: 2)
    var array = with Drives = edit rack { DiskArray.open() } catch problem {
      @expect_excused(problem)
      continue
    }

    rack.cancel_schedule()
    with Drives = edit rack { @settle(edit array) } catch problem {
      @expect_excused(problem)
      continue
    }

    return array
  }
}

fn Model.expect_excused(self, problem: Problem) {
  expect problem == :no_power or (problem == :too_many_failures and @failed_bays.size >= 2)
}

fn run_session(seed: Int, drives: Size) {
  var rng = random.new(seed)
  var (rack, array) = small_array(drives, seed)
  bays = 1 + rack.add_drive(drive_blocks)
  var model = Model {
    blocks: List.filled(array.blocks(), Block { versions: [0] }),
    region_blocks: region_stripes * chunk_blocks * (drives - 1),
  }

  for _ in 0..150 {
    model.plan_faults(edit rack, edit rng, bays, odds: 8)
    var is_running = true
    with Drives = edit rack { model.act(edit array, edit rng) } catch problem {
      model.expect_excused(problem)
      is_running = false
    }

    rack.cancel_schedule()
    if not is_running { array = model.restart(edit rack, edit rng, bays) }
    if array.status() is :healthy and array.bays().all(bay => not rack.has_failed(bay)) {
      expect parity_matches(rack, array.bays())
      model.failed_bays.retain(bay => rack.has_failed(bay))
    }
  }
}

test "the array agrees with the model in some fixed sessions" {
  run_session(each(0..20), drives: each(3, 4, 6))
}

test "the array agrees with the model in any session" (seed: Int, extra_drives: u8) {
  run_session(seed, drives: 3 + extra_drives % 4)
}
