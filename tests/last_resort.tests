// Random sessions in which drives come and go and most calls are cut short. After each step, the
// array is opened with every choice of the drives.

import parity { DiskArray, Problem }
import random { Rng }
import ../drives { Drives }
import ../simulator { Rack }
import ./helpers { audio, drive_blocks, play, recorded_array, restart, stripes }

// The array's own drives come first, and any spares after them.
type Session { rack: Rack, rng: Rng, drives: Size, bays: Size }

fn Session.new(seed: Int, drives: Size, spares: Size) -> Session {
  var (rack, _) = recorded_array(drives, seed)
  for _ in 0..spares { _ = rack.add_drive(drive_blocks) }
  Session { rack, rng: random.new(seed), drives, bays: drives + spares }
}

fn Session.plan_fault(edit self) {
  after = @rng.below(8 * @drives)
  match @rng.below(4) {
    0 => @rack.schedule(:drive_failure(@rng.below(@bays)), after)
    1 => @rack.schedule(:power_cut, after)
    else => {}
  }
}

// Opens the array with a drive or two loose, and tries to mend it. Nothing is recorded.
fn Session.step(edit self) fails Problem {
  @rack.cancel_schedule()
  @rack.cut_power()
  @rack.restore_power()
  for bay in 0..@bays { @rack.revive_drive(bay) }
  for _ in 0..1 + @rng.below(2) { @rack.fail_drive(@rng.below(@bays)) }
  @plan_fault()
  var array = with Drives = edit @rack { DiskArray.open() }

  for _ in 0..@rng.below(4) {
    bay = @rng.below(@bays)
    @rack.revive_drive(bay)
    @plan_fault()
    with Drives = edit @rack {
      if array.status() is :rebuilding(_, _) {
        _ = array.rebuild(stripes - @rng.below(2))
      } else if @bays > @drives and @rng.below(3) > 0 {
        array.start_rebuild(bay)
      } else {
        array.take_back(bay)
      }
    } catch :not_degraded | :unusable_drive(_) | :drive_in_use(_) | :needs_rebuild(_) {}
  }
}

// Restarts with just these bays' drives. If the array opens, it has to play this take.
fn Session.open_with(self, edit rack: Rack, present: [Size], take_number: Size) -> DiskArray? {
  for bay in 0..@bays {
    if present.has(bay) { rack.revive_drive(bay) } else { rack.fail_drive(bay) }
  }

  var array = restart(edit rack) catch :too_many_failures | :no_array { return none }
  played = with Drives = edit rack { play(edit array, 0, array.blocks()) }
  expect played == audio(take_number, 0, array.blocks())
  array
}

fn Session.check_every_choice(self) {
  all = List.filled_by(@bays, bay => Size(bay))
  for choice in 0..1 << @bays {
    present = all.filter(bay => ((choice >> bay) & 1) == 1)
    if present.size < @drives - 1 { continue }

    // Without spares, each drive has all of its audio, so any one of them may be missing.
    var rack = copy @rack
    var array = @open_with(edit rack, present, take_number: 1) else {
      expect @bays > @drives
      continue
    }

    // Once it has recorded, the drives that it did without never give the earlier take.
    with Drives = edit rack {
      array.write(0, audio(2, 0, array.blocks()))
      array.flush()
    }

    others = all.filter(bay => not array.bays().has(bay))
    _ = @open_with(edit rack, others, take_number: 2)
    _ = @open_with(edit rack, others + [array.bays()[choice % array.bays().size]], take_number: 2)
  }
}

fn run_session(seed: Int, drives: Size, spares: Size) {
  var session = Session.new(seed, drives, spares)
  for _ in 0..12 {
    session.step() catch :no_power | :no_array | :too_many_failures | :no_spare {}
    session.check_every_choice()
  }
}

test "until something is recorded, the array opens without any one of its drives" {
  run_session(each(0..100), drives: each(3, 4), spares: 0)
}

test "whichever drives and spares are there, the array gives the latest audio or doesn't open" {
  set_time_limit(120s)
  run_session(each(0..200), drives: 3, spares: 1)
}

test "in any session, each choice of drives opens if it must, and then gives the latest audio" (
  seed: Int,
  is_wide: Bool,
  spares: u8,
) {
  run_session(seed, drives: 3 + Int(is_wide), spares: spares % 3)
}
