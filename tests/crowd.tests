// Random sessions in which several users share a rack, take one another's drives and meet faults.

import parity { DiskArray, Options, Problem }
import random { Rng }
import ../drives { Drives }
import ../simulator { Rack }
import ./helpers { audio, drive_blocks, play, small }

const bay_count = 9

// An array of three drives has this many.
const array_blocks = 24

type User {
  array: DiskArray,
  takes: List<Size>,  // The take that was last written to each block.
  // The bays that have been hit, or taken, since they joined its array.
  spoiled: Set<Size> = Set(),
  saw_outage: Bool = false,  // Whether the power has been cut since it got its array.
}

// It may only be stopped by a power cut, or by the loss of two drives.
fn User.expect_excused(self, problem: Problem) {
  missing = 3 - @array.bays().count(bay => not @spoiled.has(bay))
  match problem {
    :no_power => expect @saw_outage
    :too_many_failures => expect missing + Int(@array.status() is :rebuilding(_, _)) >= 2
    else => expect problem is :not_degraded | :no_spare | :drive_in_use(_) | :unusable_drive(_)
  }
}

type Crowd { rack: Rack, rng: Rng, users: List<User> = [], takes: Size = 0 }

fn Crowd.spoil(edit self, bay: Size) {
  for edit user in @users { user.spoiled.add(bay) }
}

fn Crowd.strike(edit self) {
  bay = @rng.below(bay_count)
  match @rng.below(4) {
    0 => {
      @rack.cut_power()
      @rack.restore_power()
      for edit user in @users { user.saw_outage = true }
      return
    }
    1 => {
      other_bay = @rng.below(bay_count)
      @rack.swap_drives(bay, other_bay)
      @spoil(other_bay)
    }
    else => {
      @rack.fail_drive(bay)
      @rack.revive_drive(bay)
    }
  }

  @spoil(bay)
}

fn Crowd.create(edit self) {
  var bays = List.filled_by(bay_count, bay => Size(bay))
  @rng.shuffle(edit bays)
  bays.truncate(3)
  options = Options { ..small, overwrite: @rng.below(2) == 0 }
  array = with Drives = edit @rack { DiskArray.create(bays, options) } catch :drive_in_use(_) {
    return
  }

  for bay in bays { @spoil(bay) }
  @users.push(User { array, takes: List.filled(array_blocks, 0) })
}

fn Crowd.call(edit self, number: Size) {
  first = @rng.below(array_blocks)
  count = 1 + @rng.below(min(array_blocks - first, 6))
  match @rng.below(8) {
    0..=2 => {
      @takes += 1
      with Drives = edit @rack {
        @users[number].array.write(first, audio(@takes, first, count))
      }

      for block in first..first + count { @users[number].takes[block] = @takes }
    }
    3..=4 => {
      edit user = @users[number]
      played = with Drives = edit @rack { play(edit user.array, first, count) }
      expect played == audio_of(user.takes, first, count)
    }
    5 => {
      with Drives = edit @rack { @users[number].array.flush() }
      expect_on_drives(@rack, @users[number])
    }
    6 => {
      bay = @rng.below(bay_count)
      overwrite = @rng.below(2) == 0
      with Drives = edit @rack { @users[number].array.start_rebuild(bay, overwrite) }
      @spoil(bay)
      _ = @users[number].spoiled.swap_remove(bay)
    }
    else => with Drives = edit @rack { _ = @users[number].array.rebuild(count) }
  }
}

fn audio_of(takes: [Size], first: Size, count: Size) -> List<u8> {
  var bytes = List<u8>()
  for block in first..first + count { bytes.append(audio(takes[block], block, 1)) }
  bytes
}

// The user's own drives, by themselves and after a power cut, have all of its latest audio.
fn expect_on_drives(take rack: Rack, user: User) {
  for bay in 0..bay_count {
    if not user.array.bays().has(bay) { rack.fail_drive(bay) }
  }

  played = {
    var array = helpers.restart(edit rack)
    with Drives = edit rack { play(edit array, 0, array_blocks) }
  } catch problem {
    panic("a flushed array doesn't play: {problem}")
  }

  expect played == audio_of(user.takes, 0, array_blocks)
}

fn run_session(seed: Int) {
  var crowd = Crowd { rack: Rack.new(bay_count, drive_blocks, seed), rng: random.new(seed) }
  for _ in 0..100 {
    match crowd.rng.below(20) {
      0 => crowd.strike()
      kind if kind <= 2 or crowd.users.is_empty() => crowd.create()
      else => {
        // The latest few are the likeliest to be running.
        number = crowd.users.size - 1 - crowd.rng.below(min(crowd.users.size, 4))
        crowd.call(number) catch problem { crowd.users[number].expect_excused(problem) }
      }
    }
  }
}

test "each user gets its own latest audio or an error, in some fixed sessions" {
  run_session(each(0..40))
}

test "and in any session" (seed: Int) { run_session(seed) }
