// Random sessions in which several users share a rack, take one another's drives and open their
// arrays again, with faults between calls and during them.

import parity { DiskArray, Options, Problem }
import random { Rng }
import ../drives { Drives }
import ../simulator { Event, Rack }
import ./helpers { audio, drive_blocks, play, small }

const bay_count = 9

// An array of three drives has at least this many.
const array_blocks = 24

type User {
  array: DiskArray,
  takes: List<Size>,                         // The take that was last written to each block.
  unflushed: Map<Size, List<Size>> = Map(),  // The others that a block may hold once it's reopened.
  // The bays that have been hit, or taken, since they joined its array.
  spoiled: Set<Size> = Set(),
  saw_outage: Bool = false,
  is_reopened: Bool = false,  // Whether an open of its array has been interrupted.
  had_spare: Bool = false,    // Whether it was rebuilding, when its status last said.
}

fn User.is_rebuilding(self) -> Bool {
  if @array.status() is :stopped { return @had_spare and @array.bays().size == 3 }
  @array.status() is :rebuilding(_, _)
}

// It may only be stopped by a power cut, the loss of two drives or another open of its own array.
fn User.expect_excused(self, problem: Problem) {
  missing = 3 - @array.bays().count(bay => not @spoiled.has(bay))
  match problem {
    :no_power => expect @saw_outage
    :too_many_failures | :no_array => expect missing + Int(@is_rebuilding()) >= 2
    :opened_elsewhere => expect @is_reopened
    :unknowable(block) => expect @array.unknowable_blocks().has(block)
    :has_journal => expect @array.journal() is not none
    :needs_rebuild(_) => expect @array.status() is :degraded
    else => expect problem is :not_degraded | :no_spare | :drive_in_use(_) | :unusable_drive(_)
  }
}

fn User.write(edit self, first: Size, count: Size, take_number: Size) {
  for block in first..first + count {
    @unflushed.get_or_insert(block, []).push(replace(edit @takes[block], take_number))
  }

  @array.write(first, audio(take_number, first, count))
}

// Opens its array again, and finds out which of its takes each block has kept.
fn User.reopen(edit self, edit rack: Rack) {
  @is_reopened = true
  var array = with Drives = edit rack { DiskArray.open(@array.id()) }
  expect array.id() == @array.id()
  with Drives = edit rack { expect @array.flush() fails :opened_elsewhere }

  // A copy is played, so that no fault strikes meanwhile. Opening it again loses nothing more.
  var twin = calmed(rack), takes = copy @takes
  with Drives = edit twin {
    var played = DiskArray.open(array.id()) catch problem { panic("it opened before: {problem}") }
    for block in 0..array_blocks {
      if array.unknowable_blocks().has(block) { continue }
      bytes = play(edit played, block, 1)
      versions = [takes[block]] + (@unflushed.get(block) else [])
      takes[block] = versions.first_where(version => audio(version, block, 1) == bytes)
        else panic("block {block} has audio that wasn't its own")
    }
  }

  self = User { array, takes }
}

// The rack with its power on, each drive answering and nothing scheduled.
fn calmed(take rack: Rack) -> Rack {
  rack.cancel_schedule()
  rack.restore_power()
  for bay in 0..bay_count { rack.revive_drive(bay) }
  rack
}

type Crowd {
  rack: Rack,
  rng: Rng,
  has_journals: Bool,
  has_loose_cables: Bool,
  users: List<User> = [],
  takes: Size = 0,
}

fn Crowd.spoil(edit self, bay: Size) {
  for edit user in @users { user.spoiled.add(bay) }
}

// Ends any fault, once the users have it on record.
fn Crowd.calm(edit self) {
  for edit user in @users { user.saw_outage = user.saw_outage or not @rack.has_power }
  for bay in 0..bay_count {
    if @rack.has_failed(bay) { @spoil(bay) }
  }

  @rack = calmed(@rack)
}

fn Crowd.strike(edit self) {
  bay = @rng.below(bay_count)
  match @rng.below(3) {
    0 => @rack.cut_power()
    1 => @rack.fail_drive(bay)
    else => {
      other_bay = @rng.below(bay_count)
      @rack.swap_drives(bay, other_bay)
      for moved in [bay, other_bay] { @spoil(moved) }
    }
  }
}

fn Crowd.create(edit self) {
  var bays = List.filled_by(bay_count, bay => Size(bay))
  @rng.shuffle(edit bays)
  bays.truncate(3)
  options = Options { ..small, overwrite: @rng.below(2) == 0 }
  array: DiskArray? = with Drives = edit @rack { DiskArray.create(bays, options) } catch problem {
    if problem is :drive_in_use(_) { return }
    none
  }

  for bay in bays { @spoil(bay) }
  if take array is some(made) {
    @users.push(User { array: made, takes: List.filled(array_blocks, 0) })
  }
}

fn Crowd.start_rebuild(edit self, number: Size) {
  bay = @rng.below(bay_count)
  overwrite = @rng.below(2) == 0
  with Drives = edit @rack { @users[number].array.start_rebuild(bay, overwrite) } catch problem {
    if problem is not :not_degraded | :drive_in_use(_) { @spoil(bay) }
    fail problem
  }

  @spoil(bay)
  _ = @users[number].spoiled.swap_remove(bay)
}

fn Crowd.change_journal(edit self, number: Size) {
  if @rng.below(8) == 0 {
    return with Drives = edit @rack { @users[number].array.detach_journal() }
  }

  bay = @rng.below(bay_count)
  overwrite = @rng.below(2) == 0
  with Drives = edit @rack { @users[number].array.attach_journal(bay, overwrite) } catch problem {
    if problem is not :has_journal | :drive_in_use(_) { @spoil(bay) }
    fail problem
  }

  @spoil(bay)
}

// Moves one of its drives, and then offers it the drive in every bay, whoever that belongs to.
fn Crowd.take_back(edit self, number: Size) {
  if @users[number].array.status() is :healthy {
    moved = [@users[number].array.bays()[@rng.below(3)], @rng.below(bay_count)]
    @rack.swap_drives(moved[0], moved[1])
    for bay in moved { @spoil(bay) }
  }

  edit user = @users[number]
  for bay in 0..bay_count {
    with Drives = edit @rack { user.array.take_back(bay) } catch :needs_rebuild(_)
        | :drive_in_use(_) {
      continue
    }

    _ = user.spoiled.swap_remove(bay)
    return
  }
}

fn Crowd.call(edit self, number: Size) {
  if @has_loose_cables and @rng.below(3) == 0 { return @take_back(number) }
  if @has_journals and @rng.below(4) == 0 { return @change_journal(number) }

  first = @rng.below(array_blocks)
  count = 1 + @rng.below(min(array_blocks - first, 6))
  kind = @rng.below(9)
  if kind == 0 { return @start_rebuild(number) }

  @takes += 1
  edit user = @users[number]
  match kind {
    1..=3 => with Drives = edit @rack { user.write(first, count, @takes) }
    4..=5 => {
      played = with Drives = edit @rack { play(edit user.array, first, count) }
      expect played == audio_of(user.takes, first, count)
    }
    6 => {
      with Drives = edit @rack { user.array.flush() }
      user.unflushed.clear()
      expect_on_drives(calmed(@rack), user)
    }
    7 => with Drives = edit @rack { _ = user.array.rebuild(count) }
    else => user.reopen(edit @rack)
  }
}

fn audio_of(takes: [Size], first: Size, count: Size) -> List<u8> {
  var bytes = List<u8>()
  for block in first..first + count { bytes.append(audio(takes[block], block, 1)) }
  bytes
}

// The user's own drives, by themselves and after a power cut, have all of its latest audio.
fn expect_on_drives(take rack: Rack, user: User) {
  for bay in 0..bay_count {
    if not user.array.bays().has(bay) { rack.fail_drive(bay) }
  }

  {
    var array = helpers.restart(edit rack)
    for block in 0..array_blocks {
      if user.array.unknowable_blocks().has(block) { continue }
      played = with Drives = edit rack { play(edit array, block, 1) }
      expect played == audio_of(user.takes, block, 1)
    }
  } catch problem {
    panic("a flushed array doesn't play: {problem}")
  }
}

fn Crowd.step(edit self) {
  if @rng.below(10) == 0 {
    event: Event = if @rng.below(2) == 0 {
      :power_cut
    } else {
      :drive_failure(@rng.below(bay_count))
    }

    @rack.schedule(event, after: @rng.below(30))
  }

  match @rng.below(20) {
    0 => @strike()
    kind if kind <= 2 or @users.is_empty() => @create()
    else => {
      // The latest few are the likeliest to be running.
      number = @users.size - 1 - @rng.below(min(@users.size, 4))
      @users[number].had_spare = @users[number].is_rebuilding()
      @call(number) catch problem {
        @calm()
        @users[number].expect_excused(problem)
      }
    }
  }

  @calm()
}

fn run_session(seed: Int, has_journals: Bool = false, has_loose_cables: Bool = false) {
  blocks = if has_journals { helpers.journal_blocks(3) } else { drive_blocks }
  rack = Rack.new(bay_count, blocks, seed)
  var crowd = Crowd { rack, rng: random.new(seed), has_journals, has_loose_cables }
  for _ in 0..100 { crowd.step() }
}

test "each user gets its own latest audio or an error, in some fixed sessions" {
  run_session(each(0..40))
}

test "each user gets its own latest audio or an error, in any session" (seed: Int) {
  run_session(seed)
}

test "each user gets its own latest audio or an error, in some fixed sessions with journals" {
  run_session(each(0..40), has_journals: true)
}

test "each user gets its own latest audio or an error, in any session with journals" (seed: Int) {
  run_session(seed, has_journals: true)
}

test "each user gets its own latest audio or an error, in some fixed sessions with loose cables" {
  run_session(each(0..40), has_journals: each(false, true), has_loose_cables: true)
}

test "each user gets its own latest audio or an error, in any session with loose cables" (
  seed: Int,
  has_journals: Bool,
) {
  run_session(seed, has_journals, has_loose_cables: true)
}
