// Long random sessions, with faults during any request, against a plain list of what each block
// may hold.

import parity { DiskArray, Problem, Status }
import random { Rng }
import ../drives { Drives }
import ../simulator { Rack }
import ./helpers { audio, play }
import ./shapes { Shape }

// A version is a take's number, or none if the block is unknowable. `versions` has the one that was
// last flushed, and then each one since.
data Block { versions: List<Size?> = [0] }

fn Block.latest(self) -> Size? { @versions[@versions.size - 1] }

// What's known of the array from one step to the next.
type Model {
  shape: Shape,
  blocks: Map<Size, Block>,   // Those in the shape's spans, and any others that have been lost.
  marked: Set<Size> = Set(),  // The regions that have been written since the last flush.
  takes: Size = 0,
  members: List<Size>,  // The bays that the array used after the last step.
  status: Status = :healthy,
  failed_bays: Set<Size> = Set(),  // The drives that have failed since the array was last healthy.
  journal: JournalDrive? = none,
  intact: Size? = none,      // A dropped drive that has surely missed nothing.
  stale: Set<Size> = Set(),  // The drives that surely have.

  // Whether a drive in use has failed and come back since the flush.
  has_hidden_loss: Bool = false,
}

// What one step did, which says how the array may have changed.
data Step {
  spare: Size? = none,      // The bay that it offered as a spare.
  returning: Size? = none,  // The bay that it asked to have taken back.
  stripes_asked: Size = 0,  // How many stripes it asked to have rebuilt.
  has_offered_journal: Bool = false,
  has_restarted: Bool = false,
  is_quiet: Bool = false,  // Whether no write was unflushed, either before its call or after.
}

// The drive that a session may use as a journal, and for nothing else.
data JournalDrive {
  bay: Size,
  is_attached: Bool = false,  // As it was after the last step.
  may_leave: Bool = false,    // Whether it may have failed or been detached, since it joined.
}

fn Model.write(edit self, edit array: DiskArray, first: Size, count: Size) {
  @takes += 1
  @intact = none
  for number in first..first + count {
    @blocks[number].versions.push(@takes)
    @marked.add(@shape.region_of(number))
  }

  array.write(first, audio(@takes, first, count))
  for bay in 0..=@shape.drives {
    if not array.bays().has(bay) { @stale.add(bay) }
  }
}

fn Model.flush(edit self, edit array: DiskArray) {
  array.flush()
  @marked.clear()
  @has_hidden_loss = false
  for _, edit block in @blocks { block = Block { versions: [block.latest()] } }
}

fn Model.read(self, edit array: DiskArray, first: Size, count: Size) {
  var expected = List<u8>()
  for number in first..first + count {
    take_number = @blocks[number].latest() else {
      expect play(edit array, first, count) fails :unknowable(lost) and lost == number
      return
    }

    expected.append(audio(take_number, number, 1))
  }

  bytes = play(edit array, first, count)  // A fault may end this, so it's outside the expect.
  expect bytes == expected
}

// Checks what a recovered array holds, which from then on is what it has to hold.
fn Model.settle(edit self, edit array: DiskArray) {
  lost = array.unknowable_blocks()
  for number in lost { _ = @blocks.get_or_insert(number, Block {}) }

  var newly_lost = List<Size>()
  for number, edit block in @blocks {
    if lost.has(number) {
      if not block.versions.has(none) {
        expect @marked.has(@shape.region_of(number)) and array.status() is not :healthy
        expect array.journal() is none
        newly_lost.push(number)
      }

      block = Block { versions: [none] }
    } else {
      bytes = play(edit array, number, 1)
      kept = block.versions.filter(version => version is some(n) and audio(n, number, 1) == bytes)
      expect kept.size == 1
      block = Block { versions: kept }
    }
  }

  for _, in_stripe in newly_lost.group_by(number => number / array.stripe_blocks()) {
    expect in_stripe.size <= @shape.chunk_blocks
  }

  @marked.clear()
  @has_hidden_loss = false
}

fn Model.act(edit self, edit array: DiskArray, edit step: Step, edit rng: Rng) {
  if @journal is not none and rng.below(5) == 0 {
    return @change_journal(edit array, edit step, edit rng)
  }

  (first, count) = @shape.any_blocks(edit rng)
  match rng.below(10) {
    0..=2 => @write(edit array, first, count)
    3..=4 => @read(edit array, first, count)
    5 => @flush(edit array)
    6 => if array.status() is :degraded {
      @flush(edit array)
      bay = rng.below(@shape.drives + 1)
      step.spare = bay
      array.start_rebuild(bay) catch :unusable_drive(_) | :drive_in_use(_) {}
    }
    else => {
      step.stripes_asked = @shape.any_rebuild_step(edit rng)
      @rebuild(edit array, step.stripes_asked)
    }
  }
}

// If the array hasn't yet dropped the drive, its next flush finds out what that has lost.
fn Model.plug_in(edit self, edit rack: Rack, bay: Size) {
  if rack.has_failed(bay) and @members.has(bay) and not @marked.is_empty() {
    @has_hidden_loss = true
  }

  rack.revive_drive(bay)
}

// Mostly leaves the audio alone, so that a dropped drive often misses nothing.
fn Model.act_with_loose_cables(edit self, edit array: DiskArray, edit step: Step, edit rng: Rng) {
  if rng.below(3) == 0 { return @act(edit array, edit step, edit rng) }

  @flush(edit array)
  bay = rng.below(@shape.drives + 1)
  step.returning = bay
  array.take_back(bay) catch problem {
    match problem {
      :needs_rebuild(_) => expect bay != @intact
      :not_degraded | :drive_in_use(_) | :unusable_drive(_) => {}
      else => fail problem
    }

    return
  }

  expect array.bays().has(bay)
}

// Notes what's known of the drives that left in a step.
fn Model.note_dropped(edit self, array: DiskArray, step: Step) {
  may_have_finished = @status is :rebuilding(done, all) and done + step.stripes_asked >= all
  if may_have_finished or step.spare == @intact or array.bays().any(bay => bay == @intact) {
    @intact = none
  }

  for bay in @members {
    if array.bays().has(bay) { continue }
    if @status is not :rebuilding(_, _) and step.is_quiet { @intact = bay }
    if @status is :rebuilding(_, _) and not may_have_finished { @stale.add(bay) }
  }
}

// Attaches the journal, or now and then detaches it.
fn Model.change_journal(edit self, edit array: DiskArray, edit step: Step, edit rng: Rng) {
  is_attaching = array.journal() is none
  if not is_attaching and rng.below(10) > 0 { return }

  @flush(edit array)
  edit journal = @journal else panic("this session has a journal")
  if is_attaching {
    step.has_offered_journal = true
    array.attach_journal(journal.bay) catch :unusable_drive(_) { expect journal.may_leave }
  } else {
    journal.may_leave = true
    array.detach_journal()
  }
}

// The most that a recovery may read from the journal: its label and index, and each unflushed block
// with its parity, once to check them and once to replay them.
fn Model.journal_reads(self) -> Size {
  if @journal is none { return 0 }
  2 + 4 * @blocks.values().sum(block => block.versions.size - 1)
}

// The journal only joins if it's attached, and only leaves if it fails or is detached.
fn JournalDrive.check(edit self, rack: Rack, array: DiskArray, step: Step) {
  is_attached = array.journal() == @bay
  expect is_attached == @is_attached
    or if is_attached { step.has_offered_journal } else { @may_leave }
  self = JournalDrive { bay: @bay, is_attached, may_leave: rack.has_failed(@bay) }
}

fn Model.rebuild(self, edit array: DiskArray, stripes: Size) {
  is_healthy = array.rebuild(stripes) catch :no_spare {
    expect array.status() is :degraded
    return
  }

  expect @progress(array.status()) == min(@progress(@status) + stripes, @shape.stripes)
  expect is_healthy == (array.status() is :healthy)
}

// How many stripes have all their drives.
fn Model.progress(self, status: Status) -> Size {
  match status {
    :healthy => @shape.stripes
    :degraded => 0
    :rebuilding(done, _) => done
    :stopped => panic("a session restarts an array that has stopped")
  }
}

// Checks which drives the array uses after a step, and any restarts that it led to.
fn Model.check_members(edit self, array: DiskArray, step: Step) {
  status = array.status()
  expect array.bays().size == @shape.drives - Int(status is :degraded)

  // A drive only leaves if it failed. It only comes back as a spare with no stripes done, or by
  // being taken back when it has missed nothing.
  is_back = @status is not :healthy
    and step.returning is some(bay)
    and not @members.has(bay)
    and array.bays().has(bay)
    and not @stale.has(bay)

  // An open only takes one back if it's left without another.
  is_last_resort = step.has_restarted
    and @status is not :healthy
    and status is :degraded
    and @members.any(bay => not array.bays().has(bay))

  for bay in @members { expect array.bays().has(bay) or @failed_bays.has(bay) }
  for bay in array.bays() {
    expect @members.has(bay)
      or (bay == step.spare and status is :rebuilding(0, _))
      or (bay == step.returning and is_back and status is not :rebuilding(_, _))
      or (is_last_resort and not @stale.has(bay))
  }

  // A rebuild never goes back, and never counts stripes that it wasn't asked to do.
  if status is not :degraded and not is_back {
    expect @progress(@status) <= @progress(status) <= @progress(@status) + step.stripes_asked
  }

  @stale.retain(bay => not array.bays().has(bay))
  (@members, @status) = (array.bays(), status)
}

// Sometimes plans a power cut, and sometimes a drive's failure, for the next few requests.
fn Model.plan_faults(edit self, edit rack: Rack, edit rng: Rng, bays: Size, odds: Size) {
  if rng.below(odds) == 0 { rack.schedule(:power_cut, after: rng.below(12 * bays)) }
  if rng.below(2 * odds) == 0 {
    bay = rng.below(bays)
    rack.schedule(:drive_failure(bay), after: rng.below(12 * bays))
    @failed_bays.add(bay)
  }

  if edit @journal is some(journal) and rng.below(4 * odds) == 0 {
    rack.schedule(:drive_failure(journal.bay), after: rng.below(12 * bays))
    journal.may_leave = true
  }
}

// Starts the array again, through whatever further faults come while it's being opened.
fn Model.restart(edit self, edit rack: Rack, edit rng: Rng, bays: Size) -> DiskArray {
  loop {
    if rng.below(4) > 0 { rack.cut_power() }  // Otherwise the drives may keep their caches.
    rack.restore_power()
    for bay in 0..bays {
      if rng.below(2) == 0 { rack.revive_drive(bay) }
    }

    if @journal is some(journal) and rng.below(4) > 0 { rack.revive_drive(journal.bay) }
    @plan_faults(edit rack, edit rng, bays, odds: 2)
    before = rack.traffic.blocks_read
    var array = with Drives = edit rack { DiskArray.open() } catch problem {
      if problem is :no_array and @members.all(bay => rack.has_failed(bay)) { continue }
      @expect_excused(problem)
      continue
    }

    // Beyond the labels, tables and journal, only the data in the marked regions may be read.
    expect rack.traffic.blocks_read - before - @journal_reads()
      <= bays * @shape.metadata_blocks() + @marked.keys().sum(region => @shape.blocks_in(region))

    rack.cancel_schedule()
    with Drives = edit rack { @settle(edit array) } catch problem {
      @expect_excused(problem)
      continue
    }

    return array
  }
}

fn Model.expect_excused(self, problem: Problem) {
  expect problem == :no_power or (problem == :too_many_failures and @failed_bays.size >= 2)
}

fn run_session(seed: Int, shape: Shape, has_journal: Bool = false, has_loose_cables: Bool = false) {
  var rng = random.new(seed)
  var (rack, array) = shape.new_array(seed)
  bays = 1 + rack.add_drive(shape.drive_blocks())
  blocks = Map.of(shape.used_blocks(), number => (number, Block {}))
  var model = Model { shape, blocks, members: array.bays() }
  if has_journal {
    size = (2 * shape.stripe_blocks() + 8) * (1 + rng.below(3))
    model.journal = JournalDrive { bay: rack.add_drive(size) }
  }

  for _ in 0..150 {
    model.plan_faults(edit rack, edit rng, bays, odds: 8)
    if has_loose_cables { model.plug_in(edit rack, rng.below(bays)) }
    was_flushed = model.marked.is_empty()
    var step = Step {}, is_running = true
    with Drives = edit rack {
      if has_loose_cables {
        model.act_with_loose_cables(edit array, edit step, edit rng)
      } else {
        model.act(edit array, edit step, edit rng)
      }
    } catch problem {
      model.expect_excused(problem)
      is_running = false
    }

    rack.cancel_schedule()
    step.is_quiet = was_flushed and model.marked.is_empty()
    step.has_restarted = not is_running or rng.below(50) == 0
    if step.has_restarted { array = model.restart(edit rack, edit rng, bays) }
    model.note_dropped(array, step)
    model.check_members(array, step)
    if edit model.journal is some(journal) { journal.check(rack, array, step) }
    if model.has_hidden_loss { continue }
    if array.status() is :healthy and array.bays().all(bay => not rack.has_failed(bay)) {
      expect shape.parity_matches(rack, array.bays())
      model.failed_bays.retain(bay => rack.has_failed(bay))
    }
  }
}

test "the array agrees with the model in some fixed sessions" {
  run_session(each(0..20), shapes.small(drives: each(3, 4, 6)))
}

test "the array agrees with the model in any session" (seed: Int, extra_drives: u8) {
  run_session(seed, shapes.small(drives: 3 + extra_drives % 4))
}

test "the array agrees with the model in any small shape" (seed: Int) {
  run_session(seed, shapes.any_small(seed))
}

test "the array agrees with the model when its last region is short" {
  run_session(each(0..10), shapes.short_last_region)
}

test "the array agrees with the model through rebuilds that pass checkpoints" {
  run_session(each(0..10), shapes.long)
}

test "the array agrees with the model across two pages of lost blocks" {
  run_session(each(0..6), shapes.two_pages)
}

test "the array agrees with the model when its regions have been enlarged" {
  set_time_limit(120s)
  run_session(each(0..6), shapes.enlarged_regions)
}

test "with a journal, the array agrees with the model and loses nothing in some fixed sessions" {
  run_session(each(0..40), shapes.small(drives: each(3, 4, 6)), has_journal: true)
}

test "with a journal, the array agrees with the model and loses nothing in any small shape" (
  seed: Int,
) {
  run_session(seed, shapes.any_small(seed), has_journal: true)
}

test "with a journal, the array agrees with the model through rebuilds that pass checkpoints" {
  run_session(each(0..10), shapes.long, has_journal: true)
}

test "the array takes back the drives that missed nothing, and no others, in some fixed sessions" {
  shape = shapes.small(drives: each(3, 4))
  run_session(each(0..40), shape, has_journal: each(false, true), has_loose_cables: true)
}

test "the array agrees with the model when a drive loses its cache and is back unnoticed" {
  run_session(204, shapes.small(drives: 3), has_loose_cables: true)
}

test "the array agrees with the model when a spare fails in the step that takes its drive back" {
  run_session(3627, shapes.small(drives: 4), has_loose_cables: true)
}

test "the array agrees with the model when all its drives are out at once" {
  run_session(5069, shapes.small(drives: 3), has_loose_cables: true)
}

test "the array takes back the drives that missed nothing, and no others, in any small shape" (
  seed: Int,
  has_journal: Bool,
) {
  run_session(seed, shapes.any_small(seed), has_journal, has_loose_cables: true)
}
