// The drives that make up an array, and the requests that it makes of them. The module's other
// parts save the labels that they share, bring drives in and make the calls on the journal.
//
// A drive that fails is dropped, and the others' labels say so before the call goes on. So it can't
// come back unnoticed with stale data. A second failure stops the array without changing the
// labels, and then it can be opened again if that drive comes back.
//
// Each `try_` method returns false if it dropped a drive, and the labels have yet to say so.

part members/joining, members/journaling, members/labels

import ../drives { Drives, Fault, Stamp, block_size }
import ./journal { Journal, is_marked }
import ./label { State, journal_slot }
import ./layout { label_block }
import ./problem { Problem }
import ./records { Part, Record }
import ./sums { Terms }

pub type Members {
  pub readonly state: State,
  pub readonly bays: List<Size?>,  // The bay of each slot's drive, unless that's missing.
  pub readonly journal: Journal?,
  stamps: Map<Size, Stamp>,  // What each of those bays' stamps was when its drive joined.
  opening: Size,  // The array's count of openings when this value made it or took it over.
  pub readonly stopped_by: Problem? = none,
  labeled: ProofOnly<State?> = proof_only(none),  // What was last flushed to every member's label.
}
  claim @state.describes(@bays)
  claim @state.has_journal == (@journal is not none)
  claim @state.is_consistent()

  claim every method { @state.layout == old @state.layout }

  // A call stops the array just when it fails, and nothing starts it again.
  claim @stopped_by is none | some(:no_power | :too_many_failures | :opened_elsewhere)
  claim every method {
    if succeeds { @stopped_by == old @stopped_by } else { @is_stopped() }
  }

  claim every method except [forget_journal] {
    succeeds or fails :no_power | :too_many_failures | :opened_elsewhere
  }

  // A call doesn't go on until the labels name any drive that it dropped, and hold any new marks.
  claim every pub method {
    if succeeds and (old self).is_saved() { @is_saved() }
  }

  // Only a spare or a drive that's taken back fills a slot, and only a checkpoint makes a spare's
  // chunks count.
  claim every method except [attach_spare, checkpoint, take_back] {
    (old @state.health).leads_to(@state.health)
  }
  claim every method except [attach_spare, take_back] { @has_no_new_drive(old @bays) }

  // Once a missing drive may have missed a write, the labels don't vouch for it again.
  claim every method except [checkpoint, take_back] {
    (old @state.health) is :whole
      or @state.vouched_since is none
      or @state.vouched_since == old @state.vouched_since
  }

  // A journal that has been dropped stays so, until one is attached.
  claim every method except [attach_journal] { old @state.has_journal or not @state.has_journal }

  claim every method except [mark, clear_marks] { identical(@state.marks, old @state.marks) }

pub spec fn Members.is_stopped(self) -> Bool { @stopped_by is not none }

pub spec fn Members.has_no_new_drive(self, earlier: [Size?]) -> Bool {
  @bays.size == earlier.size and every slot, bay in @bays { bay is none or bay == earlier[slot] }
}

// Whether every member's label is known to hold this state.
pub spec fn Members.is_saved(self) -> Bool { @labeled is some(saved) and identical(saved, @state) }

// All that reads and writes can do to the members is to drop a drive, and have the labels say so.
pub spec fn Members.follows(self, earlier: Members) -> Bool {
  @state.layout == earlier.state.layout
    and identical(@state.marks, earlier.state.marks)
    and earlier.state.health.leads_to(@state.health)
    and @has_no_new_drive(earlier.bays)
    and @stopped_by == earlier.stopped_by
    and (@is_saved() or not earlier.is_saved())
}

// Whether the drives' labels mark this stripe's region, so that a recovery would revisit it.
pub spec fn Members.is_marked(self, stripe: Int) -> Bool {
  @is_saved() and @state.marks.has(stripe / @state.layout.region_stripes)
}

pub fn Members.new(
  take state: State,
  take bays: List<Size?>,
  take stamps: Map<Size, Stamp>,
  take journal: Journal? = none,
) -> Members {
  proved require state.describes(bays) and state.has_journal == (journal is not none)
  proved require state.is_consistent()

  Members { opening: Drives.openings(state.array_id), state, bays, journal, stamps }
}

// Each call on the array starts with this, since anything may have happened since the last one.
pub fn Members.check_running(edit self) {
  claim if succeeds { identical(self, old self) and not @is_stopped() }
  claim if succeeds {
    last Drives.openings(id) returned count and id == @state.array_id and count == @opening
  }

  if Drives.openings(@state.array_id) != @opening { @stop(:opened_elsewhere) }
  if @stopped_by is some(problem) { fail problem }
}

// The slot whose chunk of this stripe has to be worked out from the others.
pub fn Members.missing_slot(self, stripe: Size) -> Size? {
  match @state.health {
    :whole => none
    :degraded(slot) => slot
    :rebuilding(slot, rebuilt) => if stripe < rebuilt { none } else { slot }
  }
}

// Returns false if the drive failed, which leaves its slot missing.
pub fn Members.read(edit self, slot: Size, block: Size, edit into: [u8]) -> Bool {
  claim if succeeds {
    @state.health == if result { old @state.health } else { :degraded(slot) }
  }

  claim if succeeds and result {
    any Drives.read(from, at, bytes) returned _ {
      @bays.get(slot) == some(some(from)) and at == block and bytes == into
    }
  }

  bay = @bays[slot] else panic("a missing drive is never read")
  Drives.read(bay, block, edit into, @stamps[bay]) catch fault {
    @drop_drive(slot, fault)
    @save()
    return false
  }

  true
}

// If the drive is missing or fails, the bytes live on in the stripe's parity.
pub fn Members.write(edit self, slot: Size, block: Size, bytes: [u8]) {
  claim if succeeds and @bays.get(slot) is some(some(bay)) {
    Drives.write(bay, block, bytes) returned _
  }

  if not @try_write(slot, block, bytes) { @save() }
}

// This empties the journal too, since the members then have all that it holds.
pub fn Members.flush(edit self) {
  claim before Journal.clear(_) { Members.try_flush returned _ }
  claim if succeeds {
    every bay in @bays {
      if bay is some(number) { Drives.flush(number) returned _ }
    }
  }

  if not @try_flush() { @save() }
  @empty_journal()
}

fn Members.try_write(edit self, slot: Size, block: Size, bytes: [u8]) -> Bool {
  claim before Drives.write(to, at, written) {
    (old @bays).get(slot) == some(some(to)) and at == block and written == bytes
  }

  claim if succeeds and @bays.get(slot) is some(some(to)) {
    result and Drives.write(to, block, bytes) returned _
  }

  bay = @bays[slot] else return true
  Drives.write(bay, block, bytes, @stamps[bay]) catch fault {
    @drop_drive(slot, fault)
    return false
  }

  true
}

fn Members.try_flush(edit self) -> Bool {
  claim if succeeds { result == (@bays == old @bays) }
  claim if succeeds and result { identical(self, old self) }
  claim if succeeds {
    every bay in @bays {
      if bay is some(number) { Drives.flush(number) returned _ }
    }
  }

  var is_intact = true
  for slot in 0..@bays.size {
    bay = @bays[slot] else continue
    Drives.flush(bay, @stamps[bay]) catch fault {
      @drop_drive(slot, fault)
      is_intact = false
    }
  }

  is_intact
}

fn Members.drop_drive(edit self, slot: Size, fault: Fault) {
  if fault is :no_power { @stop(:no_power) }
  @state.vouched_since = @state.vouched_since_after_drop()
  @state.health = @state.health.without(slot) else { @stop(:too_many_failures) }
  @bays[slot] = none
  @check_survivors()
}

// Stops the array unless all the drives that are left still answer. One may have failed unnoticed,
// and then no label may name the missing drive, which the array will need if it comes back.
fn Members.check_survivors(edit self) {
  claim if succeeds { identical(self, old self) }

  for slot in 0..@bays.size {
    bay = @bays[slot] else continue
    Drives.flush(bay, @stamps[bay]) catch fault { @stop_without_drive(fault) }
  }
}

// A drive that the array can't do without has met this fault.
fn Members.stop_without_drive(edit self, fault: Fault) -> never {
  @stop(if fault is :no_power { :no_power } else { :too_many_failures })
}

// Fails with this problem, now and in every later call.
pub fn Members.stop(edit self, problem: Problem) -> never {
  proved require problem is :no_power | :too_many_failures | :opened_elsewhere

  @stopped_by = problem
  fail problem
}
