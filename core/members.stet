// The drives that make up an array, and the labels that they share.
//
// A drive that fails is dropped, and the others' labels say so before the call goes on. So it can't
// come back unnoticed with stale data. A second failure stops the array without changing the
// labels, and then it can be opened again if that drive comes back.

import ../drives { Drives, Fault }
import ./label { State }
import ./layout { label_block }
import ./problem { Problem }

pub type Members {
  pub readonly state: State,
  pub readonly bays: List<Size?>,  // The bay of each slot's drive, unless that's missing.
  stopped_by: Problem? = none,
}

pub fn Members.new(take state: State, take bays: List<Size?>) -> Members { Members { state, bays } }

pub fn Members.check_running(self) {
  if @stopped_by is some(problem) { fail problem }
}

// The slot whose chunk of this stripe has to be worked out from the others.
pub fn Members.missing_slot(self, stripe: Size) -> Size? {
  match @state.health {
    :whole => none
    :degraded(slot) => slot
    :rebuilding(slot, rebuilt) => if stripe < rebuilt { none } else { slot }
  }
}

// Returns false if the drive failed, which leaves its slot missing.
pub fn Members.read(edit self, slot: Size, block: Size, edit into: [u8]) -> Bool {
  bay = @bays[slot] else panic("a missing drive is never read")
  Drives.read(bay, block, edit into) catch fault {
    @drop_drive(slot, fault)
    @save()
    return false
  }

  true
}

// If the drive is missing or fails, the bytes live on in the stripe's parity.
pub fn Members.write(edit self, slot: Size, block: Size, bytes: [u8]) {
  if not @try_write(slot, block, bytes) { @save() }
}

pub fn Members.flush(edit self) {
  if not @try_flush() { @save() }
}

// Marks the regions `first..end` on the drives, so that they may be changed.
pub fn Members.mark(edit self, first: Size, end: Size) {
  if @state.marks.add_range(first, end) > 0 { @save() }
}

// The caller must have flushed all its writes to the marked regions.
pub fn Members.clear_marks(edit self) {
  if @state.marks.is_empty() { return }
  @state.marks.clear()
  @save()
}

// Gives the missing slot a spare, on which no stripe is good yet.
pub fn Members.attach_spare(edit self, bay: Size) {
  :degraded(slot) = @state.health else panic("a spare needs an empty slot")
  @bays[slot] = bay
  @state.health = :rebuilding(slot, 0)
  @save()
}

// Records that the spare has been given the stripes below `end`, unless it has failed meanwhile.
pub fn Members.checkpoint(edit self, end: Size) {
  @flush()  // The stripes have to be safe before a label says that they are.
  :rebuilding(slot, _) = @state.health else return
  @state.health = if end == @state.layout.stripes { :whole } else { :rebuilding(slot, end) }
  @save()
}

// Writes the state to every drive as a new generation, and flushes it. If a drive fails on the way,
// one more generation says so.
pub fn Members.save(edit self) {
  @state.generation += 1
  if not @try_write_labels() {
    @state.generation += 1
    if not @try_write_labels() { panic("a second failure stops the array") }
  }
}

// Makes this state outrank every other label, before anything is written that would contradict one.
// A save that was interrupted may have left a member one generation behind, so that's caught up
// first. It may also have left an absent drive one generation ahead, so two saves follow.
pub fn Members.take_over(edit self) {
  _ = @try_write_labels()  // If this drops a drive, the next save says so.
  @save()
  @save()
}

// Each `try_` method returns false if it dropped a drive, and the labels have yet to say so.

fn Members.try_write_labels(edit self) -> Bool {
  // This is encoded once, so a drive that's dropped on the way can't change this generation.
  var bytes = label.encode(0, @state), is_intact = true
  for slot in 0..@bays.size {
    if slot > 0 { label.set_slot(edit bytes, slot) }
    if not @try_write(slot, label_block, bytes) { is_intact = false }
  }

  @try_flush() and is_intact
}

fn Members.try_write(edit self, slot: Size, block: Size, bytes: [u8]) -> Bool {
  bay = @bays[slot] else return true
  Drives.write(bay, block, bytes) catch fault {
    @drop_drive(slot, fault)
    return false
  }

  true
}

fn Members.try_flush(edit self) -> Bool {
  var is_intact = true
  for slot in 0..@bays.size {
    bay = @bays[slot] else continue
    Drives.flush(bay) catch fault {
      @drop_drive(slot, fault)
      is_intact = false
    }
  }

  is_intact
}

fn Members.drop_drive(edit self, slot: Size, fault: Fault) {
  if fault is :no_power { @stop(:no_power) }
  @state.health = @state.health.without(slot) else { @stop(:too_many_failures) }
  @bays[slot] = none
}

// Fails with this problem, now and in every later call.
pub fn Members.stop(edit self, problem: Problem) -> never {
  @stopped_by = problem
  fail problem
}
