// The drives that make up an array, and the labels that they share.
//
// A drive that fails is dropped, and the others' labels say so before the call goes on. So it can't
// come back unnoticed with stale data. A second failure stops the array without changing the
// labels, and then it can be opened again if that drive comes back.
//
// The journal's drive shares the labels and is dropped in the same way, but it has no slot, and the
// array can always do without it.

import ../drives { Drives, Fault, Stamp, block_size }
import ./journal { Journal, is_marked }
import ./label { State, journal_slot }
import ./layout { label_block }
import ./problem { Problem }
import ./records { Part, Record }
import ./sums { Terms }

pub type Members {
  pub readonly state: State,
  pub readonly bays: List<Size?>,  // The bay of each slot's drive, unless that's missing.
  pub readonly journal: Journal?,
  stamps: Map<Size, Stamp>,  // What each of those bays' stamps was when its drive joined.
  opening: Size,  // The array's count of openings when this value made it or took it over.
  pub readonly stopped_by: Problem? = none,
  labeled: ProofOnly<State?> = proof_only(none),  // What was last flushed to every member's label.
}
  claim @state.describes(@bays)
  claim @state.has_journal == (@journal is not none)
  claim @state.is_consistent()

  claim every method { @state.layout == old @state.layout }

  // A call stops the array just when it fails, and nothing starts it again.
  claim @stopped_by is none | some(:no_power | :too_many_failures | :opened_elsewhere)
  claim every method {
    if succeeds { @stopped_by == old @stopped_by } else { @is_stopped() }
  }

  claim every method except [forget_journal] {
    succeeds or fails :no_power | :too_many_failures | :opened_elsewhere
  }

  // A call doesn't go on until the labels name any drive that it dropped, and hold any new marks.
  claim every pub method {
    if succeeds and (old self).is_saved() { @is_saved() }
  }

  // Only a spare or a drive that's taken back fills a slot, and only a checkpoint makes a spare's
  // chunks count.
  claim every method except [attach_spare, checkpoint, take_back] {
    (old @state.health).leads_to(@state.health)
  }
  claim every method except [attach_spare, take_back] { @has_no_new_drive(old @bays) }

  // Once a missing drive may have missed a write, the labels don't vouch for it again.
  claim every method except [checkpoint, take_back] {
    (old @state.health) is :whole
      or @state.vouched_since is none
      or @state.vouched_since == old @state.vouched_since
  }

  // A journal that has been dropped stays so, until one is attached.
  claim every method except [attach_journal] { old @state.has_journal or not @state.has_journal }

  claim every method except [mark, clear_marks] { identical(@state.marks, old @state.marks) }

pub spec fn Members.is_stopped(self) -> Bool { @stopped_by is not none }

pub spec fn Members.has_no_new_drive(self, earlier: [Size?]) -> Bool {
  @bays.size == earlier.size and every slot, bay in @bays { bay is none or bay == earlier[slot] }
}

// Whether every member's label is known to hold this state.
pub spec fn Members.is_saved(self) -> Bool { @labeled is some(saved) and identical(saved, @state) }

// All that reads and writes can do to the members is to drop a drive, and have the labels say so.
pub spec fn Members.follows(self, earlier: Members) -> Bool {
  @state.layout == earlier.state.layout
    and identical(@state.marks, earlier.state.marks)
    and earlier.state.health.leads_to(@state.health)
    and @has_no_new_drive(earlier.bays)
    and @stopped_by == earlier.stopped_by
    and (@is_saved() or not earlier.is_saved())
}

// Whether the drives' labels mark this stripe's region, so that a recovery would revisit it.
pub spec fn Members.is_marked(self, stripe: Int) -> Bool {
  @is_saved() and @state.marks.has(stripe / @state.layout.region_stripes)
}

pub fn Members.new(
  take state: State,
  take bays: List<Size?>,
  take stamps: Map<Size, Stamp>,
  take journal: Journal? = none,
) -> Members {
  proved require state.describes(bays) and state.has_journal == (journal is not none)
  proved require state.is_consistent()

  Members { opening: Drives.openings(state.array_id), state, bays, journal, stamps }
}

// Each call on the array starts with this, since anything may have happened since the last one.
pub fn Members.check_running(edit self) {
  claim if succeeds { identical(self, old self) and not @is_stopped() }
  claim if succeeds {
    last Drives.openings(id) returned count and id == @state.array_id and count == @opening
  }

  if Drives.openings(@state.array_id) != @opening { @stop(:opened_elsewhere) }
  if @stopped_by is some(problem) { fail problem }
}

// The slot whose chunk of this stripe has to be worked out from the others.
pub fn Members.missing_slot(self, stripe: Size) -> Size? {
  match @state.health {
    :whole => none
    :degraded(slot) => slot
    :rebuilding(slot, rebuilt) => if stripe < rebuilt { none } else { slot }
  }
}

// Returns false if the drive failed, which leaves its slot missing.
pub fn Members.read(edit self, slot: Size, block: Size, edit into: [u8]) -> Bool {
  claim if succeeds {
    @state.health == if result { old @state.health } else { :degraded(slot) }
  }

  claim if succeeds and result {
    any Drives.read(from, at, bytes) returned _ {
      @bays.get(slot) == some(some(from)) and at == block and bytes == into
    }
  }

  bay = @bays[slot] else panic("a missing drive is never read")
  Drives.read(bay, block, edit into, @stamps[bay]) catch fault {
    @drop_drive(slot, fault)
    @save()
    return false
  }

  true
}

// If the drive is missing or fails, the bytes live on in the stripe's parity.
pub fn Members.write(edit self, slot: Size, block: Size, bytes: [u8]) {
  claim if succeeds and @bays.get(slot) is some(some(bay)) {
    Drives.write(bay, block, bytes) returned _
  }

  if not @try_write(slot, block, bytes) { @save() }
}

// This empties the journal too, since the members then have all that it holds.
pub fn Members.flush(edit self) {
  claim before Journal.clear(_) { Members.try_flush returned _ }
  claim if succeeds {
    every bay in @bays {
      if bay is some(number) { Drives.flush(number) returned _ }
    }
  }

  if not @try_flush() { @save() }
  @empty_journal()
}

// Marks the regions `first..end` on the drives, so that they may be changed.
pub fn Members.mark(edit self, first: Size, end: Size) {
  claim every region: Int {
    @state.marks.has(region) == (first <= region < end or (old @state.marks).has(region))
  }

  var is_changed = false
  for region in first..end {
    invariant is_changed or not (old self).is_saved() or @is_saved()
    invariant every other: Int {
      @state.marks.has(other) == (first <= other < region or (old @state.marks).has(other))
    }

    if @state.marks.has(region) { continue }
    @state.vouched_since = none  // A drive that's missing is about to miss a write.
    @state.marks.add(region)
    is_changed = true
  }

  if is_changed { @save() }
}

// The caller must have flushed all its writes to the marked regions.
pub fn Members.clear_marks(edit self) {
  if @state.marks.is_empty() { return }
  @state.marks.clear()
  @save()
}

// Gives the missing slot a spare, on which no stripe is good yet.
pub fn Members.attach_spare(edit self, bay: Size, stamp: Stamp) {
  :degraded(slot) = @state.health else panic("a spare needs an empty slot")
  @bays[slot] = bay
  @stamps[bay] = stamp
  @state.health = :rebuilding(slot, 0)
  @save()
}

// Gives the missing slot its own drive again, unless that fails on the way.
pub fn Members.take_back(edit self, bay: Size, stamp: Stamp) {
  proved require @state.vouched_since is not none

  // No other slot gets a drive, and this one is never left as a spare.
  claim every slot, now in @bays {
    now is none or now == (old @bays)[slot] or (now == bay and old @state.health == :degraded(slot))
  }

  claim @state.health is not :rebuilding(_, _)

  // It copies nothing, and the drive's own label is safe before any says that it's back.
  claim never uses Drives.read
  claim before Members.save(members) {
    members.state.health == old @state.health
      or (Drives.write(bay, label_block) returned _ and Drives.flush(bay) returned _)
  }

  :degraded(slot) = @state.health else panic("a drive needs an empty slot to go back to")

  @stamps[bay] = stamp
  @catch_up(slot, bay, flushed: [bay]) catch fault {
    if fault is :no_power { @stop(:no_power) }

    // It may have kept that label, so it has to be named as missing for one more generation.
    return @save()
  }

  @bays[slot] = bay
  @state.health = :whole
  @state.vouched_since = none
  @save()

  // It may have failed while the drives after it were being flushed.
  if @bays[slot] is none { return }
  Drives.flush(bay, stamp) catch fault {
    @drop_drive(slot, fault)
    @save()
  }
}

pub fn Members.attach_journal(edit self, take journal: Journal) {
  @journal = journal
  @state.has_journal = true
  @save()
}

// The drive is blanked first, so that a power cut can't leave it given up but still in use.
pub fn Members.detach_journal(edit self) {
  journal = @journal else return
  journal.save_label(List.filled(block_size, u8(0))) catch fault { @drop_journal(fault) }
  @forget_journal()
  @save()
}

// Drops the journal unless it still answers.
pub fn Members.check_journal(edit self) {
  journal = @journal else return
  journal.check() catch fault { @lose_journal(fault) }
}

// The members must have been flushed. A journal that's empty already only has to answer.
fn Members.empty_journal(edit self) {
  claim if succeeds and (old self).is_saved() { @is_saved() }

  edit journal = @journal else return
  if journal.entries.is_empty() { return @check_journal() }
  journal.clear() catch fault { @lose_journal(fault) }
}

// Makes a band safe in the journal, unless there's none or it fails. The members must have been
// given all of each earlier band, since a full journal is emptied to make room.
pub fn Members.log(edit self, record: Record, chunks: Terms, parity: [u8]) {
  claim if succeeds and @state.has_journal { Journal.append(_, record, _, parity) returned _ }
  claim never uses Journal.clear except [Members.flush]

  if @journal?.has_room(record) == false { @flush() }
  missing = @missing_slot(record.stripe)
  edit journal = @journal else return
  journal.append(record, chunks, parity, @state.layout, missing) catch fault {
    @lose_journal(fault)
  }
}

// Returns the parts of the journal's records, or none if there's no journal or it had to be
// dropped.
pub fn Members.load_journal(edit self) -> List<Part>? {
  claim if succeeds and result is some(parts) {
    every part in parts { is_marked(part.record, @state) }
  }

  edit journal = @journal else return none
  journal.load(@state) catch fault {
    @lose_journal(fault)
    return none
  }
}

// Returns false if there's no journal, or it failed.
pub fn Members.read_journal(edit self, part: Part, edit into: [u8]) -> Bool {
  journal = @journal else return false
  journal.read(part, edit into) catch fault {
    @lose_journal(fault)
    return false
  }

  true
}

// Records that the spare has been given the stripes below `end`, unless it has failed meanwhile.
pub fn Members.checkpoint(edit self, end: Size) {
  // The stripes have to be safe before a label says that they are.
  claim before Members.save(members) {
    members.state.health is :degraded(_)
      or members.state.health == old @state.health
      or Members.flush returned _
  }

  claim before Members.save_with_spare_last(_, _) { Members.flush returned _ }

  @flush()
  :rebuilding(slot, _) = @state.health else return
  if end != @state.layout.stripes {
    @state.health = :rebuilding(slot, end)
    return @save()
  }

  @state.health = :whole
  @state.vouched_since = none
  @save_with_spare_last(slot)
}

// Writes the state to every drive as a new generation, and flushes it. If a drive fails on the way,
// one more generation says so.
pub fn Members.save(edit self) {
  claim if succeeds { @is_saved() }
  claim if succeeds { @is_one_save_after(old self) }

  @state.generation += 1
  if @try_write_labels() { return }
  @state.generation += 1
  if @try_write_labels() { return }
  @state.generation += 1  // A member and the journal have failed, one after the other.
  if not @try_write_labels() { panic("a second failure stops the array") }
}

// As `save`, but the others stop vouching for the old drive before the spare's label says that it's
// finished. Otherwise the slot could have two drives to take back, each unaware of the other's
// writes.
fn Members.save_with_spare_last(edit self, spare: Size) {
  claim if succeeds { @is_saved() }
  claim if succeeds { @is_one_save_after(old self) }
  claim if succeeds { Members.try_label_members(_, _, :only(spare)) returned _ }
  claim before Members.try_label_members(_, _, turn) {
    not turn.has(spare) or Members.try_label_members(_, _, :all_but(spare)) returned _
  }

  @state.generation += 1
  var bytes = label.draft(@state)
  are_others_intact = @try_label_members(edit bytes, :all_but(spare))
  is_spare_intact = @try_label_members(edit bytes, :only(spare))
  if not @try_finish_labels(edit bytes, are_others_intact and is_spare_intact) { @save() }
}

// A save takes one generation, and if it drops any drives, up to one more for each.
spec fn Members.is_one_save_after(self, earlier: Members) -> Bool {
  dropped = Int(@bays != earlier.bays) + Int(@state.has_journal != earlier.state.has_journal)
  min(dropped, 1) <= @state.generation - (earlier.state.generation + 1) <= dropped
}

// Makes this state outrank every other label, before anything is written that would contradict one.
// A save that was interrupted may have left a member one generation behind, so that's caught up
// first. It may also have left an absent drive one generation ahead, so two saves follow.
pub fn Members.take_over(edit self, returned_slot: Size?) {
  claim if succeeds {
    @is_saved() and @state.generation >= old @state.generation + 2
  }

  claim before Members.save(_) { Members.try_write_labels returned _ }

  // A returned drive's own label is safe before any other says that it's back.
  claim before Members.try_write_labels(_) {
    if returned_slot is some(slot) {
      (old @bays).get(slot) is some(some(bay)) and Members.catch_up(_, slot, bay) returned _
    }
  }

  // The array's earlier values are stopped before anything is written.
  claim before Drives.write(_, _, _) { Drives.add_opening(old @state.array_id) returned _ }

  if @state.health is :degraded(_) { @check_survivors() }

  // This comes after the last chance of a refusal, which has to leave the earlier values running.
  Drives.add_opening(@state.array_id)
  @opening = Drives.openings(@state.array_id)

  // The array is degraded, so it can't do without a drive that fails here.
  if returned_slot is some(slot) {
    bay = @bays[slot] else panic("a returned drive has its slot")
    @catch_up(slot, bay, flushed: @bays) catch fault { @stop_without_drive(fault) }
  }

  _ = @try_write_labels()  // If this drops a drive, the next save says so.
  @save()
  @save()
}

// Gives a returning drive the latest label, or a power cut could leave it too far behind labels
// that rely on it. It then flushes these bays, which include that drive's.
fn Members.catch_up(self, slot: Size, bay: Size, flushed: [Size?]) fails Fault {
  proved require flushed.has(bay)
  claim if succeeds { Drives.write(bay, label_block) returned _ }
  claim after Drives.write(_, _, _) returned _ { fails or Drives.flush(bay) returned _ }

  Drives.write(bay, label_block, label.encode(slot, @state), @stamps[bay])
  for done, other in flushed {
    invariant if flushed[..done].has(bay) {
      after Drives.write(_, _, _) returned _ { Drives.flush(bay) returned _ }
    }

    if other is some(number) { Drives.flush(number, @stamps[number]) }
  }
}

// Each `try_` method returns false if it dropped a drive, and the labels have yet to say so.

fn Members.try_write_labels(edit self) -> Bool {
  claim if succeeds {
    result == (@bays == old @bays and @state.has_journal == old @state.has_journal)
  }

  claim @state.generation == old @state.generation
  claim if succeeds and @bays != old @bays {
    @state.health is :degraded(_) and (old @state.health) is not :degraded(_)
  }

  claim if succeeds and result { @is_saved() and @state.health == old @state.health }
  claim if succeeds and result { Members.try_label_members(_, _, :all) returned true }

  // This is encoded once, so a drive that's dropped on the way can't change this generation.
  var bytes = label.draft(@state)
  are_members_intact = @try_label_members(edit bytes, :all)
  @try_finish_labels(edit bytes, are_members_intact)
}

// Which slots are given a label before the next flush.
type Turn = all | all_but(Size) | only(Size)

fn Turn.has(self, slot: Size) -> Bool {
  match self {
    :all => true
    :all_but(other) => slot != other
    :only(one) => slot == one
  }
}

// Makes a label of the draft for each of the turn's slots, writes it, and flushes every member.
fn Members.try_label_members(edit self, edit draft: [u8], turn: Turn) -> Bool {
  claim if succeeds { result == (@bays == old @bays) }
  claim if succeeds and result { identical(self, old self) }
  claim @state.generation == old @state.generation and @state.has_journal == old @state.has_journal
  claim if succeeds and @bays != old @bays {
    @state.health is :degraded(_) and (old @state.health) is not :degraded(_)
  }

  claim if succeeds and result { Members.try_flush returned true }
  claim before Members.try_flush(members) {
    every slot, bay in members.bays {
      if bay is some(number) and turn.has(slot) { Drives.write(number, label_block) returned _ }
    }
  }

  claim before Members.try_write(_, slot, _, _) { turn.has(slot) }
  claim after Members.try_write(_, _, _, _) returned _ { fails or Members.try_flush returned _ }
  claim if succeeds { Members.try_flush returned _ }

  var is_intact = true
  for slot in 0..@bays.size {
    invariant is_intact == (@bays == old @bays)
    invariant if is_intact { identical(self, old self) }
    invariant every other in 0..@bays.size {
      @bays[other] is none or @bays[other] == (old @bays)[other]
    }

    if not turn.has(slot) { continue }
    label.set_slot(edit draft, slot)
    if not @try_write(slot, label_block, draft) { is_intact = false }
  }

  @try_flush() and is_intact
}

// Ends a generation with the journal's label, so that's never newer than all of the members'.
fn Members.try_finish_labels(edit self, edit draft: [u8], are_members_intact: Bool) -> Bool {
  if @journal is some(journal) {
    label.set_slot(edit draft, journal_slot)
    journal.save_label(draft) catch fault {
      @drop_journal(fault)
      return false
    }
  }

  if are_members_intact { @labeled = proof_only(@state) }
  are_members_intact
}

fn Members.try_write(edit self, slot: Size, block: Size, bytes: [u8]) -> Bool {
  claim before Drives.write(to, at, written) {
    (old @bays).get(slot) == some(some(to)) and at == block and written == bytes
  }

  claim if succeeds and @bays.get(slot) is some(some(to)) {
    result and Drives.write(to, block, bytes) returned _
  }

  bay = @bays[slot] else return true
  Drives.write(bay, block, bytes, @stamps[bay]) catch fault {
    @drop_drive(slot, fault)
    return false
  }

  true
}

fn Members.try_flush(edit self) -> Bool {
  claim if succeeds { result == (@bays == old @bays) }
  claim if succeeds and result { identical(self, old self) }
  claim if succeeds {
    every bay in @bays {
      if bay is some(number) { Drives.flush(number) returned _ }
    }
  }

  var is_intact = true
  for slot in 0..@bays.size {
    bay = @bays[slot] else continue
    Drives.flush(bay, @stamps[bay]) catch fault {
      @drop_drive(slot, fault)
      is_intact = false
    }
  }

  is_intact
}

fn Members.drop_drive(edit self, slot: Size, fault: Fault) {
  if fault is :no_power { @stop(:no_power) }
  @state.vouched_since = @state.vouched_since_after_drop()
  @state.health = @state.health.without(slot) else { @stop(:too_many_failures) }
  @bays[slot] = none
  @check_survivors()
}

// Goes on without a journal that has failed, once the labels say so.
fn Members.lose_journal(edit self, fault: Fault) {
  claim if succeeds { @is_saved() }

  @drop_journal(fault)
  @save()
}

fn Members.drop_journal(edit self, fault: Fault) {
  // A dead journal neither stops the array nor counts as a missing drive.
  claim if fault is :dead {
    succeeds and @stopped_by == old @stopped_by and @state.health == old @state.health
  }

  if fault is :no_power { @stop(:no_power) }
  @forget_journal()
}

fn Members.forget_journal(edit self) {
  @journal = none
  @state.has_journal = false
}

// Stops the array unless all the drives that are left still answer. One may have failed unnoticed,
// and then no label may name the missing drive, which the array will need if it comes back.
fn Members.check_survivors(edit self) {
  claim if succeeds { identical(self, old self) }

  for slot in 0..@bays.size {
    bay = @bays[slot] else continue
    Drives.flush(bay, @stamps[bay]) catch fault { @stop_without_drive(fault) }
  }
}

// A drive that the array can't do without has met this fault.
fn Members.stop_without_drive(edit self, fault: Fault) -> never {
  @stop(if fault is :no_power { :no_power } else { :too_many_failures })
}

// Fails with this problem, now and in every later call.
pub fn Members.stop(edit self, problem: Problem) -> never {
  proved require problem is :no_power | :too_many_failures | :opened_elsewhere

  @stopped_by = problem
  fail problem
}
