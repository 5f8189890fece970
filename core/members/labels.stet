// Saves the array's state in its drives' labels.

part of members

// Marks the regions `first..end` on the drives, so that they may be changed.
pub fn Members.mark(edit self, first: Size, end: Size) {
  claim every region: Int {
    @state.marks.has(region) == (first <= region < end or (old @state.marks).has(region))
  }

  var is_changed = false
  for region in first..end {
    invariant is_changed or not (old self).is_saved() or @is_saved()
    invariant every other: Int {
      @state.marks.has(other) == (first <= other < region or (old @state.marks).has(other))
    }

    if @state.marks.has(region) { continue }
    @state.vouched_since = none  // A drive that's missing is about to miss a write.
    @state.marks.add(region)
    is_changed = true
  }

  if is_changed { @save() }
}

// The caller must have flushed all its writes to the marked regions.
pub fn Members.clear_marks(edit self) {
  if @state.marks.is_empty() { return }
  @state.marks.clear()
  @save()
}

// Writes the state to every drive as a new generation, and flushes it. If a drive fails on the way,
// one more generation says so.
pub fn Members.save(edit self) {
  claim if succeeds { @is_saved() }
  claim if succeeds { @is_one_save_after(old self) }

  @state.generation += 1
  if @try_write_labels() { return }
  @state.generation += 1
  if @try_write_labels() { return }
  @state.generation += 1  // A member and the journal have failed, one after the other.
  if not @try_write_labels() { panic("a second failure stops the array") }
}

// As `save`, but the others stop vouching for the old drive before the spare's label says that it's
// finished. Otherwise the slot could have two drives to take back, each unaware of the other's
// writes.
fn Members.save_with_spare_last(edit self, spare: Size) {
  claim if succeeds { @is_saved() }
  claim if succeeds { @is_one_save_after(old self) }
  claim if succeeds { Members.try_label_members(_, _, :only(spare)) returned _ }

  // Unless every member has been given its label, another generation follows.
  claim if succeeds and Members.save never called {
    Members.try_label_members(_, _, :all_but(spare)) returned true
      and Members.try_label_members(_, _, :only(spare)) returned true
  }

  claim before Members.try_label_members(_, _, turn) {
    not turn.has(spare) or Members.try_label_members(_, _, :all_but(spare)) returned _
  }

  @state.generation += 1
  var bytes = label.draft(@state)
  are_others_intact = @try_label_members(edit bytes, :all_but(spare))
  is_spare_intact = @try_label_members(edit bytes, :only(spare))
  if not @try_finish_labels(edit bytes, are_others_intact and is_spare_intact) { @save() }
}

// A save takes one generation, and if it drops any drives, up to one more for each.
spec fn Members.is_one_save_after(self, earlier: Members) -> Bool {
  dropped = Int(@bays != earlier.bays) + Int(@state.has_journal != earlier.state.has_journal)
  min(dropped, 1) <= @state.generation - (earlier.state.generation + 1) <= dropped
}

fn Members.try_write_labels(edit self) -> Bool {
  claim if succeeds {
    result == (@bays == old @bays and @state.has_journal == old @state.has_journal)
  }

  claim @state.generation == old @state.generation
  claim if succeeds and @bays != old @bays {
    @state.health is :degraded(_) and (old @state.health) is not :degraded(_)
  }

  claim if succeeds and result { @is_saved() and @state.health == old @state.health }
  claim if succeeds and result { Members.try_label_members(_, _, :all) returned true }

  // This is encoded once, so a drive that's dropped on the way can't change this generation.
  var bytes = label.draft(@state)
  are_members_intact = @try_label_members(edit bytes, :all)
  @try_finish_labels(edit bytes, are_members_intact)
}

// Which slots are given a label before the next flush.
type Turn = all | all_but(Size) | only(Size)

fn Turn.has(self, slot: Size) -> Bool {
  // The claims on the labels' order are stated with this, so a slip here mustn't go unnoticed.
  claim result != (self == :all_but(slot) or (self is :only(other) and other != slot))

  match self {
    :all => true
    :all_but(other) => slot != other
    :only(one) => slot == one
  }
}

// Makes a label of the draft for each of the turn's slots, writes it, and flushes every member.
fn Members.try_label_members(edit self, edit draft: [u8], turn: Turn) -> Bool {
  // The type says these too, but callers' proofs need them here.
  claim @state.describes(@bays) and @state.is_consistent()
  claim @state.has_journal == (@journal is not none)

  claim if succeeds { result == (@bays == old @bays) }
  claim if succeeds and result { identical(self, old self) }
  claim @state.generation == old @state.generation and @state.has_journal == old @state.has_journal
  claim if succeeds and @bays != old @bays {
    @state.health is :degraded(_) and (old @state.health) is not :degraded(_)
  }

  claim if succeeds and result { Members.try_flush returned true }
  claim before Members.try_flush(members) {
    every slot, bay in members.bays {
      if bay is some(number) and turn.has(slot) { Drives.write(number, label_block) returned _ }
    }
  }

  claim before Members.try_write(_, slot, _, _) { turn.has(slot) }
  claim after Members.try_write(_, _, _, _) returned _ { fails or Members.try_flush returned _ }
  claim if succeeds { Members.try_flush returned _ }

  var is_intact = true
  for slot in 0..@bays.size {
    invariant is_intact == (@bays == old @bays)

    // Nothing changes until a drive is dropped.
    invariant if is_intact { identical(self, old self) }
    invariant every other in 0..@bays.size {
      @bays[other] is none or @bays[other] == (old @bays)[other]
    }

    if not turn.has(slot) { continue }
    label.set_slot(edit draft, slot)
    if not @try_write(slot, label_block, draft) { is_intact = false }
  }

  @try_flush() and is_intact
}

// Ends a generation with the journal's label, so that's never newer than all of the members'.
fn Members.try_finish_labels(edit self, edit draft: [u8], are_members_intact: Bool) -> Bool {
  claim @bays == old @bays
    and identical(@state, State { ..old @state, has_journal: @state.has_journal })
  claim if succeeds {
    result == (are_members_intact and @state.has_journal == old @state.has_journal)
  }

  claim if succeeds and result { @is_saved() }

  if @journal is some(journal) {
    label.set_slot(edit draft, journal_slot)
    journal.save_label(draft) catch fault {
      @drop_journal(fault)
      return false
    }
  }

  if are_members_intact { @labeled = proof_only(@state) }
  are_members_intact
}
