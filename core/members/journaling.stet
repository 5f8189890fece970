// The calls on the journal. Its drive shares the labels and is dropped as a member is, but it has
// no slot, and the array can always do without it.

part of members

pub fn Members.attach_journal(edit self, take journal: Journal) {
  @journal = journal
  @state.has_journal = true
  @save()
}

// The drive is blanked first, so that a power cut can't leave it given up but still in use.
pub fn Members.detach_journal(edit self) {
  journal = @journal else return
  journal.save_label(List.filled(block_size, u8(0))) catch fault { @drop_journal(fault) }
  @forget_journal()
  @save()
}

// Drops the journal unless it still answers.
pub fn Members.check_journal(edit self) {
  journal = @journal else return
  journal.check() catch fault { @lose_journal(fault) }
}

// Makes a band safe in the journal, unless there's none or it fails. The members must have been
// given all of each earlier band, since a full journal is emptied to make room.
pub fn Members.log(edit self, record: Record, chunks: Terms, parity: [u8]) {
  claim if succeeds and @state.has_journal { Journal.append(_, record, _, parity) returned _ }
  claim never uses Journal.clear except [Members.flush]

  if @journal?.has_room(record) == false { @flush() }
  missing = @missing_slot(record.stripe)
  edit journal = @journal else return
  journal.append(record, chunks, parity, @state.layout, missing) catch fault {
    @lose_journal(fault)
  }
}

// The members must have been flushed. A journal that's empty already only has to answer.
fn Members.empty_journal(edit self) {
  claim if succeeds and (old self).is_saved() { @is_saved() }

  edit journal = @journal else return
  if journal.entries.is_empty() { return @check_journal() }
  journal.clear() catch fault { @lose_journal(fault) }
}

// Returns the parts of the journal's records, or none if there's no journal or it had to be
// dropped.
pub fn Members.load_journal(edit self) -> List<Part>? {
  claim if succeeds and result is some(parts) {
    every part in parts { is_marked(part.record, @state) }
  }

  edit journal = @journal else return none
  journal.load(@state) catch fault {
    @lose_journal(fault)
    return none
  }
}

// Returns false if there's no journal, or it failed.
pub fn Members.read_journal(edit self, part: Part, edit into: [u8]) -> Bool {
  journal = @journal else return false
  journal.read(part, edit into) catch fault {
    @lose_journal(fault)
    return false
  }

  true
}

// Goes on without a journal that has failed, once the labels say so.
fn Members.lose_journal(edit self, fault: Fault) {
  claim if succeeds { @is_saved() }

  @drop_journal(fault)
  @save()
}

fn Members.drop_journal(edit self, fault: Fault) {
  // A dead journal neither stops the array nor counts as a missing drive.
  claim if fault is :dead {
    succeeds and @stopped_by == old @stopped_by and @state.health == old @state.health
  }

  if fault is :no_power { @stop(:no_power) }
  @forget_journal()
}

fn Members.forget_journal(edit self) {
  @journal = none
  @state.has_journal = false
}
