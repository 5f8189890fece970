// How drives become members: all together at an open, as a spare, or by being taken back.

part of members

// Makes this state outrank every other label, before anything is written that would contradict one.
// A save that was interrupted may have left a member one generation behind, so that's caught up
// first. It may also have left an absent drive one generation ahead, so two saves follow.
pub fn Members.take_over(edit self, returned_slot: Size?) {
  claim if succeeds {
    @is_saved() and @state.generation >= old @state.generation + 2
  }

  claim before Members.save(_) { Members.try_write_labels returned _ }

  // A returned drive's own label is safe before any other says that it's back.
  claim before Members.try_write_labels(_) {
    if returned_slot is some(slot) {
      (old @bays).get(slot) is some(some(bay)) and Members.catch_up(_, slot, bay) returned _
    }
  }

  // The array's earlier values are stopped before anything is written.
  claim before Drives.write(_, _, _) { Drives.add_opening(old @state.array_id) returned _ }

  if @state.health is :degraded(_) { @check_survivors() }

  // This comes after the last chance of a refusal, which has to leave the earlier values running.
  Drives.add_opening(@state.array_id)
  @opening = Drives.openings(@state.array_id)

  // The array is degraded, so it can't do without a drive that fails here.
  if returned_slot is some(slot) {
    bay = @bays[slot] else panic("a returned drive has its slot")
    @catch_up(slot, bay, flushed: @bays) catch fault { @stop_without_drive(fault) }
  }

  _ = @try_write_labels()  // If this drops a drive, the next save says so.
  @save()
  @save()
}

// Gives the missing slot its own drive again, unless that fails on the way.
pub fn Members.take_back(edit self, bay: Size, stamp: Stamp) {
  proved require @state.vouched_since is not none

  // No other slot gets a drive, and this one is never left as a spare.
  claim every slot, now in @bays {
    now is none or now == (old @bays)[slot] or (now == bay and old @state.health == :degraded(slot))
  }

  claim @state.health is not :rebuilding(_, _)

  // It copies nothing, and the drive's own label is safe before any says that it's back.
  claim never uses Drives.read
  claim before Members.save(members) {
    members.state.health == old @state.health
      or (Drives.write(bay, label_block) returned _ and Drives.flush(bay) returned _)
  }

  :degraded(slot) = @state.health else panic("a drive needs an empty slot to go back to")

  @stamps[bay] = stamp
  @catch_up(slot, bay, flushed: [bay]) catch fault {
    if fault is :no_power { @stop(:no_power) }

    // It may have kept that label, so it has to be named as missing for one more generation.
    return @save()
  }

  @bays[slot] = bay
  @state.health = :whole
  @state.vouched_since = none
  @save()

  // It may have failed while the drives after it were being flushed.
  if @bays[slot] is none { return }
  Drives.flush(bay, stamp) catch fault {
    @drop_drive(slot, fault)
    @save()
  }
}

// Gives a returning drive the latest label, or a power cut could leave it too far behind labels
// that rely on it. It then flushes these bays, which include that drive's.
fn Members.catch_up(self, slot: Size, bay: Size, flushed: [Size?]) fails Fault {
  proved require flushed.has(bay)
  claim if succeeds { Drives.write(bay, label_block) returned _ }
  claim after Drives.write(_, _, _) returned _ { fails or Drives.flush(bay) returned _ }

  Drives.write(bay, label_block, label.encode(slot, @state), @stamps[bay])
  for done, other in flushed {
    invariant if flushed[..done].has(bay) {
      after Drives.write(_, _, _) returned _ { Drives.flush(bay) returned _ }
    }

    if other is some(number) { Drives.flush(number, @stamps[number]) }
  }
}

// Gives the missing slot a spare, on which no stripe is good yet.
pub fn Members.attach_spare(edit self, bay: Size, stamp: Stamp) {
  :degraded(slot) = @state.health else panic("a spare needs an empty slot")
  @bays[slot] = bay
  @stamps[bay] = stamp
  @state.health = :rebuilding(slot, 0)
  @save()
}

// Records that the spare has been given the stripes below `end`, unless it has failed meanwhile.
pub fn Members.checkpoint(edit self, end: Size) {
  // The stripes have to be safe before a label says that they are.
  claim before Members.save(members) {
    members.state.health is :degraded(_)
      or members.state.health == old @state.health
      or Members.flush returned _
  }

  claim before Members.save_with_spare_last(_, _) { Members.flush returned _ }

  @flush()
  :rebuilding(slot, _) = @state.health else return
  if end != @state.layout.stripes {
    @state.health = :rebuilding(slot, end)
    return @save()
  }

  @state.health = :whole
  @state.vouched_since = none
  @save_with_spare_last(slot)
}
