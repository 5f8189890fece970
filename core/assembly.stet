// Decides from the labels which drives can be trusted.
//
// A generation is flushed to every member before the next one is written, so members are never
// more than one apart. A drive that's dropped is named as missing for at least one generation
// before its slot is filled again. So a stale drive is either named in the newest label, or at
// least two generations behind it. All of that goes for the journal's drive too.
//
// The exception is a slot that's filled as a last resort, which is done at once. Nothing has been
// written since that slot's drive was dropped, so only an unfinished spare could be stale. Such a
// spare is known by its own label.

import ./bays { Drive }
import ./label { Label, State, journal_slot }
import ./problem { Problem }

pub data Assembly {
  state: State,
  bays: List<Size?>,
  journal: Drive?,
  returned_slot: Size? = none,  // The slot whose dropped drive is taken back as a last resort.
}

// Whether a drive has kept up with an array whose newest label holds this state.
spec fn is_current(drive: Drive, slot: Int, newest: State) -> Bool {
  drive.label is some(label)
    and (label.state.array_id, label.slot) == (newest.array_id, slot)
    and newest.generation - label.state.generation < 2
    and drive.blocks >= newest.layout.drive_blocks()
    and not is_dropped_spare(label, newest)
}

// Whether this is what a label's state becomes when it's set beside the drives that were found.
spec fn Assembly.uses_current_drives(self, newest: State, found: [Drive]) -> Bool {
  vouched_since = if @state.health is :degraded(_) {
    newest.vouched_since_after_drop()
  } else {
    newest.vouched_since
  }

  has_journal = @journal is not none
  identical(@state, State { ..newest, health: @state.health, has_journal, vouched_since })
    and @returned_slot is none
    and newest.health.leads_to(@state.health)
    and @state.describes(@bays)
    and every slot, bay in @bays {
      if bay is some(number) {
        any drive in found { drive.bay == number and is_current(drive, slot, newest) }
      } else {
        newest.health == :degraded(slot)
          or every drive in found { not is_current(drive, slot, newest) }
      }
    }
}

// Whether this is the label's state with its dropped drive back, in place of one that isn't here.
spec fn Assembly.is_last_resort(self, newest: State, found: [Drive]) -> Bool {
  identical(@state, State { ..newest, health: @state.health, has_journal: @journal is not none })
    and newest.health is :degraded(dropped)
    and @returned_slot == dropped
    and @state.health is :degraded(missing)
    and missing != dropped
    and @state.describes(@bays)
    and every slot, bay in @bays {
      if bay is some(number) {
        any drive in found { drive.bay == number and can_fill(drive, slot, newest) }
      } else {
        every drive in found { not is_current(drive, slot, newest) }
      }
    }
}

// Whether a last resort may give a slot this drive.
spec fn can_fill(drive: Drive, slot: Size, newest: State) -> Bool {
  if newest.health == :degraded(slot) { return can_return(drive, newest) }
  is_current(drive, slot, newest)
}

// Whether no drive has a later label of the same array.
spec fn is_newest(state: State, found: [Drive]) -> Bool {
  every drive in found {
    if drive.label is some(label) and label.state.array_id == state.array_id {
      label.state.generation <= state.generation
    }
  }
}

// Finds the one array that has enough of its drives here to run. They may be in any bays.
pub fn assemble(found: [Drive]) -> Assembly fails Problem {
  claim if succeeds {
    result.state.describes(result.bays) and result.state.is_consistent()
  }

  claim if succeeds { result.state.has_journal == (result.journal is not none) }

  // It goes by the newest label, and leaves out no current drive. It uses no other, unless it can't
  // do without the one that was dropped, and that can return.
  claim if succeeds {
    any drive in found {
      drive.label is some(label)
        and is_newest(label.state, found)
        and (result.uses_current_drives(label.state, found)
          or result.is_last_resort(label.state, found))
    }
  }

  claim (fails :no_array) == every drive in found { drive.label is none }

  labels = found.filter_map(drive => drive.label)
  if labels.is_empty() { fail Problem.no_array }

  var arrays = List<Assembly>()
  for _, group in labels.group_by(label => label.state.array_id) {
    // Each array so far was gathered by its own newest label.
    invariant every assembly in arrays {
      any drive in found {
        drive.label is some(label)
          and is_newest(label.state, found)
          and (assembly.uses_current_drives(label.state, found)
            or assembly.is_last_resort(label.state, found))
      }
    }

    newest = group.max_by(label => label.state.generation) else panic("a group isn't empty")
    prove every member in group {
      any label in labels { identical(label, member) }
    }

    prove is_newest(newest.state, found)
    if gather(newest.state, found) is some(assembly) { arrays.push(assembly) }
  }

  if arrays.size > 1 {
    fail Problem.several_arrays(arrays.map(assembly => assembly.state.array_id).sorted())
  }

  arrays.pop() else fail Problem.too_many_failures
}

// Gives each slot its drive, or returns none if more than one would be missing.
fn gather(newest: State, found: [Drive]) -> Assembly? {
  proved require newest.is_consistent()
  claim if result is some(assembly) {
    assembly.uses_current_drives(newest, found) or assembly.is_last_resort(newest, found)
  }

  // One missing drive never stops it, or calls for the last resort.
  claim every weak in 0..newest.layout.drives {
    if newest.health.without(weak) is not none and every slot in 0..newest.layout.drives {
      slot == weak or any drive in found { is_current(drive, slot, newest) }
    } {
      result is some(assembly) and assembly.returned_slot is none
    }
  }

  // Nor does a second, if the dropped drive can return.
  claim every weak in 0..newest.layout.drives {
    if newest.health is :degraded(dropped)
        and weak != dropped
        and every slot in 0..newest.layout.drives {
          (slot != weak) == any drive in found { can_fill(drive, slot, newest) }
        } {
      result is not none
    }
  }

  var state = newest, in_bays = find_members(newest, found), returned_slot: Size? = none

  // As a last resort, the dropped drive gets its slot back.
  if newest.health is :degraded(dropped) and is_another_missing(in_bays, dropped) {
    in_bays[dropped] = found.first_where(drive => can_return(drive, newest))?.bay
    state.health = :whole
    returned_slot = dropped
    prove every slot, bay in in_bays {
      bay is not none or every drive in found { not can_fill(drive, slot, newest) }
    }
  }

  // After a last resort, neither drive has missed a write, so the labels go on to vouch for the one
  // that's missing now, since the same generation.
  if in_bays.find(none) is some(missing) {
    if is_another_missing(in_bays, missing) { return none }
    state.health = try state.health.without(missing)
    state.vouched_since = newest.vouched_since_after_drop()
  }

  journal = find_journal(newest, found)
  state.has_journal = journal is not none
  Assembly { state, bays: in_bays, journal, returned_slot }
}

fn find_members(newest: State, found: [Drive]) -> List<Size?> {
  claim result.size == newest.layout.drives
  claim every slot, bay in result {
    if bay is some(number) {
      newest.health != :degraded(slot)
        and any drive in found { drive.bay == number and is_current(drive, slot, newest) }
    } else {
      newest.health == :degraded(slot)
        or every drive in found { not is_current(drive, slot, newest) }
    }
  }

  List.filled_by(newest.layout.drives, slot => {
    found.first_where(drive => is_member(drive, slot, newest))?.bay
  })
}

fn is_another_missing(in_bays: [Size?], slot: Size) -> Bool {
  any other, bay in in_bays { bay is none and other != slot }
}

// Whether a drive is labeled for this slot of the array, is at most one generation behind the one
// that's given, and has enough blocks.
fn has_kept_up(drive: Drive, state: State, slot: Size, generation: Size, min_blocks: Size) -> Bool {
  label = drive.label else return false
  label.state.array_id == state.array_id
    and label.slot == slot
    and label.state.generation >= generation - 1
    and drive.blocks >= min_blocks
    and not is_dropped_spare(label, state)
}

fn is_member(drive: Drive, slot: Size, newest: State) -> Bool {
  claim result == (is_current(drive, slot, newest) and newest.health != :degraded(slot))

  newest.health != :degraded(slot)
    and has_kept_up(drive, newest, slot, newest.generation, newest.layout.drive_blocks())
}

// Whether this is an unfinished spare that a degraded array has had since it was last whole. One
// that was finished by then may not say so, but its label is older.
fn is_dropped_spare(label: Label, state: State) -> Bool {
  vouched_since = state.vouched_since else return false
  state.health is :degraded(_)
    and label.state.health is :rebuilding(slot, _)
    and slot == label.slot
    and label.state.generation >= vouched_since
}

// Whether this is the drive that a degraded array dropped, and it has missed no write since. The
// slot's earlier drives are too far behind for that, and its later ones are spares.
pub fn can_return(drive: Drive, state: State) -> Bool {
  // It never passes another array's drive, another slot's, a journal, or any that the labels
  // don't vouch for.
  claim if result {
    state.vouched_since is some(generation)
      and state.health is :degraded(slot)
      and is_current(drive, slot, State { ..state, generation })
  }

  :degraded(slot) = state.health else return false
  generation = state.vouched_since else return false
  has_kept_up(drive, state, slot, generation, state.layout.drive_blocks())
}

fn find_journal(newest: State, found: [Drive]) -> Drive? {
  // It never takes another array's drive, a journal that was dropped, or one that has fallen
  // behind.
  claim if result is some(drive) {
    newest.has_journal
      and drive.label is some(label)
      and (label.state.array_id, label.slot) == (newest.array_id, journal_slot)
      and newest.generation - label.state.generation < 2
  }

  if not newest.has_journal { return none }
  found.first_where(drive => is_journal(drive, newest))
}

fn is_journal(drive: Drive, newest: State) -> Bool {
  has_kept_up(drive, newest, journal_slot, newest.generation, newest.layout.min_journal_blocks())
}
