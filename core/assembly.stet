// Decides from the labels which drives can be trusted.
//
// A generation is flushed to every member before the next one is written, so members are never
// more than one apart. A drive that's dropped is named as missing for at least one generation
// before its slot is filled again. So a stale drive is either named in the newest label, or at
// least two generations behind it.

import ./bays { Drive }
import ./label { Label, State }
import ./problem { Problem }

pub data Assembly { state: State, bays: List<Size?> }

// Finds the one array that has enough of its drives here to run. They may be in any bays.
pub fn assemble(found: [Drive]) -> Assembly fails Problem {
  claim if succeeds { result.state.describes(result.bays) }

  labels = found.filter_map(drive => drive.label)
  if labels.is_empty() { fail Problem.no_array }

  var arrays = List<Assembly>()
  for _, group in labels.group_by(label => label.state.array_id) {
    newest = group.max_by(label => label.state.generation) else panic("a group isn't empty")
    if gather(newest.state, found) is some(assembly) { arrays.push(assembly) }
  }

  if arrays.size > 1 { fail Problem.several_arrays }
  arrays.pop() else fail Problem.too_many_failures
}

fn gather(newest: State, found: [Drive]) -> Assembly? {
  claim if result is some(assembly) { assembly.state.describes(assembly.bays) }

  var assembly = Assembly { state: newest, bays: [] }
  for slot in 0..newest.layout.drives {
    invariant assembly.bays.size == slot and assembly.state.layout == newest.layout
    invariant newest.health.leads_to(assembly.state.health)
    invariant every done in 0..slot {
      (assembly.bays[done] is none) == (assembly.state.health == :degraded(done))
    }

    invariant assembly.state.health == newest.health
      or (assembly.state.health is :degraded(missing) and missing < slot)

    bay = found.first_where(drive => is_member(drive, slot, newest))?.bay
    if bay is none {
      assembly.state.health = try assembly.state.health.without(slot)
    }

    assembly.bays.push(bay)
  }

  assembly
}

fn is_member(drive: Drive, slot: Size, newest: State) -> Bool {
  label = drive.label else return false
  label.state.array_id == newest.array_id
    and label.slot == slot
    and label.state.generation >= newest.generation - 1
    and newest.health != :degraded(slot)
    and drive.blocks >= newest.layout.drive_blocks()
}
