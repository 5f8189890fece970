// The drives that make up an array, and the labels that they share.

import ../drives { Drives, Fault }
import ./label { State }
import ./layout { label_block }
import ./problem { Problem }

pub type Members {
  pub readonly state: State,
  pub readonly bays: List<Size>,  // The bay of each slot's drive.
  stopped_by: Problem? = none,
}

pub fn Members.new(take state: State, take bays: List<Size>) -> Members { Members { state, bays } }

pub fn Members.check_running(self) {
  if @stopped_by is some(problem) { fail problem }
}

pub fn Members.read(edit self, slot: Size, block: Size, edit into: [u8]) {
  Drives.read(@bays[slot], block, edit into) catch fault { @stop(fault) }
}

pub fn Members.write(edit self, slot: Size, block: Size, bytes: [u8]) {
  Drives.write(@bays[slot], block, bytes) catch fault { @stop(fault) }
}

pub fn Members.flush(edit self) {
  for slot in 0..@bays.size {
    Drives.flush(@bays[slot]) catch fault { @stop(fault) }
  }
}

// Writes the state to every drive as a new generation, and flushes it.
pub fn Members.save(edit self) {
  @state.generation += 1
  for slot in 0..@bays.size { @write(slot, label_block, label.encode(slot, @state)) }
  @flush()
}

fn Members.stop(edit self, fault: Fault) {
  problem: Problem = if fault is :no_power { :no_power } else { :too_many_failures }
  @stopped_by = problem
  fail problem
}
