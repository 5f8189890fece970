// Faults that strike an array of four drives, and are over before its next request.

import parity { Problem }
import ../simulator { Rack }
import ./helpers { drive_blocks }

pub type Bay = Int where 0 <= it <= 3
pub type Distance = Int where 1 <= it <= 3
pub type Mishap = loose_cable(Bay) | replacement(Bay) | exchange(Bay, Distance) | flicker

pub fn Mishap.strike(self, edit rack: Rack) {
  match self {
    :loose_cable(bay) => {
      rack.fail_drive(bay)
      rack.revive_drive(bay)
    }
    :replacement(bay) => {
      rack.fail_drive(bay)
      rack.swap_drives(bay, rack.add_drive(drive_blocks))
    }
    :exchange(bay, distance) => rack.swap_drives(bay, (bay + distance) % 4)
    :flicker => {
      rack.cut_power()
      rack.restore_power()
    }
  }
}

// What it may stop the array with. One that affects a single drive mustn't stop it.
pub fn Mishap.excuse(self) -> Problem? {
  match self {
    :loose_cable(_) | :replacement(_) => none
    :exchange(_, _) => :too_many_failures
    :flicker => :no_power
  }
}
