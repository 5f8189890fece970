// The drive that an array keeps its journal on.

import ../drives { Drives, Fault, Stamp }
import ./bays { Drive }
import ./layout { label_block }

pub type Journal { pub readonly bay: Size, stamp: Stamp }

pub fn Journal.new(drive: Drive) -> Journal { Journal { bay: drive.bay, stamp: drive.stamp } }

// Fails unless the drive still answers.
pub fn Journal.check(self) fails Fault { Drives.flush(@bay, @stamp) }

pub fn Journal.save_label(self, bytes: [u8]) fails Fault {
  Drives.write(@bay, label_block, bytes, @stamp)
  Drives.flush(@bay, @stamp)
}
