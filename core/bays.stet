// Work on drives that aren't members of a running array.

import ../drives { Drives, Fault, Stamp, block_size }
import ./label { Label }
import ./layout { label_block, lost_table_block }
import ./problem { Problem }

// How many blocks are zeroed by one request. These few stay in the processor's cache.
const erase_blocks = 32

// What was found in a bay, which holds for as long as the bay accepts the stamp.
pub data Drive { bay: Size, stamp: Stamp, blocks: Size, label: Label? }

pub fn inspect(bay: Size) -> Drive fails Problem {
  stamp = Drives.stamp(bay)  // This comes first, so that it vouches for all that's found.
  {
    blocks = Drives.block_count(bay)
    var bytes = List.filled(block_size, u8(0))
    if blocks > label_block { Drives.read(bay, label_block, edit bytes, stamp) }
    Drive { bay, stamp, blocks, label: label.decode(bytes) }
  } catch fault {
    fail problem_with(bay, fault)
  }
}

// Inspects every drive that answers.
pub fn survey() -> List<Drive> fails Problem {
  var found = List<Drive>()
  for bay in 0..Drives.bay_count() {
    drive = inspect(bay) catch :unusable_drive(_) { continue }
    found.push(drive)
  }

  found
}

// Takes a drive from any array that has it, running or not, and returns its new stamp.
pub fn seize(bay: Size, stamp: Stamp) -> Stamp fails Problem {
  seized = Drives.seize(bay, stamp) catch fault { fail problem_with(bay, fault) }
  erase(bay, seized, 1)
  seized
}

// Zeroes a drive's first blocks, and flushes them.
pub fn erase(bay: Size, stamp: Stamp, blocks: Size) fails Problem {
  zeros = List.filled(min(blocks, erase_blocks) * block_size, u8(0))
  {
    for block in 0..blocks by erase_blocks {
      Drives.write(bay, block, zeros.first_items((blocks - block) * block_size), stamp)
    }

    Drives.flush(bay, stamp)
  } catch fault {
    fail problem_with(bay, fault)
  }
}

// Seizes a spare and gives it the table of lost blocks, which it has to have before its label makes
// it a member. Returns its new stamp.
pub fn prepare_spare(bay: Size, stamp: Stamp, lost_table: [u8]) -> Stamp fails Problem {
  claim if succeeds {
    last Drives.write(bay, lost_table_block, lost_table) returned _
  }

  claim after Drives.write(_, _, _) returned _ { fails or Drives.flush(bay) returned _ }

  seized = seize(bay, stamp)
  {
    Drives.write(bay, lost_table_block, lost_table, seized)
    Drives.flush(bay, seized)
  } catch fault {
    fail problem_with(bay, fault)
  }

  seized
}

pub fn problem_with(bay: Size, fault: Fault) -> Problem {
  match fault {
    :dead => :unusable_drive(bay)
    :no_power => :no_power
  }
}
