// Work on drives that aren't members of a running array.

import ../drives { Drives, Fault, block_size }
import ./label { Label }
import ./layout { label_block, lost_table_block }
import ./problem { Problem }

// How many blocks are zeroed by one request. These few stay in the processor's cache.
const erase_blocks = 32

pub data Drive { bay: Size, blocks: Size, label: Label? }

pub fn inspect(bay: Size) -> Drive fails Problem {
  {
    blocks = Drives.block_count(bay)
    var bytes = List.filled(block_size, u8(0))
    if blocks > label_block {
      // The first request may only report a loss that's over, and nothing here relies on the past.
      Drives.read(bay, label_block, edit bytes) catch _ {
        Drives.read(bay, label_block, edit bytes)
      }
    }

    Drive { bay, blocks, label: label.decode(bytes) }
  } catch fault {
    fail problem_with(bay, fault)
  }
}

// Inspects every drive that answers.
pub fn survey() -> List<Drive> fails Problem {
  var found = List<Drive>()
  for bay in 0..Drives.bay_count() {
    drive = inspect(bay) catch :unusable_drive(_) { continue }
    found.push(drive)
  }

  found
}

// Zeroes a drive's first blocks, and flushes them.
pub fn erase(bay: Size, blocks: Size) fails Problem {
  zeros = List.filled(min(blocks, erase_blocks) * block_size, u8(0))
  {
    for block in 0..blocks by erase_blocks {
      Drives.write(bay, block, zeros.first_items((blocks - block) * block_size))
    }

    Drives.flush(bay)
  } catch fault {
    fail problem_with(bay, fault)
  }
}

// Gives a spare the table of lost blocks, which it has to have before its label makes it a member.
pub fn prepare_spare(bay: Size, lost_table: [u8]) fails Problem {
  claim if succeeds {
    last Drives.write(bay, lost_table_block, lost_table) returned _
  }

  claim after Drives.write(_, _, _) returned _ { fails or Drives.flush(bay) returned _ }

  erase(bay, 1)
  {
    Drives.write(bay, lost_table_block, lost_table)
    Drives.flush(bay)
  } catch fault {
    fail problem_with(bay, fault)
  }
}

fn problem_with(bay: Size, fault: Fault) -> Problem {
  match fault {
    :dead => :unusable_drive(bay)
    :no_power => :no_power
  }
}
