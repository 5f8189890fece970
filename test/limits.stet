// Takes the widest array, and the one with the largest chunks, through a failure and a rebuild.
// Then it takes back a loose drive, and opens each by its id, which stops the earlier value. Last,
// it opens each with a table damaged and another drive gone, so that the dropped one is needed.

import parity { ChunkBlocks, DiskArray, Options }
import ../drives { Drives, block_size }
import ../simulator { Rack }

fn survives(drive_count: Size, chunk_blocks: ChunkBlocks) -> Bool {
  var rack = Rack.new(drives: drive_count + 1, blocks: chunk_blocks + 8)
  bays = List.filled_by(drive_count, bay => Size(bay))
  var array = with Drives = edit rack { DiskArray.create(bays, Options { chunk_blocks }) }

  // This straddles the last two chunks of the first stripe.
  first = array.stripe_blocks() - chunk_blocks - 1
  audio = List.filled_by(2 * block_size, at => u8(at % 251))
  var played = List.filled(audio.size, u8(0))
  with Drives = edit rack { array.write(first, audio) }

  rack.fail_drive(drive_count - 2)
  with Drives = edit rack {
    array.start_rebuild(drive_count)
    _ = array.rebuild(8)
  }

  with Drives = edit rack { array.flush() }
  rack.swap_drives(drive_count, drive_count - 2)
  with Drives = edit rack { array.take_back(drive_count - 2) }

  rack.fail_drive(drive_count - 3)
  with Drives = edit rack {
    var newer = DiskArray.open(array.id())
    newer.read(first, edit played)
    array.flush() catch :opened_elsewhere {}
  }

  if array.status() is not :stopped or played != audio { return false }

  rack.revive_drive(drive_count - 3)
  rack.fail_drive(drive_count - 2)
  played.fill(0)
  with Drives = edit rack {
    Drives.write(0, 1, List.filled(block_size, u8(0xff)), Drives.stamp(0))
    array = DiskArray.open()

    // Two drives can't overrule a table, so they doubt all the blocks of its first page.
    if array.unknowable_blocks().size != if drive_count == 3 { 32_768 } else { 0 } { return false }
    array.read(first, edit played)
  }

  played == audio
}

fn main() -> u8 {
  if survives(255, 16) and survives(3, 65_535) { 0 } else { 1 }
}
