// Cuts the power with a drive missing and a journal attached: in a 48-track take of 377 MB, and in
// the largest records that the widest array and the largest chunks can make.

import parity { ChunkBlocks, DiskArray, Options }
import ../drives { Drives, block_size }
import ../simulator { Rack }

// Each track has a stretch of `seconds` stripes, and records one of them at a time.
data Take { drives: Size, chunk_blocks: ChunkBlocks, tracks: Size, seconds: Size }

// Whether nothing is unknowable afterward, and all that was flushed plays back exactly.
fn Take.survives(self) -> Bool {
  stripes = @tracks * @seconds
  var rack = Rack.new(@drives, blocks: stripes * @chunk_blocks + 8)
  bays = List.filled_by(@drives, bay => Size(bay))
  options = Options { chunk_blocks: @chunk_blocks }
  var array = with Drives = edit rack { DiskArray.create(bays, options) }
  journal = rack.add_drive(2 * array.stripe_blocks() + 8)
  with Drives = edit rack { array.attach_journal(journal) }

  // The last second isn't flushed.
  rack.fail_drive(1)
  var audio = List.filled(array.stripe_blocks() * block_size, u8(0))
  with Drives = edit rack {
    for second in 0..@seconds {
      array.flush()
      for track in 0..@tracks {
        first = (track * @seconds + second) * array.stripe_blocks()
        for at in 0..array.stripe_blocks() {
          audio.store_le64(at * block_size, u64(first + at + 1))
        }

        array.write(first, audio)
      }
    }
  }

  rack.cut_power()
  rack.restore_power()
  with Drives = edit rack {
    array = DiskArray.open()
    array.journal() == journal and array.unknowable_blocks().is_empty() and @plays_back(edit array)
  }
}

// Each block starts with its own number, counted from 1, and is otherwise silent.
fn Take.plays_back(self, edit array: DiskArray) -> Bool {
  silence = List.filled(block_size, u8(0))
  var played = copy silence, recorded = copy silence
  for block in 0..array.blocks() {
    array.read(block, edit played)
    recorded.store_le64(0, u64(block + 1))
    is_flushed = block / array.stripe_blocks() % @seconds < @seconds - 1
    if played != recorded and (is_flushed or played != silence) { return false }
  }

  true
}

fn main() -> u8 {
  takes = [
    Take { drives: 5, chunk_blocks: 16, tracks: 48, seconds: 30 },
    Take { drives: 255, chunk_blocks: 16, tracks: 1, seconds: 2 },
    Take { drives: 3, chunk_blocks: 65_535, tracks: 1, seconds: 1 },
  ]

  for session in takes {
    if not session.survives() { return 1 }
  }

  0
}
