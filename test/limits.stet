// Takes the widest array, and the one with the largest chunks, through each of a few scenarios in
// turn, and names the first that goes wrong.

import parity { ChunkBlocks, DiskArray, Options }
import ../drives { Drives, block_size }
import ../simulator { Rack }

// Each of these starts from where the one before it left the array.
type Scenario = rebuild | take_back | open_by_id | last_resort

// An array in the first bays, with a spare after them. It has `audio` from block `first` on.
type Trial { rack: Rack, array: DiskArray, drives: Size, first: Size, audio: List<u8> }

fn Trial.new(drives: Size, chunk_blocks: ChunkBlocks) -> Trial {
  var rack = Rack.new(drives: drives + 1, blocks: chunk_blocks + 8)
  bays = List.filled_by(drives, bay => Size(bay))
  var array = with Drives = edit rack { DiskArray.create(bays, Options { chunk_blocks }) }

  // This straddles the last two chunks of the first stripe.
  first = array.stripe_blocks() - chunk_blocks - 1
  audio = List.filled_by(2 * block_size, at => u8(at % 251))
  with Drives = edit rack { array.write(first, audio) }
  Trial { rack, array, drives, first, audio }
}

fn Trial.passes(edit self, scenario: Scenario) -> Bool {
  match scenario {
    :rebuild => @rebuilds_onto_spare()
    :take_back => @takes_back_moved_drive()
    :open_by_id => @opens_by_id_and_stops_earlier_value()
    :last_resort => @opens_as_last_resort_with_damaged_table()
  }
}

fn Trial.rebuilds_onto_spare(edit self) -> Bool {
  @rack.fail_drive(@drives - 2)
  with Drives = edit @rack {
    @array.start_rebuild(@drives)
    @array.rebuild(8)
  }
}

fn Trial.takes_back_moved_drive(edit self) -> Bool {
  with Drives = edit @rack { @array.flush() }
  @rack.swap_drives(@drives, @drives - 2)
  with Drives = edit @rack { @array.take_back(@drives - 2) }
  @array.status() is :healthy
}

fn Trial.opens_by_id_and_stops_earlier_value(edit self) -> Bool {
  @rack.fail_drive(@drives - 3)
  newer = with Drives = edit @rack { DiskArray.open(@array.id()) }
  var older = replace(edit @array, newer)
  is_exact = @plays_back()
  with Drives = edit @rack {
    older.flush() catch :opened_elsewhere {}
  }

  is_exact and older.status() is :stopped
}

fn Trial.opens_as_last_resort_with_damaged_table(edit self) -> Bool {
  @rack.revive_drive(@drives - 3)
  @rack.fail_drive(@drives - 2)
  with Drives = edit @rack {
    Drives.write(0, 1, List.filled(block_size, u8(0xff)), Drives.stamp(0))
    @array = DiskArray.open()
  }

  // Two drives can't overrule a table, so they doubt all the blocks of its first page.
  in_doubt = if @drives == 3 { 32_768 } else { 0 }
  @array.unknowable_blocks().size == in_doubt and @plays_back()
}

fn Trial.plays_back(edit self) -> Bool {
  var played = List.filled(@audio.size, u8(0))
  with Drives = edit @rack { @array.read(@first, edit played) }
  played == @audio
}

fn survives(drives: Size, chunk_blocks: ChunkBlocks) -> Bool {
  var trial = Trial.new(drives, chunk_blocks)
  for scenario in Scenario.all {
    has_passed = trial.passes(scenario) catch problem {
      Log.line("{problem}")
      false
    }

    if not has_passed {
      Log.line("{scenario} went wrong on {drives} drives, with chunks of {chunk_blocks} blocks")
      return false
    }
  }

  true
}

fn main() -> u8 {
  if survives(255, 16) and survives(3, 65_535) { 0 } else { 1 }
}
