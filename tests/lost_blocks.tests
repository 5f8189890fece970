import parity { DiskArray, Options }
import ../drives { Drives }
import ../simulator { Rack }
import ./helpers {
  at_every_request, audio, is_cut_short, open_and_drop, play, recorded_array, restart,
}

// Cuts the power during a write to block 12, which marks stripes 2 and 3, and takes drive 0 away.
// That has blocks 16 and 17 of stripe 2, and the parity of stripe 3.
fn damaged_rack(seed: Int) -> Rack {
  var (rack, array) = recorded_array(4, seed)
  with Drives = edit rack { array.write(12, audio(2, 12, 1)) }
  rack.cut_power()
  rack.fail_drive(0)
  rack
}

fn expect_only_16_and_17_lost(edit array: DiskArray) {
  expect array.unknowable_blocks() == [16, 17]
  expect play(edit array, 0, 36) fails :unknowable(16)
  expect play(edit array, 17, 1) fails :unknowable(17)
  expect play(edit array, 0, 12) == audio(1, 0, 12)
  expect [audio(1, 12, 1), audio(2, 12, 1)].has(play(edit array, 12, 1))
  expect play(edit array, 13, 3) == audio(1, 13, 3)
  expect play(edit array, 18, 18) == audio(1, 18, 18)
}

test "only the missing drive's blocks in marked regions are lost, wherever recovery is cut" {
  seed = each(0..4)
  at_every_request(after => {
    var rack = damaged_rack(seed * 1000 + after)
    is_cut = is_cut_short(edit rack, after, open_and_drop)
    var array = restart(edit rack)
    with Drives = edit rack { expect_only_16_and_17_lost(edit array) }
    is_cut
  })
}

test "a lost block has its new audio or is still lost, wherever its rewrite is cut" {
  seed = each(0..8)
  at_every_request(after => {
    var rack = damaged_rack(seed * 1000 + after)
    var array = restart(edit rack)
    is_cut = is_cut_short(edit rack, after, (edit live) => {
      with Drives = edit live {
        array.write(16, audio(3, 16, 1))
        array.flush()
      }
    })

    array = restart(edit rack)

    // The table's copies agree again.
    expect [2, 3].all(bay => rack.peek(bay, 1) == rack.peek(1, 1))
    with Drives = edit rack {
      expect play(edit array, 17, 1) fails :unknowable(17)
      if is_cut and array.unknowable_blocks() == [16, 17] { return true }
      expect play(edit array, 16, 1) == audio(3, 16, 1)
    }

    is_cut
  })
}

test "a flush leaves nothing for a power cut and a missing drive to lose" {
  var (rack, array) = recorded_array(4)
  rack.fail_drive(each(0..4))
  with Drives = edit rack {
    array.write(12, audio(1, 12, 1))
    array.flush()
  }

  array = restart(edit rack)
  with Drives = edit rack { expect play(edit array, 0, 36) == audio(1, 0, 36) }
}

test "losses on both sides of a page of the table are kept" {
  var rack = Rack.new(33, 1100)
  options = Options { chunk_blocks: 1, region_stripes: 1 }
  var array = with Drives = edit rack { DiskArray.create(List.filled_by(33, bay => bay), options) }
  with Drives = edit rack { array.write(32_767, audio(1, 32_767, 2)) }
  rack.fail_drive(0)
  array = restart(edit rack)
  expect array.unknowable_blocks() == [32_736, 32_769]
  array = restart(edit rack)
  expect array.unknowable_blocks() == [32_736, 32_769]
}

test "the table of lost blocks is only written when it has changed" {
  var rack = damaged_rack(0)
  var array = restart(edit rack)
  before = rack.traffic.blocks_written
  with Drives = edit rack { array.flush() }
  expect rack.traffic.blocks_written == before

  // Opening writes three generations of labels, on each of three drives.
  array = restart(edit rack)
  expect rack.traffic.blocks_written == before + 9
}
