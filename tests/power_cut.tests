import parity { DiskArray, Options, StripeCount }
import ../drives { Drives }
import ../simulator { Rack }
import ./helpers {
  at_every_request, audio, is_cut_short, open_and_drop, parity_matches, play, recorded_array,
  restart,
}

// Take 2 is written to blocks 5..15 and flushed, and then take 3 to blocks 13..16 and flushed.
fn session(edit array: DiskArray, edit flushes: Int) {
  array.write(5, audio(2, 5, 10))
  array.flush()
  flushes += 1
  array.write(13, audio(3, 13, 3))
  array.flush()
  flushes += 1
}

// Which take a block has after so many of the session's flushes.
fn take_at(block: Size, flushes: Int) -> Size {
  if flushes >= 2 and 13 <= block < 16 {
    3
  } else if flushes >= 1 and 5 <= block < 15 {
    2
  } else {
    1
  }
}

fn expect_recovered(edit rack: Rack, flushes: Int) {
  var array = restart(edit rack)
  expect array.status() == :healthy and parity_matches(rack, array.bays())
  with Drives = edit rack {
    for block in 0..array.blocks() {
      bytes = play(edit array, block, 1)
      expect bytes == audio(take_at(block, flushes), block, 1)
        or bytes == audio(take_at(block, flushes + 1), block, 1)
    }
  }
}

test "flushed audio survives a power cut during any request" {
  seed = each(0..8)
  at_every_request(after => {
    var (rack, array) = recorded_array(4, seed: seed * 1000 + after)
    var flushes = 0
    is_cut = is_cut_short(edit rack, after, (edit live) => {
      with Drives = edit live { session(edit array, edit flushes) }
    })

    expect_recovered(edit rack, flushes)
    is_cut
  })
}

test "recovery survives a power cut during any of its own requests" {
  seed = each(0..8)
  at_every_request(after => {
    var (rack, array) = recorded_array(4, seed: seed * 1000 + after)
    with Drives = edit rack { array.write(5, audio(2, 5, 10)) }
    rack.cut_power()
    is_cut = is_cut_short(edit rack, after, open_and_drop)
    expect_recovered(edit rack, 0)
    is_cut
  })
}

fn blocks_read_by_restart(edit rack: Rack) -> Int {
  before = rack.traffic.blocks_read
  _ = restart(edit rack)
  rack.traffic.blocks_read - before
}

test "recovery reads the data of the marked regions and no more" {
  var (rack, array) = recorded_array(4)
  metadata = blocks_read_by_restart(edit rack)
  expect metadata <= 4 * helpers.metadata_blocks

  array = restart(edit rack)
  with Drives = edit rack { array.write(12, audio(2, 12, 12)) }
  expect blocks_read_by_restart(edit rack) == metadata + 12
  expect blocks_read_by_restart(edit rack) == metadata
}

test "an array that has seen the power fail does no more" {
  var (rack, array) = recorded_array(3)
  rack.cut_power()
  with Drives = edit rack { expect array.write(0, audio(2, 0, 1)) fails :no_power }
  rack.restore_power()
  with Drives = edit rack {
    expect array.write(0, audio(2, 0, 1)) fails :no_power
    expect array.flush() fails :no_power
  }
}

// Five stripes in regions of two or more, so the last region would run past the end.
fn array_with_short_last_region(region_stripes: StripeCount) -> (Rack, DiskArray) {
  var rack = Rack.new(3, 7)
  options = Options { chunk_blocks: 1, region_stripes }
  var array = with Drives = edit rack { DiskArray.create([0, 1, 2], options) }
  with Drives = edit rack {
    array.write(0, audio(1, 0, 10))
    array.flush()
  }

  (rack, array)
}

test "recovery of a short last region stops at the last stripe" {
  (region_stripes, last_region_blocks) = each((2, 2), (3, 4), (4, 2), (9, 10))
  var (rack, array) = array_with_short_last_region(region_stripes)
  metadata = blocks_read_by_restart(edit rack)
  array = restart(edit rack)
  with Drives = edit rack { array.write(9, audio(1, 9, 1)) }
  expect blocks_read_by_restart(edit rack) == metadata + last_region_blocks

  array = restart(edit rack)
  with Drives = edit rack { expect play(edit array, 0, 10) == audio(1, 0, 10) }
}

test "a short last region loses no block beyond the array's end" {
  var (rack, array) = array_with_short_last_region(4)
  with Drives = edit rack { array.write(9, audio(1, 9, 1)) }
  rack.fail_drive(0)
  array = restart(edit rack)
  expect array.unknowable_blocks() == [9]
}
