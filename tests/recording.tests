import parity { DiskArray, Options }
import ../drives { Drives, block_size }
import ../simulator { Rack }
import ./helpers { audio, drive_blocks, parity_matches, play, small, small_array }

test "a write of any place and length reads back, and keeps parity" {
  drives = each(3, 6)
  var (rack, array) = small_array(drives)
  first = each(0..array.stripe_blocks())
  count = each(0..=array.stripe_blocks() + 3)
  rest = array.blocks() - first - count
  with Drives = edit rack {
    array.write(0, audio(1, 0, array.blocks()))
    array.write(first, audio(2, first, count))
    expect play(edit array, first, count) == audio(2, first, count)
    expect play(edit array, 0, array.blocks())
      == audio(1, 0, first) + audio(2, first, count) + audio(1, first + count, rest)
  }

  expect parity_matches(rack, array.bays())
}

test "full stripes are written without a read" {
  var (rack, array) = small_array(5)
  before = rack.traffic
  with Drives = edit rack {
    array.write(8, audio(1, 8, 3 * array.stripe_blocks()))
    array.flush()
  }

  expect rack.traffic.blocks_read == before.blocks_read
}

test "one block of a wide array costs two reads" {
  var (rack, array) = small_array(8)
  before = rack.traffic
  with Drives = edit rack { array.write(3, audio(1, 3, 1)) }
  expect rack.traffic.blocks_read == before.blocks_read + 2
}

test "a request outside the array, or for part of a block, is refused" {
  var (rack, array) = small_array(3)
  with Drives = edit rack {
    expect array.blocks() == 24
    first = each(-1, 23, 24, Int.max_value(), Int.min_value())
    expect array.write(first, audio(1, 0, 2)) fails :out_of_range
    expect play(edit array, first, 2) fails :out_of_range
    expect array.write(0, "short") fails :partial_block
    expect play(edit array, 0, 24) == audio(0, 0, 24)
  }
}

test "an array isn't made of drives that won't do" {
  var rack = Rack.new(4, drive_blocks)
  tiny = rack.add_drive(each(0, 3))
  rack.fail_drive(3)
  with Drives = edit rack {
    expect DiskArray.create([0, 1], small) fails :bad_drive_count
    expect DiskArray.create([0, 1, 1], small) fails :drive_in_use(1)
    expect DiskArray.create([0, 1, 3], small) fails :unusable_drive(3)
    expect DiskArray.create([0, 1, 9], small) fails :unusable_drive(9)
    expect DiskArray.create([0, 1, tiny], small) fails :drive_too_small(4)
  }

  expect rack.traffic.blocks_written == 0
}

test "an array is only overwritten on request, and the new one is silent" {
  var (rack, array) = small_array(4)
  with Drives = edit rack {
    array.write(0, audio(1, 0, array.blocks()))
    expect DiskArray.create([0, 1, 2], small) fails :drive_in_use(0)
    array = DiskArray.create([0, 1, 2], Options { ..small, overwrite: true })
    expect play(edit array, 0, 24) == audio(0, 0, 24)
  }

  expect parity_matches(rack, [0, 1, 2])
}

test "an empty write marks nothing, and a flush with nothing to record writes nothing" {
  var (rack, array) = small_array(3)
  before = rack.traffic
  with Drives = edit rack {
    array.write(each(0, 1, 24), [])
    array.flush()
  }

  expect rack.traffic.blocks_written == before.blocks_written
}
