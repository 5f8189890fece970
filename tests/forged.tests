// Labels that have a right checksum, but that the package didn't write.

import crc
import parity { DiskArray }
import ../drives { Drives, block_size }
import ../simulator { Rack }
import ./helpers { audio, plant, play, recorded_array }

const generation_at = 16

fn forge(edit rack: Rack, bay: Size, at: Size, bytes: [u8]) {
  var label = rack.peek(bay, 0).list()
  label[at..at + bytes.size].copy_from(bytes)
  label.store_le32(block_size - 4, crc.crc32c(0, label[..block_size - 4]))
  plant(edit rack, bay, 0, label)
}

test "a label with a generation of 2^55 or more counts as damaged" {
  generation: u64 = each(1 << 56, 1 << 55)
  var (rack, array) = recorded_array(3)
  forge(edit rack, 0, generation_at, generation.le_bytes())
  with Drives = edit rack {
    array = DiskArray.open()
    expect array.status() == :degraded and array.bays() == [1, 2]
    expect play(edit array, 0, 24) == audio(1, 0, 24)
  }
}

test "so three of them are no array" {
  generation: u64 = each(1 << 56, 1 << 55)
  var (rack, _) = recorded_array(3)
  for bay in 0..3 { forge(edit rack, bay, generation_at, generation.le_bytes()) }
  with Drives = edit rack { expect DiskArray.open() fails :no_array }
}
