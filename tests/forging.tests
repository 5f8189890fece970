// Changes a label's fields, and gives it a right checksum. The offsets are the tests' own.

import crc
import ../drives { block_size }
import ../simulator { Rack }
import ./helpers { plant }

// Where each of a label's fields is, after its magic.
pub table Field  | at: Size | size: Size {
  array_id       | 8        | 8
  generation     | 16       | 8
  stripes        | 24       | 4
  region_stripes | 28       | 4
  chunk_blocks   | 32       | 2
  drives         | 34       | 1
  slot           | 35       | 1
  health         | 36       | 1
  weak_slot      | 37       | 1
  has_journal    | 38       | 1
  rebuilt        | 40       | 4
  vouched_since  | 48       | 8
  marks          | 64       | 8
}

pub fn forge(edit rack: Rack, bay: Size, at: Size, bytes: [u8]) {
  var label = rack.peek(bay, 0).list()
  label[at..at + bytes.size].copy_from(bytes)
  label.store_le32(block_size - 4, crc.crc32c(0, label[..block_size - 4]))
  plant(edit rack, bay, 0, label)
}
