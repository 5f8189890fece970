// What the tests share. It works out the drives' contents by itself, without the package's layout.

import parity { DiskArray, Options }
import ../drives { Drives, block_size }
import ../simulator { Rack }

// The small array of most tests has six stripes in three regions, after a label and one page.
pub const chunk_blocks = 2
pub const stripes = 6
pub const region_stripes = 2
pub const metadata_blocks = 2
pub const drive_blocks = metadata_blocks + stripes * chunk_blocks
pub const small = Options { chunk_blocks, region_stripes }

pub fn small_array(drives: Size, seed: Int = 0) -> (Rack, DiskArray) {
  var rack = Rack.new(drives, drive_blocks, seed)
  array = with Drives = edit rack { DiskArray.create(List.filled_by(drives, bay => bay), small) }
  (rack, array)
}

// Made-up blocks that differ for each take and place. Take 0 is the silence of a new array.
pub fn audio(take_number: Size, first: Size, count: Size) -> List<u8> {
  var bytes = List<u8>()
  for block in first..first + count {
    var word = (u64(take_number) * 1000 + u64(block)) *% 0x9e37_79b9_7f4a_7c15
    word = if take_number == 0 { 0 } else { (word ^ (word >> 29)) *% 0xbf58_476d_1ce4_e5b9 }
    start = bytes.size
    bytes.extend(word.le_bytes())
    bytes.grow_to(start + block_size, u8.wrap(word >> 20))
    bytes.store_le64(start + block_size - 8, word.swap_bytes())
  }

  bytes
}

pub fn play(edit array: DiskArray, first: Int, count: Size) -> List<u8> {
  var bytes = List.filled(count * block_size, u8(0xee))
  array.read(first, edit bytes)
  bytes
}

// Whether the drives in these bays add up to zero in every stripe of a small array.
pub fn parity_matches(rack: Rack, bays: [Size]) -> Bool {
  for block in metadata_blocks..drive_blocks {
    var sum = [u64(0); block_size / 8]
    for bay in bays {
      bytes = rack.peek(bay, block)
      for word in 0..sum.size { sum[word] ^= bytes.load_le64(word * 8) }
    }

    if sum != [u64(0); block_size / 8] { return false }
  }

  true
}
