// How a set of numbers is laid out on a drive, for the label's marks and the table of lost blocks.

import bitset { BitSet }

// Fills `bytes` with the part of a set that starts at `first`, lowest bit first.
pub fn store_bits(set: BitSet, first: Size, edit bytes: [u8]) {
  bytes.fill(0)
  set.each_in(first, first + bytes.size * 8, number => {
    bytes[(number - first) / 8] |= u8(1) << ((number - first) % 8)
  })
}

// Adds to a set what `store_bits` wrote.
pub fn load_bits(edit set: BitSet, first: Size, bytes: [u8]) {
  require bytes.size % 8 == 0

  for at in 0..bytes.size by 8 {
    var word = bytes.load_le64(at)
    while word != 0 {
      decreases word

      set.add(first + at * 8 + word.trailing_zeros())
      word &= word - 1
    }
  }
}
