// Words for claims about what's read from a stripe and written to it. None of this is compiled.
//
// A proof can't know what the drives hold. So a claim says that for every column that the reads
// agree with, the answer is right for that column.

import ../drives { block_size }
import ./layout { Layout }
import ./members { Members }

// One byte from each of a stripe's chunks, all at the same offset in their chunk.
pub spec data Column { stripe: u32, offset: Size, parity: u8, chunks: List<u8> }

pub spec fn Column.byte(self, chunk: Int) -> u8 {
  opaque
  @chunks.get(chunk) else 0
}

// The sum of `count` chunks of data from `first` on, each taken once.
pub spec fn Column.run(self, first: Int, count: Int) -> u8 {
  if count <= 0 { 0 } else { @run(first, count - 1) ^ @byte(first + count - 1) }
}

// The parity that the column's data should have.
pub spec fn Column.total(self, layout: Layout) -> u8 { @run(0, layout.data_chunks()) }

// Where the column's byte is, in a request that starts at this block of a drive.
pub spec fn Column.index_in(self, layout: Layout, block: Int) -> Int {
  opaque
  (layout.stripe_start(@stripe) - block) * block_size + @offset
}

// Where a chunk's byte is, in audio that starts at this block of the array.
pub spec fn Column.place_in(self, layout: Layout, chunk: Int, first: Int) -> Int {
  opaque
  ((@stripe * layout.data_chunks() + chunk) * layout.chunk_blocks - first) * block_size + @offset
}

// What the drive in a slot holds.
pub spec fn Column.in_slot(self, layout: Layout, slot: Size) -> u8 {
  if slot < layout.drives and layout.chunk_in(@stripe, slot) is some(chunk) {
    @byte(chunk)
  } else {
    @parity
  }
}

// The sum of what all the other slots hold, which is what this one needs for the parity to match.
pub spec fn Column.rest_of(self, layout: Layout, slot: Size) -> u8 {
  @parity ^ @total(layout) ^ @in_slot(layout, slot)
}

pub spec fn Column.is_sound(self, layout: Layout) -> Bool {
  @offset < layout.chunk_blocks * block_size and @parity == @total(layout)
}

// Whether audio that starts at this block of the array has each of the column's bytes that it
// reaches.
pub spec fn Column.is_in(self, layout: Layout, first: Int, audio: [u8]) -> Bool {
  every chunk in 0..layout.data_chunks() {
    at = @place_in(layout, chunk, first)
    if 0 <= at < audio.size { audio[at] == @byte(chunk) }
  }
}

// Each read so far that covered the column gave its byte.
pub spec fn reads_agree(layout: Layout, column: Column) -> Bool {
  every Members.read(_, slot, block, bytes) returned is_read {
    at = column.index_in(layout, block)
    if is_read and 0 <= at < bytes.size { bytes[at] == column.in_slot(layout, slot) }
  }
}
