// Where everything goes on the drives.
//
// Each drive starts with its label and a copy of the table of lost blocks. The rest is cut into
// chunks, and a stripe is one chunk from each drive: one of parity, and the others of data. A
// drive's place in the array is its slot. With four drives, the chunks of data are in this order:
//
//   slot        0  1  2  3
//   stripe 0    0  1  2  P
//   stripe 1    4  5  P  3
//   stripe 2    8  P  6  7

import ../drives { block_size }

// The upper limits are those of the label's fields.
pub type DriveCount = Int where 3 <= it <= 0xff
pub type ChunkBlocks = Int where 1 <= it <= 0xffff
pub type StripeCount = Int where 1 <= it <= 0xffff_ffff

pub const label_block = 0
pub const lost_table_block = 1

// One block of the table of lost blocks is a page, and has a bit for each of this many.
pub const page_bits = block_size * 8

// The write-intent bitmap has a bit for each region, and has to fit in the label.
pub const max_regions = 32_000

pub data Layout {
  drives: DriveCount,
  chunk_blocks: ChunkBlocks,
  stripes: StripeCount,
  region_stripes: StripeCount,
}

// Returns the layout with the most stripes that drives of this size can hold, if they hold any.
// Regions are made larger than asked if there would be too many for the bitmap.
pub fn Layout.fit(
  drives: DriveCount,
  chunk_blocks: ChunkBlocks,
  region_stripes: StripeCount,
  drive_blocks: Size,
) -> Layout? {
  claim if result is some(layout) {
    layout.drive_blocks() <= drive_blocks and layout.regions() <= max_regions
  }

  // The table's size depends on the stripes, so search for the last count that fits.
  var best: Layout? = none, low = 1, high = 0xffff_ffff
  while low <= high {
    decreases high - low + 1

    stripes = (low + high) / 2
    layout = Layout {
      drives,
      chunk_blocks,
      stripes,
      region_stripes: max(region_stripes, stripes.ceil_div(max_regions)),
    }

    if layout.drive_blocks() <= drive_blocks {
      best = layout
      low = stripes + 1
    } else {
      high = stripes - 1
    }
  }

  best
}

pub fn Layout.data_chunks(self) -> Size {
  // Other claims are stated with this, so a slip here mustn't go unnoticed.
  claim result + 1 == @drives

  @drives - 1
}

// How many blocks of data there are in a stripe, in a region and in the whole array.
pub fn Layout.stripe_blocks(self) -> Size { @data_chunks() * @chunk_blocks }
pub fn Layout.region_blocks(self) -> Size { @region_stripes * @stripe_blocks() }
pub fn Layout.blocks(self) -> Size { @stripes * @stripe_blocks() }

pub fn Layout.regions(self) -> Size { @stripes.ceil_div(@region_stripes) }
pub fn Layout.lost_pages(self) -> Size { @blocks().ceil_div(page_bits) }

// The block at which a stripe's chunk starts, which is the same on every drive.
pub fn Layout.stripe_start(self, stripe: Size) -> Size {
  lost_table_block + @lost_pages() + stripe * @chunk_blocks
}

// The stripe that a block of a drive is in, which is negative for the metadata.
pub spec fn Layout.stripe_at(self, block: Int) -> Int {
  (block - lost_table_block - @lost_pages()).floor_div(@chunk_blocks)
}

// How many blocks the array uses on each drive.
pub fn Layout.drive_blocks(self) -> Size { @stripe_start(@stripes) }

// How many blocks a drive needs to be the array's journal.
pub fn Layout.min_journal_blocks(self) -> Size { 2 * @stripe_blocks() + 8 }

pub fn Layout.parity_slot(self, stripe: Size) -> Size {
  claim result < @drives

  @drives - 1 - stripe % @drives
}

// The slot that has a stripe's nth chunk of data.
pub fn Layout.data_slot(self, stripe: Size, chunk: Size) -> Size {
  require chunk < @data_chunks()
  claim result < @drives and result != @parity_slot(stripe)

  slot = @parity_slot(stripe) + 1 + chunk
  if slot < @drives { slot } else { slot - @drives }
}

// Which of a stripe's chunks of data a slot has, or none if it has the parity.
pub fn Layout.chunk_in(self, stripe: Size, slot: Size) -> Size? {
  require slot < @drives
  claim (result is none) == (slot == @parity_slot(stripe))
  claim if result is some(chunk) { chunk < @data_chunks() and @data_slot(stripe, chunk) == slot }

  parity = @parity_slot(stripe)
  if slot == parity { return none }
  if slot > parity { slot - parity - 1 } else { slot + @drives - parity - 1 }
}

// A block of data, by its stripe, its chunk in that stripe and its row in that chunk.
pub data Place { stripe: Size, chunk: Size, row: Size }

pub fn Layout.place_of(self, block: Size) -> Place {
  require block < @blocks()
  claim result.stripe < @stripes and result.chunk < @data_chunks() and result.row < @chunk_blocks
  claim @block_at(result) == block

  offset = block % @stripe_blocks()
  Place {
    stripe: block / @stripe_blocks(),
    chunk: offset / @chunk_blocks,
    row: offset % @chunk_blocks,
  }
}

pub fn Layout.block_at(self, place: Place) -> Size {
  place.stripe * @stripe_blocks() + place.chunk * @chunk_blocks + place.row
}

// The slot that holds a block of data, and the block's number on that drive.
pub spec fn Layout.home_of(self, block: Size) -> (Int, Int) {
  place = @place_of(block)
  (@data_slot(place.stripe, place.chunk), @stripe_start(place.stripe) + place.row)
}

// Writing a block of audio can't overwrite another, or the metadata, or run off the drive.
pub proof fn blocks_have_homes_of_their_own(layout: Layout, block: Size, other: Size) {
  require block < layout.blocks(), other < layout.blocks(), block != other
  claim layout.home_of(block) != layout.home_of(other)
  claim lost_table_block + layout.lost_pages() <= layout.home_of(block).1 < layout.drive_blocks()
}

// No drive has the parity twice before every drive has had it once.
pub proof fn parity_rotates(layout: Layout, stripe: Size, later: Size) {
  require stripe < later < stripe + layout.drives
  claim layout.parity_slot(stripe) != layout.parity_slot(later)
}

// Whether `size` bytes from block `first` are some number of full stripes.
pub spec fn Layout.is_full_stripes(self, first: Int, size: Int) -> Bool {
  first % @stripe_blocks() == 0 and (first + size / block_size) % @stripe_blocks() == 0
}

pub proof fn blocks_end_in_a_stripe(layout: Layout, end: Size) {
  require end <= layout.blocks()
  claim end.ceil_div(layout.stripe_blocks()) <= layout.stripes
}

// Whether a region has any of the blocks `first..end`.
pub spec fn Layout.overlaps(self, region: Int, first: Int, end: Int) -> Bool {
  opaque
  max(first, region * @region_blocks()) < min(end, (region + 1) * @region_blocks())
}

// The regions that a range of blocks reaches are those of the stripes that it reaches.
pub proof fn regions_cover_stripes(layout: Layout, first: Size, end: Size) {
  spec stripe_blocks = layout.stripe_blocks()
  spec region_blocks = layout.region_blocks()

  require first < end

  claim every stripe in first / stripe_blocks..end.ceil_div(stripe_blocks) {
    first / region_blocks <= stripe / layout.region_stripes < end.ceil_div(region_blocks)
  } by {
    region = stripe / layout.region_stripes
    mul_monotonic(region * layout.region_stripes, stripe, stripe_blocks)

    // The range reaches the stripe.
    prove first < (stripe + 1) * stripe_blocks and stripe * stripe_blocks < end

    // So it reaches the region around that.
    prove first < (region + 1) * region_blocks and region * region_blocks < end
  }

  claim every region: Size {
    (first / region_blocks <= region < end.ceil_div(region_blocks))
      == layout.overlaps(region, first, end)
  } by {
    prove (first / region_blocks <= region) == (first < (region + 1) * region_blocks)
    prove (region < end.ceil_div(region_blocks)) == (region * region_blocks < end)
  }
}

// The blocks that a slot has of a stripe are one chunk's, or none if it has the parity.
pub proof fn slots_hold_runs(layout: Layout, stripe: Size, slot: Size) {
  require stripe < layout.stripes
  claim every block: Size {
    (block < layout.blocks()
        and block / layout.stripe_blocks() == stripe
        and layout.home_of(block).0 == slot)
      == (slot < layout.drives
        and layout.chunk_in(stripe, slot) is some(chunk)
        and 0 <= block - layout.block_at(Place { stripe, chunk, row: 0 }) < layout.chunk_blocks)
  } by {
    if slot < layout.drives and layout.chunk_in(stripe, slot) is some(chunk) {
      row = block - layout.block_at(Place { stripe, chunk, row: 0 })
      if 0 <= row < layout.chunk_blocks { places_are_unique(layout, Place { stripe, chunk, row }) }
    }
  }
}

pub proof fn places_are_unique(layout: Layout, place: Place) {
  require place.stripe < layout.stripes,
    place.chunk < layout.data_chunks(),
    place.row < layout.chunk_blocks
  claim layout.block_at(place) < layout.blocks()
  claim layout.block_at(place) / layout.stripe_blocks() == place.stripe
  claim layout.place_of(layout.block_at(place)) == place

  mul_monotonic(place.chunk + 1, layout.data_chunks(), layout.chunk_blocks)
}
