// The arrays that random sessions run on. Their sizes are worked out from README.md and NOTES.md,
// without the package's layout.

import parity { ChunkBlocks, DiskArray, Options, StripeCount }
import random { Rng }
import ../drives { Drives }
import ../simulator { Rack }
import ./helpers

// Some neighboring stripes.
pub data Span { first: Size, end: Size }

pub data Shape {
  drives: Size,
  chunk_blocks: ChunkBlocks,
  stripes: Size,
  region_stripes: StripeCount,  // As asked for.

  // A session only uses these stripes, so that even in a large array its writes overlap, and fall
  // on the boundaries that matter.
  spans: List<Span>,
}

fn used_throughout(
  drives: Size,
  chunk_blocks: ChunkBlocks,
  stripes: Size,
  region_stripes: StripeCount,
) -> Shape {
  Shape { drives, chunk_blocks, stripes, region_stripes, spans: [Span { first: 0, end: stripes }] }
}

pub fn small(drives: Size) -> Shape {
  used_throughout(drives, helpers.chunk_blocks, helpers.stripes, helpers.region_stripes)
}

// Up to ten drives, so that a sum can take three passes. A region may be larger than the array.
pub fn any_small(seed: Int) -> Shape {
  var rng = random.new(seed)
  used_throughout(3 + rng.below(8), 1 + rng.below(4), 1 + rng.below(7), 1 + rng.below(5))
}

pub const short_last_region = used_throughout(4, chunk_blocks: 3, stripes: 7, region_stripes: 3)

// A rebuild saves its progress every 64 stripes.
pub const long = Shape {
  drives: 3,
  chunk_blocks: 1,
  stripes: 140,
  region_stripes: 3,
  spans: [Span { first: 60, end: 70 }, Span { first: 125, end: 140 }],
}

// The second page starts at block 32,768, which is in the middle of a chunk of stripe 1,820.
pub const two_pages = Shape {
  drives: 7,
  chunk_blocks: 3,
  stripes: 1823,
  region_stripes: 2,
  spans: [Span { first: 1819, end: 1823 }],
}

// One stripe fewer would have regions of one stripe, as asked. These have two, but for the last.
pub const enlarged_regions = Shape {
  drives: 3,
  chunk_blocks: 1,
  stripes: 32_001,
  region_stripes: 1,
  spans: [Span { first: 0, end: 4 }, Span { first: 31_996, end: 32_001 }],
}

pub fn Shape.stripe_blocks(self) -> Size { (@drives - 1) * @chunk_blocks }

fn Shape.region_blocks(self) -> Size {
  max(@region_stripes, @stripes.ceil_div(32_000)) * @stripe_blocks()
}

pub fn Shape.region_of(self, block: Size) -> Size { block / @region_blocks() }

pub fn Shape.blocks_in(self, region: Size) -> Size {
  min(@region_blocks(), @stripes * @stripe_blocks() - region * @region_blocks())
}

// The label, and the pages of the table of lost blocks.
pub fn Shape.metadata_blocks(self) -> Size { 1 + (@stripes * @stripe_blocks()).ceil_div(32_768) }

fn Shape.start_of(self, stripe: Size) -> Size { @metadata_blocks() + stripe * @chunk_blocks }

pub fn Shape.drive_blocks(self) -> Size { @start_of(@stripes) }

pub fn Shape.new_array(self, seed: Int) -> (Rack, DiskArray) {
  var rack = Rack.new(@drives, @drive_blocks(), seed)
  options = Options { chunk_blocks: @chunk_blocks, region_stripes: @region_stripes }
  array = with Drives = edit rack {
    DiskArray.create(List.filled_by(@drives, bay => bay), options)
  }

  expect array.blocks() == @stripes * @stripe_blocks()
  (rack, array)
}

pub fn Shape.used_blocks(self) -> List<Size> {
  var blocks = List<Size>()
  for span in @spans {
    for block in span.first * @stripe_blocks()..span.end * @stripe_blocks() { blocks.push(block) }
  }

  blocks
}

// The first block and the length of a request of up to two stripes.
pub fn Shape.any_blocks(self, edit rng: Rng) -> (Size, Size) {
  span = @spans[rng.below(@spans.size)]
  first = span.first * @stripe_blocks() + rng.below((span.end - span.first) * @stripe_blocks())
  (first, 1 + rng.below(min(span.end * @stripe_blocks() - first, 2 * @stripe_blocks())))
}

// A few stripes, or in a large array sometimes enough to get from its start to one of the spans.
pub fn Shape.any_rebuild_step(self, edit rng: Rng) -> Size {
  span = @spans[rng.below(@spans.size)]
  rng.below(4) + if rng.below(3) == 0 { span.first } else { 0 }
}

pub fn Shape.parity_matches(self, rack: Rack, bays: [Size]) -> Bool {
  @spans.all(span => helpers.add_up_to_zero(rack, bays, @start_of(span.first), @start_of(span.end)))
}
