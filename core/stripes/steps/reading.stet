// Lemmas for the claims in reading.stet. A reader can skip them.

part of reading

// The same rows of the chunks before a piece and after it, as far as `into` has them.
spec fn Piece.earlier(self, stride: Size, into: [u8]) -> Terms {
  require stride > 0, @start <= into.size

  Terms { bytes: into[..@start], start: @start % stride, count: @start / stride, stride }
}

spec fn Piece.later(self, stride: Size, into: [u8]) -> Terms {
  require @start < @end <= min(into.size, @start + stride)

  count = (into.size - @end) / stride
  Terms { bytes: into[@end..], start: stride - (@end - @start), count, stride }
}

// Between them, the chunks in `into` and those from the drives are all but the piece's own.
proof fn neighbors_complete(
  piece: Piece,
  others: Others,
  layout: Layout,
  column: Column,
  into: [u8],
) {
  spec stride = layout.chunk_blocks * block_size
  spec at = column.index_in(layout, piece.block)
  spec before = piece.start / stride
  spec after = (into.size - piece.end) / stride
  spec from_drives = others.total(column, layout.data_chunks())

  require piece.is_within(layout, into.size), piece.has_neighbors(layout, column, into)
  require 0 <= at < piece.end - piece.start
  require others.first_skipped == piece.chunk - before,
    others.end_skipped == piece.chunk + 1 + after

  claim (column.parity
      ^ from_drives
      ^ piece.earlier(stride, into).total(before, at)
      ^ piece.later(stride, into).total(after, at))
    == (column.parity ^ column.total(layout) ^ column.byte(piece.chunk))

  Piece { chunk, start, end, .. } = piece
  earlier = piece.earlier(stride, into)
  later = piece.later(stride, into)

  // The terms before the piece are the chunks just before its own.
  prove every number in 0..before {
    earlier.byte(number, at) == column.byte(chunk - before + number)
  }

  // Those after it are the chunks just after.
  prove every number in 0..after { later.byte(number, at) == column.byte(chunk + 1 + number) }

  terms_add_up(earlier, at, column, chunk - before, before)
  terms_add_up(later, at, column, chunk + 1, after)
  runs_join(column, chunk - before, before + 1, after)
  prove column.run(chunk - before, before + 1)
    == (column.run(chunk - before, before) ^ column.byte(chunk))
  others_complete(others, column, layout)
}

// Where a chunk would start in a read from block `first` of its stripe, which may be before the
// read.
spec fn chunk_start(layout: Layout, first: Int, chunk: Int) -> Int {
  (chunk * layout.chunk_blocks - first % layout.stripe_blocks()) * block_size
}

// Whether this is all that such a read of `size` bytes has of its chunk.
spec fn Piece.is_of(self, layout: Layout, first: Int, size: Int) -> Bool {
  start = chunk_start(layout, first, @chunk)
  @stripe == first / layout.stripe_blocks()
    and @stripe < layout.stripes
    and @chunk < layout.data_chunks()
    and @start == max(0, start)
    and @end == min(size, start + layout.chunk_blocks * block_size)
    and @start < @end
    and (@block - layout.stripe_start(@stripe)) * block_size == @start - start
}

spec fn has_all_but(
  layout: Layout,
  first: Int,
  column: Column,
  missing: Size?,
  into: [u8],
) -> Bool {
  every chunk in 0..layout.data_chunks() {
    at = chunk_start(layout, first, chunk) + column.offset
    if 0 <= at < into.size and missing != chunk { into[at] == column.byte(chunk) }
  }
}

proof fn next_chunk_is_found(layout: Layout, first: Size, chunk: Int, done: Size) {
  spec block = first + done / block_size
  spec row = (done - chunk_start(layout, first, chunk)) / block_size

  require chunk >= 0, block < layout.blocks(), chunk_start(layout, first, chunk + 1) > 0
  require done == max(0, chunk_start(layout, first, chunk))
  require first % layout.stripe_blocks() + done / block_size < layout.stripe_blocks()

  claim layout.place_of(block).stripe == first / layout.stripe_blocks()
  claim layout.place_of(block).chunk == chunk and layout.place_of(block).row == row

  prove first % layout.stripe_blocks() + done / block_size == chunk * layout.chunk_blocks + row
}

proof fn places_follow_chunks(layout: Layout, first: Size, column: Column) {
  require column.stripe == first / layout.stripe_blocks()
  claim every chunk in 0..layout.data_chunks() {
    column.place_in(layout, chunk, first) == chunk_start(layout, first, chunk) + column.offset
  }
}

proof fn piece_fits(piece: Piece, layout: Layout, first: Size, column: Column, into: [u8]) {
  require piece.is_of(layout, first, into.size),
    column.stripe == piece.stripe,
    column.is_sound(layout)
  require first % layout.stripe_blocks() * block_size + into.size
    <= layout.stripe_blocks() * block_size
  require has_all_but(layout, first, column, piece.chunk, into)
  claim piece.is_within(layout, into.size) and piece.has_neighbors(layout, column, into)
  claim piece.start + column.index_in(layout, piece.block)
    == chunk_start(layout, first, piece.chunk) + column.offset
  claim (column.parity ^ column.total(layout) ^ column.byte(piece.chunk))
    == column.byte(piece.chunk)
  claim every chunk in 0..layout.data_chunks() {
    chunk == piece.chunk
      or not (piece.start <= chunk_start(layout, first, chunk) + column.offset < piece.end)
  }
}

// A part of a read that's all in one stripe has none of the other stripes' columns.
proof fn stripes_join(
  layout: Layout,
  column: Column,
  first: Size,
  into: [u8],
  done: Size,
  end: Size,
) {
  spec block = first + done / block_size
  spec stripe = block / layout.stripe_blocks()

  require column.is_sound(layout), done <= end <= into.size, done % block_size == 0
  require end - done <= (layout.stripe_blocks() - block % layout.stripe_blocks()) * block_size
  require column.is_in(layout, first, into[..done])
  require column.stripe != stripe or column.is_in(layout, block, into[done..end])

  claim column.is_in(layout, first, into[..end])
}
