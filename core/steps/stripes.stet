// Lemmas for the claims in stripes.stet. A reader can skip them.

part of stripes

// The sum of the operands that have been read, and not yet added.
spec fn waiting(operands: [u8], count: Size, size: Size, at: Int) -> u8 {
  opaque
  Terms { bytes: operands, count, stride: size }.total(count, at)
}

proof fn regroup(a: u8, b: u8, c: u8) { claim (a ^ (b ^ c)) == ((a ^ b) ^ c) }

proof fn runs_join(column: Column, first: Int, count: Int, more: Int) {
  require count >= 0, more >= 0
  decreases more
  claim column.run(first, count + more)
    == (column.run(first, count) ^ column.run(first + count, more))

  if more > 0 {
    runs_join(column, first, count, more - 1)
    regroup(
      column.run(first, count),
      column.run(first + count, more - 1),
      column.byte(first + count + more - 1),
    )
  }
}

proof fn terms_add_up(terms: Terms, at: Int, column: Column, first: Int, count: Int) {
  require every number in 0..count { terms.byte(number, at) == column.byte(first + number) }
  decreases count
  claim terms.total(count, at) == column.run(first, count)

  if count > 0 { terms_add_up(terms, at, column, first, count - 1) }
}

proof fn cancel(parity: u8, others: u8, skipped: u8) {
  claim (parity ^ (others ^ skipped) ^ skipped) == (parity ^ others)
  claim (parity ^ (others ^ skipped) ^ parity) == (skipped ^ others)
}

proof fn others_are_the_rest(others: Others, column: Column, end: Int) {
  require others.first_skipped <= others.end_skipped, end >= 0
  decreases end
  claim others.total(column, end)
    == (column.run(0, min(end, others.first_skipped))
      ^ column.run(others.end_skipped, end - others.end_skipped))

  if end > 0 {
    others_are_the_rest(others, column, end - 1)
    regroup(
      column.run(0, others.first_skipped),
      column.run(others.end_skipped, end - 1 - others.end_skipped),
      column.byte(end - 1),
    )
  }
}

proof fn others_complete(others: Others, column: Column, layout: Layout) {
  require others.first_skipped <= others.end_skipped <= layout.data_chunks()
  claim column.total(layout)
    == (others.total(column, layout.data_chunks())
      ^ column.run(others.first_skipped, others.end_skipped - others.first_skipped))

  others_are_the_rest(others, column, layout.data_chunks())
  runs_join(column, 0, others.first_skipped, others.end_skipped - others.first_skipped)
  runs_join(column, 0, others.end_skipped, layout.data_chunks() - others.end_skipped)
}

// The same rows of the chunks before a piece and after it, as far as `into` has them.
spec fn Piece.earlier(self, stride: Size, into: [u8]) -> Terms {
  require stride > 0, @start <= into.size

  Terms { bytes: into[..@start], start: @start % stride, count: @start / stride, stride }
}

spec fn Piece.later(self, stride: Size, into: [u8]) -> Terms {
  require @start < @end <= min(into.size, @start + stride)

  count = (into.size - @end) / stride
  Terms { bytes: into[@end..], start: stride - (@end - @start), count, stride }
}

// Between them, the chunks in `into` and those from the drives are all but the piece's own.
proof fn neighbors_complete(
  piece: Piece,
  others: Others,
  layout: Layout,
  column: Column,
  into: [u8],
) {
  spec stride = layout.chunk_blocks * block_size
  spec at = column.index_in(layout, piece.block)
  spec before = piece.start / stride
  spec after = (into.size - piece.end) / stride
  spec from_drives = others.total(column, layout.data_chunks())

  require piece.is_within(layout, into.size), piece.has_neighbors(layout, column, into)
  require 0 <= at < piece.end - piece.start
  require others.first_skipped == piece.chunk - before,
    others.end_skipped == piece.chunk + 1 + after

  claim (column.parity
      ^ from_drives
      ^ piece.earlier(stride, into).total(before, at)
      ^ piece.later(stride, into).total(after, at))
    == (column.parity ^ column.total(layout) ^ column.byte(piece.chunk))

  Piece { chunk, start, end, .. } = piece
  earlier = piece.earlier(stride, into)
  later = piece.later(stride, into)

  // The terms before the piece are the chunks just before its own.
  prove every number in 0..before {
    earlier.byte(number, at) == column.byte(chunk - before + number)
  }

  // Those after it are the chunks just after.
  prove every number in 0..after { later.byte(number, at) == column.byte(chunk + 1 + number) }

  terms_add_up(earlier, at, column, chunk - before, before)
  terms_add_up(later, at, column, chunk + 1, after)
  runs_join(column, chunk - before, before + 1, after)
  prove column.run(chunk - before, before + 1)
    == (column.run(chunk - before, before) ^ column.byte(chunk))
  others_complete(others, column, layout)
}

spec fn Change.has_terms(self, terms: Terms, column: Column) -> Bool {
  at = column.offset - @band.first_row * block_size
  every number in 0..@band.end_chunk - @band.first_chunk {
    terms.byte(number, at) == @byte_after(column, @band.first_chunk + number)
  }
}

proof fn others_are_kept(others: Others, column: Column, after: Column, end: Int) {
  require every chunk in 0..end {
    others.first_skipped <= chunk < others.end_skipped or after.byte(chunk) == column.byte(chunk)
  }

  decreases end
  claim others.total(after, end) == others.total(column, end)

  if end > 0 { others_are_kept(others, column, after, end - 1) }
}

proof fn recomputing_works(change: Change, others: Others, terms: Terms, column: Column) {
  spec (layout, band) = (change.layout, change.band)
  spec at = column.offset - band.first_row * block_size

  require change.is_within(layout), change.has_terms(terms, column)
  require others.first_skipped == band.first_chunk, others.end_skipped == band.end_chunk

  claim change.applied_to(column).total(layout)
    == (terms.total(band.end_chunk - band.first_chunk, at)
      ^ others.total(column, layout.data_chunks()))

  after = change.applied_to(column)
  terms_add_up(terms, at, after, band.first_chunk, band.end_chunk - band.first_chunk)
  others_are_kept(others, column, after, layout.data_chunks())
  others_complete(others, after, layout)
}

// What the band's first `count` chunks change in the parity.
spec fn Change.difference(self, column: Column, count: Int) -> u8 {
  if count <= 0 { return 0 }
  chunk = @band.first_chunk + count - 1
  @difference(column, count - 1) ^ (column.byte(chunk) ^ @byte_after(column, chunk))
}

proof fn updating_works(change: Change, column: Column, end: Int) {
  spec band = change.band

  require change.is_within(change.layout), 0 <= end <= change.layout.data_chunks()
  decreases end

  claim change.applied_to(column).run(0, end)
    == (column.run(0, end) ^ change.difference(column, min(end, band.end_chunk) - band.first_chunk))

  if end > 0 {
    updating_works(change, column, end - 1)
    difference = change.difference(column, min(end - 1, band.end_chunk) - band.first_chunk)
    byte_cancels(
      column.run(0, end - 1),
      difference,
      column.byte(end - 1),
      change.byte_after(column, end - 1),
    )
  }
}

proof fn byte_cancels(sum: u8, difference: u8, was: u8, now: u8) {
  claim (sum ^ difference ^ now) == (sum ^ was ^ (difference ^ (was ^ now)))
  claim (sum ^ difference ^ was) == (sum ^ was ^ difference)
}

// Where a chunk would start in a read from block `first` of its stripe, which may be before the
// read.
spec fn chunk_start(layout: Layout, first: Int, chunk: Int) -> Int {
  (chunk * layout.chunk_blocks - first % layout.stripe_blocks()) * block_size
}

// Whether this is all that such a read of `size` bytes has of its chunk.
spec fn Piece.is_of(self, layout: Layout, first: Int, size: Int) -> Bool {
  start = chunk_start(layout, first, @chunk)
  @stripe == first / layout.stripe_blocks()
    and @stripe < layout.stripes
    and @chunk < layout.data_chunks()
    and @start == max(0, start)
    and @end == min(size, start + layout.chunk_blocks * block_size)
    and @start < @end
    and (@block - layout.stripe_start(@stripe)) * block_size == @start - start
}

spec fn has_all_but(
  layout: Layout,
  first: Int,
  column: Column,
  missing: Size?,
  into: [u8],
) -> Bool {
  every chunk in 0..layout.data_chunks() {
    at = chunk_start(layout, first, chunk) + column.offset
    if 0 <= at < into.size and missing != chunk { into[at] == column.byte(chunk) }
  }
}

proof fn next_chunk_is_found(layout: Layout, first: Size, chunk: Int, done: Size) {
  spec block = first + done / block_size
  spec row = (done - chunk_start(layout, first, chunk)) / block_size

  require chunk >= 0, block < layout.blocks(), chunk_start(layout, first, chunk + 1) > 0
  require done == max(0, chunk_start(layout, first, chunk))
  require first % layout.stripe_blocks() + done / block_size < layout.stripe_blocks()

  claim layout.place_of(block).stripe == first / layout.stripe_blocks()
  claim layout.place_of(block).chunk == chunk and layout.place_of(block).row == row

  prove first % layout.stripe_blocks() + done / block_size == chunk * layout.chunk_blocks + row
}

proof fn places_follow_chunks(layout: Layout, first: Size, column: Column) {
  require column.stripe == first / layout.stripe_blocks()
  claim every chunk in 0..layout.data_chunks() {
    column.place_in(layout, chunk, first) == chunk_start(layout, first, chunk) + column.offset
  }
}

proof fn piece_fits(piece: Piece, layout: Layout, first: Size, column: Column, into: [u8]) {
  require piece.is_of(layout, first, into.size),
    column.stripe == piece.stripe,
    column.is_sound(layout)
  require first % layout.stripe_blocks() * block_size + into.size
    <= layout.stripe_blocks() * block_size
  require has_all_but(layout, first, column, piece.chunk, into)
  claim piece.is_within(layout, into.size) and piece.has_neighbors(layout, column, into)
  claim piece.start + column.index_in(layout, piece.block)
    == chunk_start(layout, first, piece.chunk) + column.offset
  claim (column.parity ^ column.total(layout) ^ column.byte(piece.chunk))
    == column.byte(piece.chunk)
  claim every chunk in 0..layout.data_chunks() {
    chunk == piece.chunk
      or not (piece.start <= chunk_start(layout, first, chunk) + column.offset < piece.end)
  }
}

// A part of a read that's all in one stripe has none of the other stripes' columns.
proof fn stripes_join(
  layout: Layout,
  column: Column,
  first: Size,
  into: [u8],
  done: Size,
  end: Size,
) {
  spec block = first + done / block_size
  spec stripe = block / layout.stripe_blocks()

  require column.is_sound(layout), done <= end <= into.size, done % block_size == 0
  require end - done <= (layout.stripe_blocks() - block % layout.stripe_blocks()) * block_size
  require column.is_in(layout, first, into[..done])
  require column.stripe != stripe or column.is_in(layout, block, into[done..end])

  claim column.is_in(layout, first, into[..end])
}
