// Lemmas for the claims in stripes.stet. A reader can skip them.

part of stripes

// The sum of the operands that have been read, and not yet added.
spec fn waiting(operands: [u8], count: Size, size: Size, at: Int) -> u8 {
  opaque
  Terms { bytes: operands, count, stride: size }.total(count, at)
}

proof fn regroup(a: u8, b: u8, c: u8) { claim (a ^ (b ^ c)) == ((a ^ b) ^ c) }

proof fn runs_join(column: Column, first: Int, count: Int, more: Int) {
  require count >= 0, more >= 0
  decreases more
  claim column.run(first, count + more)
    == (column.run(first, count) ^ column.run(first + count, more))

  if more > 0 {
    runs_join(column, first, count, more - 1)
    regroup(
      column.run(first, count),
      column.run(first + count, more - 1),
      column.byte(first + count + more - 1),
    )
  }
}

proof fn terms_add_up(terms: Terms, at: Int, column: Column, first: Int, count: Int) {
  require every number in 0..count { terms.byte(number, at) == column.byte(first + number) }
  decreases count
  claim terms.total(count, at) == column.run(first, count)

  if count > 0 { terms_add_up(terms, at, column, first, count - 1) }
}

proof fn cancel(parity: u8, others: u8, skipped: u8) {
  claim (parity ^ (others ^ skipped) ^ skipped) == (parity ^ others)
  claim (parity ^ (others ^ skipped) ^ parity) == (skipped ^ others)
}

proof fn others_are_the_rest(others: Others, column: Column, end: Int) {
  require others.first_skipped <= others.end_skipped, end >= 0
  decreases end
  claim others.total(column, end)
    == (column.run(0, min(end, others.first_skipped))
      ^ column.run(others.end_skipped, end - others.end_skipped))

  if end > 0 {
    others_are_the_rest(others, column, end - 1)
    regroup(
      column.run(0, others.first_skipped),
      column.run(others.end_skipped, end - 1 - others.end_skipped),
      column.byte(end - 1),
    )
  }
}

proof fn others_complete(others: Others, column: Column, layout: Layout) {
  require others.first_skipped <= others.end_skipped <= layout.drives - 1
  claim column.total(layout)
    == (others.total(column, layout.drives - 1)
      ^ column.run(others.first_skipped, others.end_skipped - others.first_skipped))

  others_are_the_rest(others, column, layout.drives - 1)
  runs_join(column, 0, others.first_skipped, others.end_skipped - others.first_skipped)
  runs_join(column, 0, others.end_skipped, layout.drives - 1 - others.end_skipped)
}

// The same rows of the chunks before a piece and after it, as far as `into` has them.
spec fn Piece.earlier(self, stride: Size, into: [u8]) -> Terms {
  require stride > 0, @start <= into.size

  Terms { bytes: into[..@start], start: @start % stride, count: @start / stride, stride }
}

spec fn Piece.later(self, stride: Size, into: [u8]) -> Terms {
  require @start < @end <= min(into.size, @start + stride)

  count = (into.size - @end) / stride
  Terms { bytes: into[@end..], start: stride - (@end - @start), count, stride }
}

// Between them, the chunks in `into` and those from the drives are all but the piece's own.
proof fn neighbors_complete(
  piece: Piece,
  others: Others,
  layout: Layout,
  column: Column,
  into: [u8],
) {
  spec stride = layout.chunk_blocks * block_size
  spec at = column.index_in(layout, piece.block)
  spec before = piece.start / stride
  spec after = (into.size - piece.end) / stride
  spec from_drives = others.total(column, layout.drives - 1)

  require piece.is_within(layout, into.size), piece.has_neighbors(layout, column, into)
  require 0 <= at < piece.end - piece.start
  require others.first_skipped == piece.chunk - before,
    others.end_skipped == piece.chunk + 1 + after

  claim (column.parity
      ^ from_drives
      ^ piece.earlier(stride, into).total(before, at)
      ^ piece.later(stride, into).total(after, at))
    == (column.parity ^ column.total(layout) ^ column.byte(piece.chunk))

  Piece { chunk, start, end, .. } = piece
  earlier = piece.earlier(stride, into)
  later = piece.later(stride, into)
  prove chunk + 1 + after <= layout.drives - 1
  prove every number in 0..before {
    earlier.byte(number, at) == column.byte(chunk - before + number)
  } by {
    prove start % stride + number * stride == start + (chunk - before + number - chunk) * stride
    prove start % stride + number * stride + at < start
  }

  prove every number in 0..after { later.byte(number, at) == column.byte(chunk + 1 + number) } by {
    prove stride + number * stride == (chunk + 1 + number - chunk) * stride
    prove stride + number * stride <= into.size - end
  }

  terms_add_up(earlier, at, column, chunk - before, before)
  terms_add_up(later, at, column, chunk + 1, after)
  runs_join(column, chunk - before, before + 1, after)
  prove column.run(chunk - before, before + 1)
    == (column.run(chunk - before, before) ^ column.byte(chunk))
  others_complete(others, column, layout)
  middle_cancels(
    column.parity,
    from_drives,
    column.run(chunk - before, before),
    column.byte(chunk),
    column.run(chunk + 1, after),
  )
}

proof fn middle_cancels(parity: u8, others: u8, earlier: u8, middle: u8, later: u8) {
  claim (parity ^ others ^ earlier ^ later)
    == (parity ^ (others ^ (earlier ^ middle ^ later)) ^ middle)
}
