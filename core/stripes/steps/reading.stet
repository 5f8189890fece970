// Lemmas for the claims in reading.stet. A reader can skip them.

part of reading

// The same rows of the chunks before a piece and after it, as far as `into` has them.
spec fn Piece.earlier(self, stride: Size, into: [u8]) -> Terms {
  require stride > 0, @start <= into.size

  Terms { bytes: into[..@start], start: @start % stride, count: @start / stride, stride }
}

spec fn Piece.later(self, stride: Size, into: [u8]) -> Terms {
  require @start < @end <= min(into.size, @start + stride)

  count = (into.size - @end) / stride
  Terms { bytes: into[@end..], start: stride - (@end - @start), count, stride }
}

// Between them, the chunks in `into` and those from the drives are all but the piece's own.
proof fn neighbors_complete(
  piece: Piece,
  others: Others,
  layout: Layout,
  column: Column,
  into: [u8],
) {
  spec stride = layout.chunk_blocks * block_size
  spec at = column.index_in(layout, piece.block)
  spec before = piece.start / stride
  spec after = (into.size - piece.end) / stride
  spec from_drives = others.total(column, layout.data_chunks())

  require piece.is_within(layout, into.size), piece.has_neighbors(layout, column, into)
  require 0 <= at < piece.end - piece.start
  require others.first_skipped == piece.chunk - before,
    others.end_skipped == piece.chunk + 1 + after

  claim (column.parity
      ^ from_drives
      ^ piece.earlier(stride, into).total(before, at)
      ^ piece.later(stride, into).total(after, at))
    == (column.parity ^ column.total(layout) ^ column.byte(piece.chunk))

  Piece { chunk, start, end, .. } = piece
  earlier = piece.earlier(stride, into)
  later = piece.later(stride, into)

  // The terms before the piece are the chunks just before its own.
  prove every number in 0..before {
    earlier.byte(number, at) == column.byte(chunk - before + number)
  }

  // Those after it are the chunks just after.
  prove every number in 0..after { later.byte(number, at) == column.byte(chunk + 1 + number) }

  terms_add_up(earlier, at, column, chunk - before, before)
  terms_add_up(later, at, column, chunk + 1, after)
  runs_join(column, chunk - before, before + 1, after)
  prove column.run(chunk - before, before + 1)
    == (column.run(chunk - before, before) ^ column.byte(chunk))
  others_complete(others, column, layout)
}

// Where a chunk would start in a read from block `first` of its stripe, which may be before the
// read.
spec fn chunk_start(layout: Layout, first: Int, chunk: Int) -> Int {
  (chunk * layout.chunk_blocks - first % layout.stripe_blocks()) * block_size
}

// Whether this is all that such a read of `size` bytes has of its chunk.
spec fn Piece.is_of(self, layout: Layout, first: Int, size: Int) -> Bool {
  start = chunk_start(layout, first, @chunk)
  @stripe == first / layout.stripe_blocks()
    and @stripe < layout.stripes
    and @chunk < layout.data_chunks()
    and @start == max(0, start)
    and @end == min(size, start + layout.chunk_blocks * block_size)
    and @start < @end
    and (@block - layout.stripe_start(@stripe)) * block_size == @start - start
}

spec fn Piece.is_missing(self, members: Members, first: Int, size: Int) -> Bool {
  layout = members.state.layout
  @is_of(layout, first, size) and members.missing_slot(@stripe) == layout.data_slot(@stripe, @chunk)
}

// Whether such a read has done just the bytes that come before this chunk.
spec fn is_at_chunk(layout: Layout, first: Int, size: Int, done: Int, chunk: Int) -> Bool {
  done == min(size, max(0, chunk_start(layout, first, chunk))) and done % block_size == 0
}

// Whether the first `done` bytes have all that the read wants of the chunks below `end`, but for
// the missing one.
spec fn has_chunks_below(
  layout: Layout,
  first: Int,
  end: Int,
  missing: Size?,
  done: Int,
  into: [u8],
) -> Bool {
  every column: Column {
    if column.stripe == first / layout.stripe_blocks()
        and column.is_sound(layout)
        and reads_agree(layout, column) {
      every chunk in 0..end {
        at = chunk_start(layout, first, chunk) + column.offset
        if 0 <= at < into.size and missing != chunk { at < done and into[at] == column.byte(chunk) }
      }
    }
  }
}

spec fn has_all_but(
  layout: Layout,
  first: Int,
  column: Column,
  missing: Size?,
  into: [u8],
) -> Bool {
  every chunk in 0..layout.data_chunks() {
    at = chunk_start(layout, first, chunk) + column.offset
    if 0 <= at < into.size and missing != chunk { into[at] == column.byte(chunk) }
  }
}

proof fn next_chunk_is_found(layout: Layout, first: Size, chunk: Int, done: Size) {
  spec block = first + done / block_size
  spec row = (done - chunk_start(layout, first, chunk)) / block_size

  require chunk >= 0, block < layout.blocks(), chunk_start(layout, first, chunk + 1) > 0
  require done == max(0, chunk_start(layout, first, chunk))
  require first % layout.stripe_blocks() + done / block_size < layout.stripe_blocks()

  claim layout.place_of(block).stripe == first / layout.stripe_blocks()
  claim layout.place_of(block).chunk == chunk and layout.place_of(block).row == row

  prove first % layout.stripe_blocks() + done / block_size == chunk * layout.chunk_blocks + row
}

// The read has reached the next chunk of its stripe.
proof fn piece_is_next(
  layout: Layout,
  first: Size,
  size: Size,
  done: Size,
  chunk: Int,
  piece: Piece,
) {
  require chunk >= 0, chunk_start(layout, first, chunk + 1) > 0
  require done < size, size % block_size == 0, is_at_chunk(layout, first, size, done, chunk)
  require first % layout.stripe_blocks() + size / block_size <= layout.stripe_blocks()
  require first + done / block_size < layout.blocks()
  require piece == piece_at(layout, first, size, done)

  claim piece.chunk == chunk and piece.start == done and piece.is_of(layout, first, size)
  claim layout.chunk_in(piece.stripe, layout.data_slot(piece.stripe, piece.chunk)) == piece.chunk
  claim every column: Column {
    if column.stripe == piece.stripe {
      column.index_in(layout, piece.block)
        == chunk_start(layout, first, chunk) + column.offset - done
    }
  }

  next_chunk_is_found(layout, first, chunk, done)
}

proof fn piece_fits(piece: Piece, layout: Layout, first: Size, column: Column, into: [u8]) {
  require piece.is_of(layout, first, into.size),
    column.stripe == piece.stripe,
    column.is_sound(layout)
  require first % layout.stripe_blocks() * block_size + into.size
    <= layout.stripe_blocks() * block_size
  require has_all_but(layout, first, column, piece.chunk, into)
  claim piece.is_within(layout, into.size) and piece.has_neighbors(layout, column, into)
  claim piece.start + column.index_in(layout, piece.block)
    == chunk_start(layout, first, piece.chunk) + column.offset
  claim (column.parity ^ column.total(layout) ^ column.byte(piece.chunk))
    == column.byte(piece.chunk)
  claim every chunk in 0..layout.data_chunks() {
    chunk == piece.chunk
      or not (piece.start <= chunk_start(layout, first, chunk) + column.offset < piece.end)
  }
}

// What `read_present` left in `partial` is what `work_out` needs, and with the missing piece it's
// all there.
proof fn stripe_is_complete(
  layout: Layout,
  first: Size,
  missing: Piece?,
  partial: [u8],
  into: [u8],
) {
  require partial.size == into.size
  require first % layout.stripe_blocks() * block_size + into.size
    <= layout.stripe_blocks() * block_size
  require if missing is some(piece) { piece.is_of(layout, first, into.size) }
  require every at in 0..into.size {
    (missing is some(piece) and piece.start <= at < piece.end) or into[at] == partial[at]
  }

  claim every column: Column {
    if column.stripe == first / layout.stripe_blocks()
        and column.is_sound(layout)
        and has_all_but(layout, first, column, missing?.chunk, partial)
        and (if missing is some(piece) { piece.is_worked_out(layout, column, partial, into) }) {
      column.is_in(layout, first, into)
    }
  } by {
    if missing is some(piece) { piece_fits(piece, layout, first, column, partial) }
  }
}

// A part of a read that's all in one stripe has none of the other stripes' columns.
proof fn stripes_join(
  layout: Layout,
  column: Column,
  first: Size,
  into: [u8],
  done: Size,
  end: Size,
) {
  spec block = first + done / block_size
  spec stripe = block / layout.stripe_blocks()

  require column.is_sound(layout), done <= end <= into.size, done % block_size == 0
  require end - done <= (layout.stripe_blocks() - block % layout.stripe_blocks()) * block_size
  require column.is_in(layout, first, into[..done])
  require column.stripe != stripe or column.is_in(layout, block, into[done..end])

  claim column.is_in(layout, first, into[..end])
}
