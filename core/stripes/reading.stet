// Reads the data in stripes, and works out what's on a missing drive from the others.

part steps/reading

import ../../drives { block_size }
import ../column { Column, reads_agree }
import ../layout { Layout, Place }
import ../members { Members }
import ../sums { Terms }
import ./adding { Buffers, Others, add_others, others_complete, runs_join, terms_add_up }

// Reads whole blocks of data, starting at `first`.
pub fn read(edit members: Members, edit buffers: Buffers, first: Size, edit into: [u8]) {
  spec old_layout = (old members).state.layout
  proved require into.size % block_size == 0
  claim if succeeds { members.follows(old members) } else { members.is_stopped() }
  claim every column: Column {
    if succeeds and column.is_sound(old_layout) and reads_agree(old_layout, column) {
      column.is_in(old_layout, first, into)
    }
  }

  stripe_blocks = members.state.layout.stripe_blocks()
  var done: Size = 0
  while done < into.size {
    decreases into.size - done
    invariant members.follows(old members) and done % block_size == 0 and done <= into.size
    invariant every column: Column {
      if column.is_sound(old_layout) and reads_agree(old_layout, column) {
        column.is_in(old_layout, first, into[..done])
      }
    }

    block = first + done / block_size
    end = min(into.size, done + (stripe_blocks - block % stripe_blocks) * block_size)
    read_stripe(edit members, edit buffers, block, edit into[done..end])
    prove every column: Column {
      if column.is_sound(old_layout) and reads_agree(old_layout, column) {
        column.is_in(old_layout, first, into[..end])
      }
    } by {
      stripes_join(old_layout, column, first, into, done, end)
    }

    done = end
  }
}

// Reads blocks that are all in one stripe. What's on a missing drive is left until last, since most
// of what it's worked out from has often been read by then.
fn read_stripe(edit members: Members, edit buffers: Buffers, first: Size, edit into: [u8]) {
  spec old_layout = (old members).state.layout
  spec this = first / old_layout.stripe_blocks()
  proved require into.size % block_size == 0
  proved require first % old_layout.stripe_blocks() + into.size / block_size
    <= old_layout.stripe_blocks()
  claim if succeeds { members.follows(old members) } else { members.is_stopped() }
  claim before Members.read(now, slot, _, _) { slot != now.missing_slot(this) }
  claim every column: Column {
    if succeeds
        and column.stripe == this
        and column.is_sound(old_layout)
        and reads_agree(old_layout, column) {
      column.is_in(old_layout, first, into)
    }
  }

  missing = read_present(edit members, first, edit into)
  spec partial = into
  if missing is some(piece) and not work_out(edit members, edit buffers, piece, edit into) {
    panic("a second failure stops the array")
  }

  proof stripe_is_complete(old_layout, first, missing, partial, into)
}

// Reads each piece that's on a working drive, and returns the one that isn't.
fn read_present(edit members: Members, first: Size, edit into: [u8]) -> Piece? {
  spec old_layout = (old members).state.layout
  spec this = first / old_layout.stripe_blocks()
  proved require into.size % block_size == 0
  proved require first % old_layout.stripe_blocks() + into.size / block_size
    <= old_layout.stripe_blocks()
  claim if succeeds { members.follows(old members) } else { members.is_stopped() }
  claim if succeeds and result is some(piece) { piece.is_missing(members, first, into.size) }
  claim every column: Column {
    if succeeds
        and column.stripe == this
        and reads_agree(old_layout, column)
        and column.is_sound(old_layout) {
      has_all_but(old_layout, first, column, result?.chunk, into)
    }
  }

  layout = members.state.layout
  var missing: Piece? = none, done: Size = 0
  spec var next = first % layout.stripe_blocks() / layout.chunk_blocks
  while done < into.size {
    decreases into.size - done
    invariant is_at_chunk(layout, first, into.size, done, next)
    invariant if missing is some(gap) {
      gap.chunk < next and gap.is_missing(members, first, into.size)
    }

    invariant has_chunks_below(layout, first, next, missing?.chunk, done, into)

    piece = piece_at(layout, first, into.size, done)
    proof piece_is_next(layout, first, into.size, done, next, piece)
    slot = layout.data_slot(piece.stripe, piece.chunk)
    is_read = slot != members.missing_slot(piece.stripe)
      and members.read(slot, piece.block, edit into[piece.start..piece.end])

    if not is_read { missing = piece }
    done = piece.end
    spec next += 1
  }

  missing
}

// The part of a read that's in one chunk. It's at `block` on its drive, and fills the bytes
// `start..end` of what's read from its stripe.
type Piece { stripe: Size, chunk: Size, block: Size, start: Size, end: Size }

// The piece that begins at byte `start` of a read of `size` bytes from block `first`.
fn piece_at(layout: Layout, first: Size, size: Size, start: Size) -> Piece {
  Place { stripe, chunk, row } = layout.place_of(first + start / block_size)
  end = min(size, start + (layout.chunk_blocks - row) * block_size)
  Piece { stripe, chunk, block: layout.stripe_start(stripe) + row, start, end }
}

// Whether a read of `size` bytes that has this piece stays in the piece's stripe.
spec fn Piece.is_within(self, layout: Layout, size: Int) -> Bool {
  stride = layout.chunk_blocks * block_size
  @start < @end <= min(size, @start + stride)
    and @chunk < layout.data_chunks()
    and size - @end < (layout.data_chunks() - @chunk) * stride
}

// Whether `into` has the column's byte of each other chunk that it reaches.
spec fn Piece.has_neighbors(self, layout: Layout, column: Column, into: [u8]) -> Bool {
  every other in 0..layout.data_chunks() {
    at = @start
      + (other - @chunk) * (layout.chunk_blocks * block_size)
      + column.index_in(layout, @block)
    if other != @chunk and 0 <= at < into.size { into[at] == column.byte(other) }
  }
}

// Whether the piece has the sum of the column's parity and other chunks, if `partial` had its
// neighbors.
spec fn Piece.is_worked_out(
  self,
  layout: Layout,
  column: Column,
  partial: [u8],
  into: [u8],
) -> Bool {
  at = column.index_in(layout, @block)
  if column.stripe == @stripe
      and 0 <= at < @end - @start
      and @is_within(layout, into.size)
      and @has_neighbors(layout, column, partial) {
    into[@start + at] == (column.parity ^ column.total(layout) ^ column.byte(@chunk))
  }
}

// Fills a missing piece, once the rest of `into` has been read. Returns false if a drive failed.
fn work_out(edit members: Members, edit buffers: Buffers, piece: Piece, edit into: [u8]) -> Bool {
  spec old_layout = (old members).state.layout
  claim if succeeds { members.follows(old members) } else { members.is_stopped() }
  claim every at in 0..into.size { piece.start <= at < piece.end or into[at] == (old into)[at] }

  // The parity and each other chunk count exactly once, whether from `into` or from their drive.
  claim every column: Column {
    if succeeds and result and reads_agree(old_layout, column) {
      piece.is_worked_out(old_layout, column, old into, into)
    }
  }

  Piece { stripe, chunk, block, start, end } = piece
  layout = members.state.layout

  // The same rows of the neighboring chunks are at multiples of this distance, as far as they fit.
  stride = layout.chunk_blocks * block_size
  before = start / stride
  after = (into.size - end) / stride
  others = Others { stripe, block, first_skipped: chunk - before, end_skipped: chunk + 1 + after }
  edit sum = into[start..end]
  is_read = members.read(layout.parity_slot(stripe), block, edit sum)
    and add_others(edit members, others, edit sum, edit buffers.operands)

  if not is_read { return false }
  spec partial = into
  into.edit_split(start, (edit earlier, edit rest) => {
    rest.edit_split(end - start, (edit middle, edit later) => {
      sums.add(edit middle, Terms { bytes: earlier, start: start % stride, count: before, stride })
      sums.add(edit middle, Terms {
        bytes: later,
        start: stride - middle.size,
        count: after,
        stride,
      })
    })
  })

  prove every at in 0..end - start {
    into[start + at]
      == (partial[start + at]
        ^ piece.earlier(stride, partial).total(before, at)
        ^ piece.later(stride, partial).total(after, at))
  }

  prove every column: Column {
    at = column.index_in(layout, block)
    if column.stripe == stripe
        and 0 <= at < end - start
        and reads_agree(layout, column)
        and piece.is_within(layout, into.size)
        and piece.has_neighbors(layout, column, old into) {
      into[start + at] == (column.parity ^ column.total(layout) ^ column.byte(chunk))
    }
  } by {
    neighbors_complete(piece, others, layout, column, partial)
  }

  true
}
