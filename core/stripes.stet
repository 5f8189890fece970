// Reads and writes the data in stripes, and keeps their parity.

part steps/stripes

import ../drives { block_size }
import ./column { Column, reads_agree }
import ./journal { Journal }
import ./layout { Layout, Place, places_are_unique }
import ./members { Members }
import ./plan { Band, Gap }
import ./records { Record }
import ./sums { Terms, terms_at_once }

// Room for a sum, and for the chunks that one pass adds to it. It's kept from one call to the next.
pub type Buffers { sum: List<u8>, operands: List<u8> }

pub fn Buffers.new(layout: Layout) -> Buffers {
  size = layout.chunk_blocks * block_size
  Buffers {
    sum: List.filled(size, u8(0)),
    operands: List.filled(min(layout.data_chunks() - 1, terms_at_once) * size, u8(0)),
  }
}

// Reads whole blocks of data, starting at `first`.
pub fn read(edit members: Members, edit buffers: Buffers, first: Size, edit into: [u8]) {
  spec old_layout = (old members).state.layout
  proved require into.size % block_size == 0
  claim if succeeds { members.follows(old members) } else { members.is_stopped() }
  claim every column: Column {
    if succeeds and column.is_sound(old_layout) and reads_agree(old_layout, column) {
      column.is_in(old_layout, first, into)
    }
  }

  stripe_blocks = members.state.layout.stripe_blocks()
  var done: Size = 0
  while done < into.size {
    decreases into.size - done
    invariant members.follows(old members) and done % block_size == 0 and done <= into.size
    invariant every column: Column {
      if column.is_sound(old_layout) and reads_agree(old_layout, column) {
        column.is_in(old_layout, first, into[..done])
      }
    }

    block = first + done / block_size
    end = min(into.size, done + (stripe_blocks - block % stripe_blocks) * block_size)
    read_stripe(edit members, edit buffers, block, edit into[done..end])
    prove every column: Column {
      if column.is_sound(old_layout) and reads_agree(old_layout, column) {
        column.is_in(old_layout, first, into[..end])
      }
    } by {
      stripes_join(old_layout, column, first, into, done, end)
    }

    done = end
  }
}

// Reads blocks that are all in one stripe. What's on a missing drive is left until last, since most
// of what it's worked out from has often been read by then.
fn read_stripe(edit members: Members, edit buffers: Buffers, first: Size, edit into: [u8]) {
  spec old_layout = (old members).state.layout
  spec this = first / old_layout.stripe_blocks()
  proved require into.size % block_size == 0
  proved require first % old_layout.stripe_blocks() + into.size / block_size
    <= old_layout.stripe_blocks()
  claim if succeeds { members.follows(old members) } else { members.is_stopped() }
  claim before Members.read(now, slot, _, _) { slot != now.missing_slot(this) }
  claim every column: Column {
    if succeeds
        and column.stripe == this
        and column.is_sound(old_layout)
        and reads_agree(old_layout, column) {
      column.is_in(old_layout, first, into)
    }
  }

  layout = members.state.layout
  var missing: Piece? = none, done: Size = 0
  spec var next = first % layout.stripe_blocks() / layout.chunk_blocks
  while done < into.size {
    decreases into.size - done
    invariant done == min(into.size, max(0, chunk_start(layout, first, next)))
      and done % block_size == 0
    invariant if missing is some(piece) {
      piece.chunk < next
        and piece.is_of(layout, first, into.size)
        and members.missing_slot(piece.stripe) == layout.data_slot(piece.stripe, piece.chunk)
    }

    invariant every column: Column {
      if column.stripe == this and column.is_sound(layout) and reads_agree(layout, column) {
        every chunk in 0..next {
          at = chunk_start(layout, first, chunk) + column.offset
          if 0 <= at < into.size and missing?.chunk != chunk {
            at < done and into[at] == column.byte(chunk)
          }
        }
      }
    }

    Place { stripe, chunk, row } = layout.place_of(first + done / block_size)
    proof next_chunk_is_found(layout, first, next, done)

    // The read has reached the next chunk of this stripe.
    prove stripe == this
      and chunk == next
      and row * block_size == done - chunk_start(layout, first, chunk)

    end = min(into.size, done + (layout.chunk_blocks - row) * block_size)
    slot = layout.data_slot(stripe, chunk)
    block = layout.stripe_start(stripe) + row
    prove layout.chunk_in(stripe, slot) == chunk
    prove every column: Column {
      if column.stripe == this {
        column.index_in(layout, block) == chunk_start(layout, first, chunk) + column.offset - done
      }
    }

    if slot == members.missing_slot(stripe) or not members.read(slot, block, edit into[done..end]) {
      prove missing is none
      missing = Piece { stripe, chunk, block, start: done, end }
    }

    done = end
    spec next += 1
  }

  spec partial = into
  prove every column: Column {
    if column.stripe == this and column.is_sound(layout) and reads_agree(layout, column) {
      has_all_but(layout, first, column, missing?.chunk, partial)
    }
  }

  if missing is some(piece) and not work_out(edit members, edit buffers, piece, edit into) {
    panic("a second failure stops the array")
  }

  prove every column: Column {
    if column.stripe == this and column.is_sound(layout) and reads_agree(layout, column) {
      column.is_in(layout, first, into)
    }
  } by {
    places_follow_chunks(layout, first, column)
    if missing is some(piece) { piece_fits(piece, layout, first, column, partial) }
  }
}

// The part of a read that's in one chunk. It's at `block` on its drive, and fills the bytes
// `start..end` of what's read from its stripe.
type Piece { stripe: Size, chunk: Size, block: Size, start: Size, end: Size }

// Whether a read of `size` bytes that has this piece stays in the piece's stripe.
spec fn Piece.is_within(self, layout: Layout, size: Int) -> Bool {
  stride = layout.chunk_blocks * block_size
  @start < @end <= min(size, @start + stride)
    and @chunk < layout.data_chunks()
    and size - @end < (layout.data_chunks() - @chunk) * stride
}

// Whether `into` has the column's byte of each other chunk that it reaches.
spec fn Piece.has_neighbors(self, layout: Layout, column: Column, into: [u8]) -> Bool {
  every other in 0..layout.data_chunks() {
    at = @start
      + (other - @chunk) * (layout.chunk_blocks * block_size)
      + column.index_in(layout, @block)
    if other != @chunk and 0 <= at < into.size { into[at] == column.byte(other) }
  }
}

// Fills a missing piece, once the rest of `into` has been read. Returns false if a drive failed.
fn work_out(edit members: Members, edit buffers: Buffers, piece: Piece, edit into: [u8]) -> Bool {
  spec old_layout = (old members).state.layout
  claim if succeeds { members.follows(old members) } else { members.is_stopped() }
  claim every at in 0..into.size { piece.start <= at < piece.end or into[at] == (old into)[at] }

  // The parity and each other chunk count exactly once, whether from `into` or from their drive.
  claim every column: Column {
    at = column.index_in(old_layout, piece.block)
    if succeeds
        and result
        and column.stripe == piece.stripe
        and 0 <= at < piece.end - piece.start
        and reads_agree(old_layout, column)
        and piece.is_within(old_layout, into.size)
        and piece.has_neighbors(old_layout, column, old into) {
      into[piece.start + at]
        == (column.parity ^ column.total(old_layout) ^ column.byte(piece.chunk))
    }
  }

  Piece { stripe, chunk, block, start, end } = piece
  layout = members.state.layout

  // The same rows of the neighboring chunks are at multiples of this distance, as far as they fit.
  stride = layout.chunk_blocks * block_size
  before = start / stride
  after = (into.size - end) / stride
  others = Others { stripe, block, first_skipped: chunk - before, end_skipped: chunk + 1 + after }
  edit sum = into[start..end]
  is_read = members.read(layout.parity_slot(stripe), block, edit sum)
    and add_others(edit members, others, edit sum, edit buffers.operands)

  if not is_read { return false }
  spec partial = into
  into.edit_split(start, (edit earlier, edit rest) => {
    rest.edit_split(end - start, (edit middle, edit later) => {
      sums.add(edit middle, Terms { bytes: earlier, start: start % stride, count: before, stride })
      sums.add(edit middle, Terms {
        bytes: later,
        start: stride - middle.size,
        count: after,
        stride,
      })
    })
  })

  prove every at in 0..end - start {
    into[start + at]
      == (partial[start + at]
        ^ piece.earlier(stride, partial).total(before, at)
        ^ piece.later(stride, partial).total(after, at))
  }

  prove every column: Column {
    at = column.index_in(layout, block)
    if column.stripe == stripe
        and 0 <= at < end - start
        and reads_agree(layout, column)
        and piece.is_within(layout, into.size)
        and piece.has_neighbors(layout, column, old into) {
      into[start + at] == (column.parity ^ column.total(layout) ^ column.byte(chunk))
    }
  } by {
    neighbors_complete(piece, others, layout, column, partial)
  }

  true
}

// Whether a recovery would revisit all that a request to a drive changes, and no drive that misses
// it could be taken back.
pub spec fn is_covered(members: Members, block: Int, size: Int) -> Bool {
  layout = members.state.layout
  stripe = layout.stripe_at(block)
  0 <= stripe < layout.stripes
    and layout.stripe_at(block + size / block_size - 1) == stripe
    and members.is_marked(stripe)
    and members.state.vouched_since is none
}

// Writes whole blocks of data, starting at `first`, along with their parity.
pub fn write(edit members: Members, edit buffers: Buffers, first: Size, bytes: [u8]) {
  spec old_layout = (old members).state.layout
  spec end_stripe = (first + bytes.size / block_size).ceil_div(old_layout.stripe_blocks())
  proved require end_stripe <= old_layout.stripes
  proved require every stripe in first / old_layout.stripe_blocks()..end_stripe {
    members.is_marked(stripe)
  }

  claim before Members.write(now, _, block, written) { is_covered(now, block, written.size) }
  claim if succeeds { members.follows(old members) } else { members.is_stopped() }
  claim succeeds or fails :no_power | :too_many_failures | :opened_elsewhere
  claim if old_layout.is_full_stripes(first, bytes.size) { Members.read never called }

  // Every band is of this audio, and every block of it is in a band.
  claim before write_band(_, _, change) { change.first == first and change.bytes == bytes }
  claim if succeeds {
    every block in first..first + bytes.size / block_size { is_written(old_layout, block) }
  }

  stripe_blocks = members.state.layout.stripe_blocks()
  end = first + bytes.size / block_size
  for stripe in first / stripe_blocks..end.ceil_div(stripe_blocks) {
    invariant members.follows(old members)
    invariant every block in first..min(end, stripe * stripe_blocks) {
      is_written(old_layout, block)
    }

    write_stripe(edit members, edit buffers, stripe, first, bytes)
  }
}

// Whether a band that has this block of the array has been written.
spec fn is_written(layout: Layout, block: Int) -> Bool {
  any write_band(_, _, change) returned _ { change.has(layout, block) }
}

// Does the part of such a write that's in one stripe.
fn write_stripe(
  edit members: Members,
  edit buffers: Buffers,
  stripe: Size,
  first: Size,
  bytes: [u8],
) {
  spec old_layout = (old members).state.layout
  spec start = stripe * old_layout.stripe_blocks()
  spec end = first + bytes.size / block_size
  proved require stripe < old_layout.stripes and members.is_marked(stripe)
  claim before Members.write(now, _, block, written) { is_covered(now, block, written.size) }
  claim if succeeds { members.follows(old members) } else { members.is_stopped() }
  claim if first <= start and start + old_layout.stripe_blocks() <= end {
    Members.read never called
  }

  claim before write_band(_, _, change) { change.first == first and change.bytes == bytes }
  claim if succeeds {
    every block in max(first, start)..min(end, start + old_layout.stripe_blocks()) {
      is_written(old_layout, block)
    }
  }

  layout = members.state.layout
  stripe_blocks = layout.stripe_blocks()
  base = stripe * stripe_blocks
  from = max(first - base, 0)
  to = min(first + bytes.size / block_size - base, stripe_blocks)
  bands = plan.bands(from, to, layout.chunk_blocks)
  for done, band in bands {
    invariant members.follows(old members)
    invariant every block in base + from..base + to {
      offset = block - base
      if any earlier in 0..done {
        bands[earlier].has(offset / layout.chunk_blocks, offset % layout.chunk_blocks)
      } {
        is_written(old_layout, block)
      }
    }

    if band.is_empty() { continue }

    // A full stripe's band has every chunk, so there's nothing to read.
    prove if from == 0 and to == stripe_blocks {
      band.first_chunk == 0 and band.end_chunk == layout.data_chunks()
    }

    change = Change { layout, stripe, band, bytes, first }
    write_band(edit members, edit buffers, change)
  }
}

// Writes the journal's records to the members again, after which each stripe's parity matches its
// data. Returns false if there's no journal, or it's dropped before the end.
pub fn replay(edit members: Members, edit buffers: Buffers) -> Bool {
  claim if succeeds { members.follows(old members) } else { members.is_stopped() }
  claim if succeeds and result { old members.state.has_journal }
  claim never uses Members.read

  // It revisits only marked stripes, and gives a drive nothing but what the journal just gave.
  claim before Members.write(now, _, block, written) {
    if (old members).is_saved() { is_covered(now, block, written.size) }
  }

  claim before Members.write(_, _, _, written) {
    last Members.read_journal(_, _, bytes) returned true and bytes == written
  }

  layout = members.state.layout
  parts = members.load_journal() else return false
  for part in parts {
    invariant members.follows(old members)

    // The slot's drive may have gone since the record was written.
    Record { stripe, band } = part.record
    if part.slot == members.missing_slot(stripe) { continue }

    edit bytes = buffers.sum[..part.record.rows() * block_size]
    if not members.read_journal(part, edit bytes) { return false }
    members.write(part.slot, layout.stripe_start(stripe) + band.first_row, bytes)
  }

  true
}

// Makes a stripe's parity match its data. Returns false if a drive is missing, or fails before it
// has been read.
pub fn resync(edit members: Members, edit buffers: Buffers, stripe: Size) -> Bool {
  claim before Members.read(now, slot, _, _) { slot != now.missing_slot(stripe) }
  claim if succeeds { members.follows(old members) } else { members.is_stopped() }

  claim if succeeds and result {
    recompute_chunk(_, _, stripe, (old members).state.layout.parity_slot(stripe)) returned true
  }

  if members.missing_slot(stripe) is not none { return false }
  layout = members.state.layout
  recompute_chunk(edit members, edit buffers, stripe, layout.parity_slot(stripe))
}

// Gives the spare in `slot` its chunk of a stripe.
pub fn rebuild(edit members: Members, edit buffers: Buffers, stripe: Size, slot: Size) {
  proved require members.missing_slot(stripe) == slot
  claim before Members.read(now, other, _, _) { other != now.missing_slot(stripe) }
  claim if succeeds { members.follows(old members) } else { members.is_stopped() }
  claim if succeeds { recompute_chunk(_, _, stripe, slot) returned true }

  if not recompute_chunk(edit members, edit buffers, stripe, slot) {
    panic("a second failure stops the array")
  }
}

// Gives a slot the sum of what all the others hold. Returns false if one of those failed.
fn recompute_chunk(edit members: Members, edit buffers: Buffers, stripe: Size, slot: Size) -> Bool {
  spec old_layout = (old members).state.layout
  require buffers.sum.size == members.state.layout.chunk_blocks * block_size
  claim if succeeds { members.follows(old members) } else { members.is_stopped() }
  claim if succeeds and result { Members.write(_, slot) returned _ }
  claim before Members.write(_, _, _, bytes) { bytes.size == old_layout.chunk_blocks * block_size }
  claim before Members.write(_, to, at_block, bytes) {
    to == slot and at_block == old_layout.stripe_start(stripe) and every column: Column {
      if column.stripe == stripe
          and column.offset < bytes.size
          and reads_agree(old_layout, column) {
        bytes[column.offset] == column.rest_of(old_layout, slot)
      }
    }
  }

  layout = members.state.layout
  block = layout.stripe_start(stripe)

  // The sum of the parity starts with the first chunk, and that of a chunk starts with the parity.
  chunk = layout.chunk_in(stripe, slot)
  first = if chunk is none { layout.data_slot(stripe, 0) } else { layout.parity_slot(stripe) }
  skipped = chunk else 0
  others = Others { stripe, block, first_skipped: skipped, end_skipped: skipped + 1 }
  is_read = members.read(first, block, edit buffers.sum)
    and add_others(edit members, others, edit buffers.sum, edit buffers.operands)

  prove every column: Column {
    if is_read
        and column.stripe == stripe
        and column.offset < buffers.sum.size
        and reads_agree(layout, column) {
      buffers.sum[column.offset] == column.rest_of(layout, slot)
    }
  } by {
    others_complete(others, column, layout)
    prove layout.chunk_in(stripe, first) == if chunk is none { some(0) } else { none }
    cancel(column.parity, others.total(column, layout.data_chunks()), column.byte(skipped))
  }

  if is_read { members.write(slot, block, buffers.sum) }
  is_read
}

// One band of a write, whose `bytes` start at the array's block `first`.
type Change { layout: Layout, stripe: Size, band: Band, bytes: [u8], first: Size }

spec fn Change.is_within(self, layout: Layout) -> Bool {
  @layout == layout
    and @stripe < layout.stripes
    and @band.first_row < @band.end_row <= layout.chunk_blocks
    and @band.first_chunk < @band.end_chunk <= layout.data_chunks()
}

// Whether the band has this block of the array.
spec fn Change.has(self, layout: Layout, block: Int) -> Bool {
  offset = block - @stripe * layout.stripe_blocks()
  offset >= 0 and @band.has(offset / layout.chunk_blocks, offset % layout.chunk_blocks)
}

// The band's first block on each drive, and its size there in bytes.
fn Change.block(self) -> Size { @layout.stripe_start(@stripe) + @band.first_row }
fn Change.size(self) -> Size { (@band.end_row - @band.first_row) * block_size }

fn Change.new_bytes(self, chunk: Size) -> [u8] {
  claim result.size == @size()
  claim every column: Column {
    if @reaches(column) and @band.has_chunk(chunk) {
      result[column.offset - @band.first_row * block_size] == @byte_after(column, chunk)
    }
  }

  @bytes[@start_of(chunk)..][..@size()]
}

// The new bytes of all the band's chunks.
fn Change.terms(self) -> Terms {
  claim result.count == @band.end_chunk - @band.first_chunk
  claim every column: Column {
    if @reaches(column) { @has_terms(result, column) }
  }

  Terms {
    bytes: @bytes,
    start: @start_of(@band.first_chunk),
    count: @band.end_chunk - @band.first_chunk,
    stride: @layout.chunk_blocks * block_size,
  }
}

fn Change.start_of(self, chunk: Size) -> Size {
  claim result
    == ((@stripe * @layout.data_chunks() + chunk) * @layout.chunk_blocks + @band.first_row - @first)
      * block_size

  block = @layout.block_at(Place { stripe: @stripe, chunk, row: @band.first_row })
  (block - @first) * block_size
}

// Whether this change has the column's row.
spec fn Change.reaches(self, column: Column) -> Bool {
  column.stripe == @stripe
    and @band.first_row * block_size <= column.offset < @band.end_row * block_size
}

// The column's data with the new audio in it.
spec fn Change.applied_to(self, column: Column) -> Column {
  opaque
  chunks = range_list(0, @layout.data_chunks()).map(chunk => @byte_after(column, chunk))
  Column { ..column, chunks }
}

spec fn Change.byte_after(self, column: Column, chunk: Int) -> u8 {
  if not (@band.first_chunk <= chunk < @band.end_chunk) { return column.byte(chunk) }
  @bytes.get(column.place_in(@layout, chunk, @first)) else 0
}

// What a slot has to hold once the change is made.
spec fn Change.new_byte(self, column: Column, slot: Size) -> u8 {
  if slot < @layout.drives and @layout.chunk_in(@stripe, slot) is some(chunk) {
    @byte_after(column, chunk)
  } else {
    @applied_to(column).total(@layout)
  }
}

spec fn is_given(members: Members, stripe: Size, slot: Size) -> Bool {
  Members.write(_, slot) returned _ or members.missing_slot(stripe) == slot
}

// All the reads come before the first write, so a drive that fails at any point leaves a stripe
// from which its chunk can be worked out.
fn write_band(edit members: Members, edit buffers: Buffers, change: Change) {
  proved require change.is_within(members.state.layout) and members.is_marked(change.stripe)
  claim before Members.write(now, _, block, written) { is_covered(now, block, written.size) }
  claim if succeeds { members.follows(old members) } else { members.is_stopped() }

  claim if change.band.first_chunk == 0 and change.band.end_chunk == change.layout.data_chunks() {
    Members.read never called
  }

  // Each drive gets its own chunk's new audio, or the parity of the stripe with that audio in it.
  claim before Members.write(_, slot, block, written) {
    block == change.block() and written.size == change.size() and every column: Column {
      if change.reaches(column)
          and column.is_sound(change.layout)
          and reads_agree(change.layout, column) {
        written[column.offset - change.band.first_row * block_size] == change.new_byte(column, slot)
      }
    }
  }

  // While there's a journal, no member is changed until it has the band, unless there's no parity.
  claim before Members.write(now, _, _, _) {
    not now.state.has_journal
      or now.missing_slot(change.stripe) == change.layout.parity_slot(change.stripe)
      or Journal.append(_, Record { stripe: change.stripe, band: change.band }) returned _
  }

  // Only the missing drive is left out.
  claim if succeeds {
    is_given(members, change.stripe, change.layout.parity_slot(change.stripe))
      and every chunk in change.band.first_chunk..change.band.end_chunk {
        is_given(members, change.stripe, change.layout.data_slot(change.stripe, chunk))
      }
  }

  Change { layout, stripe, band, .. } = change
  prove layout.stripe_at(change.block()) == stripe
  prove layout.stripe_at(change.block() + change.size() / block_size - 1) == stripe
  edit parity = buffers.sum[..change.size()]
  if not compute_parity(edit members, change, edit parity, edit buffers.operands)
      and not compute_parity(edit members, change, edit parity, edit buffers.operands) {
    panic("a second failure stops the array")
  }

  // A stripe without its parity has all its data on drives, so a power cut can't cost it any.
  missing = members.missing_slot(stripe)
  if members.journal is not none and missing != layout.parity_slot(stripe) {
    members.log(Record { stripe, band }, change.terms(), parity)
  }

  for chunk in band.first_chunk..band.end_chunk {
    invariant members.follows(old members)
    invariant missing is none or members.missing_slot(stripe) == missing
    invariant every earlier in band.first_chunk..chunk {
      layout.data_slot(stripe, earlier) == missing
        or Members.write(_, layout.data_slot(stripe, earlier)) returned _
    }

    slot = layout.data_slot(stripe, chunk)
    if slot != missing { members.write(slot, change.block(), change.new_bytes(chunk)) }
  }

  slot = layout.parity_slot(stripe)
  if slot != missing { members.write(slot, change.block(), parity) }
}

// Returns false if a drive failed, and the band has to be planned again without it.
fn compute_parity(
  edit members: Members,
  change: Change,
  edit parity: [u8],
  edit operands: [u8],
) -> Bool {
  proved require change.is_within(members.state.layout) and parity.size == change.size()
  claim before Members.read(now, slot, _, _) { slot != now.missing_slot(change.stripe) }
  claim if change.band.first_chunk == 0 and change.band.end_chunk == change.layout.data_chunks() {
    Members.read never called
  }

  claim if succeeds { members.follows(old members) } else { members.is_stopped() }
  claim every column: Column {
    if succeeds
        and result
        and (old members).missing_slot(change.stripe) != change.layout.parity_slot(change.stripe)
        and change.reaches(column)
        and column.is_sound(change.layout)
        and reads_agree(change.layout, column) {
      parity[column.offset - change.band.first_row * block_size]
        == change.applied_to(column).total(change.layout)
    }
  }

  Change { layout, stripe, band, .. } = change
  block = change.block()
  prove every column: Column {
    if column.stripe == stripe {
      column.index_in(layout, block) == column.offset - band.first_row * block_size
    }
  }

  match plan.method_for(band, layout.data_chunks(), gap_in(members, stripe)) {
    :skip => true
    :recompute => {
      sums.set(edit parity, change.terms())
      others = Others {
        stripe,
        block,
        first_skipped: band.first_chunk,
        end_skipped: band.end_chunk,
      }

      spec terms = change.terms()
      is_read = add_others(edit members, others, edit parity, edit operands)
      prove every column: Column {
        at = column.index_in(layout, block)
        if is_read and change.reaches(column) and reads_agree(layout, column) {
          parity[at] == change.applied_to(column).total(layout)
        }
      } by {
        recomputing_works(change, others, terms, column)
      }

      is_read
    }
    :update => {
      if not members.read(layout.parity_slot(stripe), block, edit parity) { return false }
      edit replaced = operands[..parity.size]
      for chunk in band.first_chunk..band.end_chunk {
        invariant members.state.health == (old members).state.health

        // The old parity has had the difference added for each chunk so far.
        invariant every column: Column {
          done = chunk - band.first_chunk
          if change.reaches(column) and reads_agree(layout, column) {
            parity[column.index_in(layout, block)]
              == (column.parity ^ change.difference(column, done))
          }
        }

        if not members.read(layout.data_slot(stripe, chunk), block, edit replaced) { return false }
        sums.add_two(edit parity, replaced, change.new_bytes(chunk))
        prove every column: Column {
          if change.reaches(column) and reads_agree(layout, column) {
            parity[column.index_in(layout, block)]
              == (column.parity ^ change.difference(column, chunk + 1 - band.first_chunk))
          }
        } by {
          at = column.index_in(layout, block)
          step = column.byte(chunk) ^ change.byte_after(column, chunk)
          prove replaced[at] == column.byte(chunk)
          regroup(column.parity, change.difference(column, chunk - band.first_chunk), step)
        }
      }

      prove every column: Column {
        if change.reaches(column) and column.is_sound(layout) and reads_agree(layout, column) {
          parity[column.index_in(layout, block)] == change.applied_to(column).total(layout)
        }
      } by {
        updating_works(change, column, layout.data_chunks())
      }

      true
    }
  }
}

fn gap_in(members: Members, stripe: Size) -> Gap {
  slot = members.missing_slot(stripe) else return :nothing
  if members.state.layout.chunk_in(stripe, slot) is some(chunk) { :chunk(chunk) } else { :parity }
}

// The rows from `block` on, of all a stripe's chunks of data but a run of them.
type Others { stripe: Size, block: Size, first_skipped: Size, end_skipped: Size }

// The sum of those that are below `end`.
spec fn Others.total(self, column: Column, end: Int) -> u8 {
  if end <= 0 { return 0 }
  is_skipped = @first_skipped <= end - 1 < @end_skipped
  @total(column, end - 1) ^ if is_skipped { 0 } else { column.byte(end - 1) }
}

// Reads those rows, and adds them to `sum`. Returns false if one of their drives failed.
fn add_others(edit members: Members, others: Others, edit sum: [u8], edit operands: [u8]) -> Bool {
  spec old_layout = (old members).state.layout
  claim if succeeds { members.follows(old members) } else { members.is_stopped() }
  claim if succeeds and result { members.state.health == old members.state.health }
  claim before Members.read(now, slot, block, _) {
    now.state.health == (old members).state.health
      and block == others.block
      and slot < old_layout.drives
      and old_layout.chunk_in(others.stripe, slot) is some(chunk)
      and not (others.first_skipped <= chunk < others.end_skipped)
  }

  claim every column: Column {
    at = column.index_in(old_layout, others.block)
    if succeeds
        and result
        and column.stripe == others.stripe
        and 0 <= at < sum.size
        and reads_agree(old_layout, column) {
      sum[at] == ((old sum)[at] ^ others.total(column, old_layout.data_chunks()))
    }
  }

  layout = members.state.layout
  var count: Size = 0
  for chunk in 0..layout.data_chunks() {
    invariant count < 3 and count * sum.size <= operands.size
    invariant every column: Column {
      at = column.index_in(layout, others.block)
      if column.stripe == others.stripe and 0 <= at < sum.size and reads_agree(layout, column) {
        (sum[at] ^ waiting(operands, count, sum.size, at))
          == ((old sum)[at] ^ others.total(column, chunk))
      }
    }

    if others.first_skipped <= chunk < others.end_skipped { continue }
    slot = layout.data_slot(others.stripe, chunk)
    spec earlier = operands
    if not members.read(slot, others.block, edit operands.chunk(count, sum.size)) { return false }
    prove layout.chunk_in(others.stripe, slot) == chunk

    prove every at in 0..sum.size {
      waiting(operands, count + 1, sum.size, at)
        == (waiting(earlier, count, sum.size, at) ^ operands[count * sum.size + at])
    }

    count += 1
    prove every column: Column {
      at = column.index_in(layout, others.block)
      if column.stripe == others.stripe and 0 <= at < sum.size and reads_agree(layout, column) {
        (sum[at] ^ waiting(operands, count, sum.size, at))
          == ((old sum)[at] ^ others.total(column, chunk + 1))
      }
    } by {
      at = column.index_in(layout, others.block)
      regroup(sum[at], waiting(earlier, count - 1, sum.size, at), column.byte(chunk))
      regroup((old sum)[at], others.total(column, chunk), column.byte(chunk))
    }

    if count == terms_at_once {
      sums.add(edit sum, Terms { bytes: operands, count, stride: sum.size })
      count = 0
    }
  }

  sums.add(edit sum, Terms { bytes: operands, count, stride: sum.size })
  true
}
