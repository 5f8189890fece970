// Writes one band of a stripe, along with its new parity.

part steps/changes

import ../../drives { block_size }
import ../column { Column, reads_agree }
import ../journal { Journal }
import ../layout { Layout, Place }
import ../members { Members }
import ../plan { Band, Gap }
import ../records { Record }
import ../sums { Terms }
import ./adding { Buffers, Others, add_others, others_complete, regroup, terms_add_up }

// One band of a write, whose `bytes` start at the array's block `first`.
pub data Change { layout: Layout, stripe: Size, band: Band, bytes: [u8], first: Size }

pub spec fn Change.is_within(self, layout: Layout) -> Bool {
  @layout == layout
    and @stripe < layout.stripes
    and @band.first_row < @band.end_row <= layout.chunk_blocks
    and @band.first_chunk < @band.end_chunk <= layout.data_chunks()
}

// Whether the band has this block of the array.
pub spec fn Change.has(self, layout: Layout, block: Int) -> Bool {
  offset = block - @stripe * layout.stripe_blocks()
  offset >= 0 and @band.has(offset / layout.chunk_blocks, offset % layout.chunk_blocks)
}

// The band's first block on each drive, and its size there in bytes.
fn Change.block(self) -> Size { @layout.stripe_start(@stripe) + @band.first_row }

fn Change.size(self) -> Size { (@band.end_row - @band.first_row) * block_size }

fn Change.new_bytes(self, chunk: Size) -> [u8] {
  claim result.size == @size()
  claim every column: Column {
    if @reaches(column) and @band.has_chunk(chunk) {
      result[column.offset - @band.first_row * block_size] == @byte_after(column, chunk)
    }
  }

  @bytes[@start_of(chunk)..][..@size()]
}

// The new bytes of all the band's chunks.
fn Change.terms(self) -> Terms {
  claim result.count == @band.end_chunk - @band.first_chunk
  claim every column: Column {
    if @reaches(column) { @has_terms(result, column) }
  }

  Terms {
    bytes: @bytes,
    start: @start_of(@band.first_chunk),
    count: @band.end_chunk - @band.first_chunk,
    stride: @layout.chunk_blocks * block_size,
  }
}

// The same rows of the chunks that the band leaves as they are.
fn Change.others(self) -> Others {
  Others {
    stripe: @stripe,
    block: @block(),
    first_skipped: @band.first_chunk,
    end_skipped: @band.end_chunk,
  }
}

fn Change.start_of(self, chunk: Size) -> Size {
  claim result
    == ((@stripe * @layout.data_chunks() + chunk) * @layout.chunk_blocks + @band.first_row - @first)
      * block_size

  block = @layout.block_at(Place { stripe: @stripe, chunk, row: @band.first_row })
  (block - @first) * block_size
}

// Whether this change has the column's row.
spec fn Change.reaches(self, column: Column) -> Bool {
  column.stripe == @stripe
    and @band.first_row * block_size <= column.offset < @band.end_row * block_size
}

// The column's data with the new audio in it.
spec fn Change.applied_to(self, column: Column) -> Column {
  opaque
  chunks = range_list(0, @layout.data_chunks()).map(chunk => @byte_after(column, chunk))
  Column { ..column, chunks }
}

spec fn Change.byte_after(self, column: Column, chunk: Int) -> u8 {
  if not (@band.first_chunk <= chunk < @band.end_chunk) { return column.byte(chunk) }
  @bytes.get(column.place_in(@layout, chunk, @first)) else 0
}

// Whether this is the parity of the band's rows with the new audio in them, if it was sound before.
spec fn Change.has_parity(self, parity: [u8]) -> Bool {
  every column: Column {
    if @reaches(column) and column.is_sound(@layout) and reads_agree(@layout, column) {
      parity[column.offset - @band.first_row * block_size] == @applied_to(column).total(@layout)
    }
  }
}

// What a slot has to hold once the change is made.
spec fn Change.new_byte(self, column: Column, slot: Size) -> u8 {
  if slot < @layout.drives and @layout.chunk_in(@stripe, slot) is some(chunk) {
    @byte_after(column, chunk)
  } else {
    @applied_to(column).total(@layout)
  }
}

// Whether a recovery would revisit all that a request to a drive changes, and no drive that misses
// it could be taken back.
pub spec fn is_covered(members: Members, block: Int, size: Int) -> Bool {
  layout = members.state.layout
  stripe = layout.stripe_at(block)
  0 <= stripe < layout.stripes
    and layout.stripe_at(block + size / block_size - 1) == stripe
    and members.is_marked(stripe)
    and members.state.vouched_since is none
}

spec fn is_given(members: Members, stripe: Size, slot: Size) -> Bool {
  Members.write(_, slot) returned _ or members.missing_slot(stripe) == slot
}

// All the reads come before the first write, so a drive that fails at any point leaves a stripe
// from which its chunk can be worked out.
pub fn write_band(edit members: Members, edit buffers: Buffers, change: Change) {
  proved require change.is_within(members.state.layout) and members.is_marked(change.stripe)
  claim before Members.write(now, _, block, written) { is_covered(now, block, written.size) }
  claim if succeeds { members.follows(old members) } else { members.is_stopped() }

  claim if change.band.first_chunk == 0 and change.band.end_chunk == change.layout.data_chunks() {
    Members.read never called
  }

  // Each drive gets its own chunk's new audio, or the parity of the stripe with that audio in it.
  claim before Members.write(_, slot, block, written) {
    block == change.block() and written.size == change.size() and every column: Column {
      if change.reaches(column)
          and column.is_sound(change.layout)
          and reads_agree(change.layout, column) {
        written[column.offset - change.band.first_row * block_size] == change.new_byte(column, slot)
      }
    }
  }

  // While there's a journal, no member is changed until it has the band, unless there's no parity.
  claim before Members.write(now, _, _, _) {
    not now.state.has_journal
      or now.missing_slot(change.stripe) == change.layout.parity_slot(change.stripe)
      or Journal.append(_, Record { stripe: change.stripe, band: change.band }) returned _
  }

  // Only the missing drive is left out.
  claim if succeeds {
    is_given(members, change.stripe, change.layout.parity_slot(change.stripe))
      and every chunk in change.band.first_chunk..change.band.end_chunk {
        is_given(members, change.stripe, change.layout.data_slot(change.stripe, chunk))
      }
  }

  Change { layout, stripe, band, .. } = change
  prove layout.stripe_at(change.block()) == stripe
  prove layout.stripe_at(change.block() + change.size() / block_size - 1) == stripe
  edit parity = buffers.sum[..change.size()]
  if not compute_parity(edit members, change, edit parity, edit buffers.operands) {
    // A drive failed as it was being read, so the band is planned again without it.
    is_computed = compute_parity(edit members, change, edit parity, edit buffers.operands)
    if not is_computed { panic("a second failure stops the array") }
  }

  // A stripe without its parity has all its data on drives, so a power cut can't cost it any.
  missing = members.missing_slot(stripe)
  if members.journal is not none and missing != layout.parity_slot(stripe) {
    members.log(Record { stripe, band }, change.terms(), parity)
  }

  for chunk in band.first_chunk..band.end_chunk {
    invariant members.follows(old members)
    invariant missing is none or members.missing_slot(stripe) == missing
    invariant every earlier in band.first_chunk..chunk {
      layout.data_slot(stripe, earlier) == missing
        or Members.write(_, layout.data_slot(stripe, earlier)) returned _
    }

    slot = layout.data_slot(stripe, chunk)
    if slot != missing { members.write(slot, change.block(), change.new_bytes(chunk)) }
  }

  slot = layout.parity_slot(stripe)
  if slot != missing { members.write(slot, change.block(), parity) }
}

// Returns false if a drive failed, and the band has to be planned again without it.
fn compute_parity(
  edit members: Members,
  change: Change,
  edit parity: [u8],
  edit operands: [u8],
) -> Bool {
  proved require change.is_within(members.state.layout) and parity.size == change.size()
  claim before Members.read(now, slot, _, _) { slot != now.missing_slot(change.stripe) }
  claim if change.band.first_chunk == 0 and change.band.end_chunk == change.layout.data_chunks() {
    Members.read never called
  }

  claim if succeeds { members.follows(old members) } else { members.is_stopped() }
  claim if succeeds
      and result
      and (old members).missing_slot(change.stripe) != change.layout.parity_slot(change.stripe) {
    change.has_parity(parity)
  }

  match plan.method_for(change.band, change.layout.data_chunks(), gap_in(members, change.stripe)) {
    :skip => true
    :recompute => recompute_parity(edit members, change, edit parity, edit operands)
    :update => update_parity(edit members, change, edit parity, edit operands[..parity.size])
  }
}

// Adds up the new audio and the chunks that stay as they are.
fn recompute_parity(
  edit members: Members,
  change: Change,
  edit parity: [u8],
  edit operands: [u8],
) -> Bool {
  proved require change.is_within(members.state.layout) and parity.size == change.size()
  claim if succeeds { members.follows(old members) } else { members.is_stopped() }
  claim if succeeds and result { change.has_parity(parity) }

  sums.set(edit parity, change.terms())
  spec new_audio = parity
  is_read = add_others(edit members, change.others(), edit parity, edit operands)
  proof recomputing_gives_parity(change, change.terms(), new_audio, parity)
  is_read
}

// Takes the old audio out of the old parity, and puts the new audio in.
fn update_parity(
  edit members: Members,
  change: Change,
  edit parity: [u8],
  edit replaced: [u8],
) -> Bool {
  proved require change.is_within(members.state.layout) and parity.size == change.size()
  proved require replaced.size == parity.size
  claim if succeeds { members.follows(old members) } else { members.is_stopped() }
  claim if succeeds and result { change.has_parity(parity) }

  Change { layout, stripe, band, .. } = change
  block = change.block()
  proof columns_are_in_band(change)
  if not members.read(layout.parity_slot(stripe), block, edit parity) { return false }
  for chunk in band.first_chunk..band.end_chunk {
    invariant members.state.health == (old members).state.health
    invariant every column: Column {
      if reads_agree(layout, column) { change.is_updated(column, chunk, parity) }
    }

    if not members.read(layout.data_slot(stripe, chunk), block, edit replaced) { return false }
    spec earlier = parity
    sums.add_two(edit parity, replaced, change.new_bytes(chunk))
    proof chunk_is_updated(change, chunk, earlier, replaced, parity)
  }

  proof updating_gives_parity(change, parity)
  true
}

fn gap_in(members: Members, stripe: Size) -> Gap {
  slot = members.missing_slot(stripe) else return :nothing
  if members.state.layout.chunk_in(stripe, slot) is some(chunk) { :chunk(chunk) } else { :parity }
}
