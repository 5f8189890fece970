// Reads and writes the data in stripes, and keeps their parity.

import ../drives { block_size }
import ./layout { Layout }
import ./members { Members }
import ./plan { Band, Gap }

// Room for two chunks, kept from one call to the next.
pub type Buffers { sum: List<u8>, operand: List<u8> }

pub fn Buffers.new(layout: Layout) -> Buffers {
  chunk = List.filled(layout.chunk_blocks * block_size, u8(0))
  Buffers { sum: chunk, operand: chunk }
}

// Reads whole blocks of data, starting at `first`.
pub fn read(edit members: Members, edit buffers: Buffers, first: Size, edit into: [u8]) {
  layout = members.state.layout
  var done: Size = 0
  while done < into.size {
    decreases into.size - done

    place = layout.place_of(first + done / block_size)
    end = min(into.size, done + (layout.chunk_blocks - place.row) * block_size)
    slot = layout.data_slot(place.stripe, place.chunk)
    block = layout.stripe_start(place.stripe) + place.row
    edit piece = into[done..end]
    is_read = (slot != members.missing_slot(place.stripe) and members.read(slot, block, edit piece))
      or sum_others(edit members, slot, block, edit piece, edit buffers.operand)

    if not is_read { panic("a second failure stops the array") }
    done = end
  }
}

// Writes whole blocks of data, starting at `first`, along with their parity.
pub fn write(edit members: Members, edit buffers: Buffers, first: Size, bytes: [u8]) {
  layout = members.state.layout
  stripe_blocks = layout.stripe_blocks()
  end = first + bytes.size / block_size
  for stripe in first / stripe_blocks..end.ceil_div(stripe_blocks) {
    base = stripe * stripe_blocks
    from = max(first - base, 0)
    to = min(end - base, stripe_blocks)
    for band in plan.bands(from, to, layout.chunk_blocks) {
      if band.is_empty() { continue }
      change = Change { layout, stripe, band, bytes, first }
      write_band(edit members, edit buffers, change)
    }
  }
}

// Makes a stripe's parity match its data. Returns false if a drive is missing, or fails before it
// has been read.
pub fn resync(edit members: Members, edit buffers: Buffers, stripe: Size) -> Bool {
  if members.missing_slot(stripe) is not none { return false }
  layout = members.state.layout
  recompute_chunk(edit members, edit buffers, stripe, layout.parity_slot(stripe))
}

// Gives the spare in `slot` its chunk of a stripe.
pub fn rebuild(edit members: Members, edit buffers: Buffers, stripe: Size, slot: Size) {
  if not recompute_chunk(edit members, edit buffers, stripe, slot) {
    panic("a second failure stops the array")
  }
}

fn recompute_chunk(edit members: Members, edit buffers: Buffers, stripe: Size, slot: Size) -> Bool {
  block = members.state.layout.stripe_start(stripe)
  if not sum_others(edit members, slot, block, edit buffers.sum, edit buffers.operand) {
    return false
  }

  members.write(slot, block, buffers.sum)
  true
}

// One band of a write, whose `bytes` start at the array's block `first`.
type Change { layout: Layout, stripe: Size, band: Band, bytes: [u8], first: Size }

// The band's first block on each drive, and its size there in bytes.
fn Change.block(self) -> Size { @layout.stripe_start(@stripe) + @band.first_row }
fn Change.size(self) -> Size { (@band.end_row - @band.first_row) * block_size }

fn Change.new_bytes(self, chunk: Size) -> [u8] {
  block = @layout.block_at(layout.Place { stripe: @stripe, chunk, row: @band.first_row })
  @bytes[(block - @first) * block_size..][..@size()]
}

// All the reads come before the first write, so a drive that fails at any point leaves a stripe
// from which its chunk can be worked out.
fn write_band(edit members: Members, edit buffers: Buffers, change: Change) {
  Change { layout, stripe, band, .. } = change
  edit parity = buffers.sum[..change.size()]
  edit operand = buffers.operand[..change.size()]
  if not compute_parity(edit members, change, edit parity, edit operand)
      and not compute_parity(edit members, change, edit parity, edit operand) {
    panic("a second failure stops the array")
  }

  missing = members.missing_slot(stripe)
  for chunk in band.first_chunk..band.end_chunk {
    slot = layout.data_slot(stripe, chunk)
    if slot != missing { members.write(slot, change.block(), change.new_bytes(chunk)) }
  }

  slot = layout.parity_slot(stripe)
  if slot != missing { members.write(slot, change.block(), parity) }
}

// Returns false if a drive failed, and the band has to be planned again without it.
fn compute_parity(
  edit members: Members,
  change: Change,
  edit parity: [u8],
  edit operand: [u8],
) -> Bool {
  Change { layout, stripe, band, .. } = change
  method = plan.method_for(band, layout.data_chunks(), gap_in(members, stripe))
  match method {
    :skip => return true
    :recompute => parity.fill(0)
    :update => if not members.read(layout.parity_slot(stripe), change.block(), edit parity) {
      return false
    }
  }

  for chunk in 0..layout.data_chunks() {
    // An update cancels the chunks that are replaced. Recomputing adds up the ones that stay.
    if band.has_chunk(chunk) == (method is :update) {
      if not members.read(layout.data_slot(stripe, chunk), change.block(), edit operand) {
        return false
      }

      xor_into(edit parity, operand)
    }

    if band.has_chunk(chunk) { xor_into(edit parity, change.new_bytes(chunk)) }
  }

  true
}

fn gap_in(members: Members, stripe: Size) -> Gap {
  slot = members.missing_slot(stripe) else return :nothing
  if members.state.layout.chunk_in(stripe, slot) is some(chunk) { :chunk(chunk) } else { :parity }
}

// Works out what a slot should hold from what all the others do. Returns false if one of them
// failed.
fn sum_others(
  edit members: Members,
  slot: Size,
  block: Size,
  edit sum: [u8],
  edit operand: [u8],
) -> Bool {
  sum.fill(0)
  for other in 0..members.state.layout.drives {
    if other == slot { continue }
    if not members.read(other, block, edit operand[..sum.size]) { return false }
    xor_into(edit sum, operand[..sum.size])
  }

  true
}

simd fn xor_into(edit sum: [u8], operand: [u8]) {
  require sum.size == operand.size
  claim every at in 0..sum.size { sum[at] == ((old sum)[at] ^ operand[at]) }

  for at in 0..sum.size { sum[at] ^= operand[at] }
}
