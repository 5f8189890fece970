// Reads and writes the data in stripes, and keeps their parity.

import ../drives { block_size }
import ./layout { Layout }
import ./members { Members }
import ./plan { Band, Gap }
import ./sums { Terms, terms_at_once }

// Room for a sum, and for the chunks that one pass adds to it. It's kept from one call to the next.
pub type Buffers { sum: List<u8>, operands: List<u8> }

pub fn Buffers.new(layout: Layout) -> Buffers {
  size = layout.chunk_blocks * block_size
  Buffers {
    sum: List.filled(size, u8(0)),
    operands: List.filled(min(layout.drives - 2, terms_at_once) * size, u8(0)),
  }
}

// Reads whole blocks of data, starting at `first`.
pub fn read(edit members: Members, edit buffers: Buffers, first: Size, edit into: [u8]) {
  layout = members.state.layout
  var done: Size = 0
  while done < into.size {
    decreases into.size - done

    place = layout.place_of(first + done / block_size)
    end = min(into.size, done + (layout.chunk_blocks - place.row) * block_size)
    slot = layout.data_slot(place.stripe, place.chunk)
    block = layout.stripe_start(place.stripe) + place.row
    edit piece = into[done..end]
    is_read = (slot != members.missing_slot(place.stripe) and members.read(slot, block, edit piece))
      or sum_others(edit members, slot, block, edit piece, edit buffers.operands)

    if not is_read { panic("a second failure stops the array") }
    done = end
  }
}

// Writes whole blocks of data, starting at `first`, along with their parity.
pub fn write(edit members: Members, edit buffers: Buffers, first: Size, bytes: [u8]) {
  layout = members.state.layout
  stripe_blocks = layout.stripe_blocks()
  end = first + bytes.size / block_size
  for stripe in first / stripe_blocks..end.ceil_div(stripe_blocks) {
    base = stripe * stripe_blocks
    from = max(first - base, 0)
    to = min(end - base, stripe_blocks)
    for band in plan.bands(from, to, layout.chunk_blocks) {
      if band.is_empty() { continue }
      change = Change { layout, stripe, band, bytes, first }
      write_band(edit members, edit buffers, change)
    }
  }
}

// Makes a stripe's parity match its data. Returns false if a drive is missing, or fails before it
// has been read.
pub fn resync(edit members: Members, edit buffers: Buffers, stripe: Size) -> Bool {
  if members.missing_slot(stripe) is not none { return false }
  layout = members.state.layout
  recompute_chunk(edit members, edit buffers, stripe, layout.parity_slot(stripe))
}

// Gives the spare in `slot` its chunk of a stripe.
pub fn rebuild(edit members: Members, edit buffers: Buffers, stripe: Size, slot: Size) {
  if not recompute_chunk(edit members, edit buffers, stripe, slot) {
    panic("a second failure stops the array")
  }
}

fn recompute_chunk(edit members: Members, edit buffers: Buffers, stripe: Size, slot: Size) -> Bool {
  block = members.state.layout.stripe_start(stripe)
  if not sum_others(edit members, slot, block, edit buffers.sum, edit buffers.operands) {
    return false
  }

  members.write(slot, block, buffers.sum)
  true
}

// One band of a write, whose `bytes` start at the array's block `first`.
type Change { layout: Layout, stripe: Size, band: Band, bytes: [u8], first: Size }

// The band's first block on each drive, and its size there in bytes.
fn Change.block(self) -> Size { @layout.stripe_start(@stripe) + @band.first_row }
fn Change.size(self) -> Size { (@band.end_row - @band.first_row) * block_size }

fn Change.new_bytes(self, chunk: Size) -> [u8] { @bytes[@start_of(chunk)..][..@size()] }

// The new bytes of all the band's chunks.
fn Change.terms(self) -> Terms {
  Terms {
    bytes: @bytes[@start_of(@band.first_chunk)..],
    count: @band.end_chunk - @band.first_chunk,
    stride: @layout.chunk_blocks * block_size,
  }
}

fn Change.start_of(self, chunk: Size) -> Size {
  block = @layout.block_at(layout.Place { stripe: @stripe, chunk, row: @band.first_row })
  (block - @first) * block_size
}

// All the reads come before the first write, so a drive that fails at any point leaves a stripe
// from which its chunk can be worked out.
fn write_band(edit members: Members, edit buffers: Buffers, change: Change) {
  Change { layout, stripe, band, .. } = change
  edit parity = buffers.sum[..change.size()]
  if not compute_parity(edit members, change, edit parity, edit buffers.operands)
      and not compute_parity(edit members, change, edit parity, edit buffers.operands) {
    panic("a second failure stops the array")
  }

  missing = members.missing_slot(stripe)
  for chunk in band.first_chunk..band.end_chunk {
    slot = layout.data_slot(stripe, chunk)
    if slot != missing { members.write(slot, change.block(), change.new_bytes(chunk)) }
  }

  slot = layout.parity_slot(stripe)
  if slot != missing { members.write(slot, change.block(), parity) }
}

// Returns false if a drive failed, and the band has to be planned again without it.
fn compute_parity(
  edit members: Members,
  change: Change,
  edit parity: [u8],
  edit operands: [u8],
) -> Bool {
  Change { layout, stripe, band, .. } = change
  block = change.block()
  match plan.method_for(band, layout.data_chunks(), gap_in(members, stripe)) {
    :skip => true
    :recompute => {
      sums.set(edit parity, change.terms())
      add_drives(edit members, block, edit parity, edit operands, slot => {
        layout.chunk_in(stripe, slot) is some(chunk) and not band.has_chunk(chunk)
      })
    }
    :update => {
      if not members.read(layout.parity_slot(stripe), block, edit parity) { return false }
      edit replaced = operands[..parity.size]
      for chunk in band.first_chunk..band.end_chunk {
        if not members.read(layout.data_slot(stripe, chunk), block, edit replaced) { return false }
        sums.add_two(edit parity, replaced, change.new_bytes(chunk))
      }

      true
    }
  }
}

fn gap_in(members: Members, stripe: Size) -> Gap {
  slot = members.missing_slot(stripe) else return :nothing
  if members.state.layout.chunk_in(stripe, slot) is some(chunk) { :chunk(chunk) } else { :parity }
}

// Works out what a slot should hold from what all the others do. Returns false if one of them
// failed.
fn sum_others(
  edit members: Members,
  slot: Size,
  block: Size,
  edit sum: [u8],
  edit operands: [u8],
) -> Bool {
  first = if slot == 0 { 1 } else { 0 }
  members.read(first, block, edit sum)
    and add_drives(edit members, block, edit sum, edit operands, other => {
      other != first and other != slot
    })
}

// Adds to `sum` what some slots hold at `block`. Returns false if one of their drives failed.
fn add_drives(
  edit members: Members,
  block: Size,
  edit sum: [u8],
  edit operands: [u8],
  is_wanted: fn(Size) -> Bool,
) -> Bool {
  var count: Size = 0
  for slot in 0..members.state.layout.drives {
    if not is_wanted(slot) { continue }
    if not members.read(slot, block, edit operands.chunk(count, sum.size)) { return false }
    count += 1
    if count == terms_at_once {
      sums.add(edit sum, Terms { bytes: operands, count, stride: sum.size })
      count = 0
    }
  }

  sums.add(edit sum, Terms { bytes: operands, count, stride: sum.size })
  true
}
