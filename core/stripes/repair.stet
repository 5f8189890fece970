// Makes parity match data again: from the journal, from a stripe's data, or on a spare.

part steps/repair

import ../../drives { block_size }
import ../column { Column, reads_agree }
import ../members { Members }
import ../records { Record }
import ./adding { Buffers, Others, add_others, others_complete }
import ./changes { is_covered }

// Writes the journal's records to the members again, after which each stripe's parity matches its
// data. Returns false if there's no journal, or it's dropped before the end.
pub fn replay(edit members: Members, edit buffers: Buffers) -> Bool {
  claim if succeeds { members.follows(old members) } else { members.is_stopped() }
  claim if succeeds and result { old members.state.has_journal }
  claim never uses Members.read

  // It revisits only marked stripes, and gives a drive nothing but what the journal just gave.
  claim before Members.write(now, _, block, written) {
    if (old members).is_saved() { is_covered(now, block, written.size) }
  }

  claim before Members.write(_, _, _, written) {
    last Members.read_journal(_, _, bytes) returned true and bytes == written
  }

  layout = members.state.layout
  parts = members.load_journal() else return false
  for part in parts {
    invariant members.follows(old members)

    // The slot's drive may have gone since the record was written.
    Record { stripe, band } = part.record
    if part.slot == members.missing_slot(stripe) { continue }

    edit bytes = buffers.sum[..part.record.rows() * block_size]
    if not members.read_journal(part, edit bytes) { return false }
    members.write(part.slot, layout.stripe_start(stripe) + band.first_row, bytes)
  }

  true
}

// Makes a stripe's parity match its data. Returns false if a drive is missing, or fails before it
// has been read.
pub fn resync(edit members: Members, edit buffers: Buffers, stripe: Size) -> Bool {
  claim before Members.read(now, slot, _, _) { slot != now.missing_slot(stripe) }
  claim if succeeds { members.follows(old members) } else { members.is_stopped() }

  claim if succeeds and result {
    recompute_chunk(_, _, stripe, (old members).state.layout.parity_slot(stripe)) returned true
  }

  if members.missing_slot(stripe) is not none { return false }
  layout = members.state.layout
  recompute_chunk(edit members, edit buffers, stripe, layout.parity_slot(stripe))
}

// Gives the spare in `slot` its chunk of a stripe.
pub fn rebuild(edit members: Members, edit buffers: Buffers, stripe: Size, slot: Size) {
  proved require members.missing_slot(stripe) == slot
  claim before Members.read(now, other, _, _) { other != now.missing_slot(stripe) }
  claim if succeeds { members.follows(old members) } else { members.is_stopped() }
  claim succeeds or fails :no_power | :too_many_failures | :opened_elsewhere
  claim if succeeds { recompute_chunk(_, _, stripe, slot) returned true }

  if not recompute_chunk(edit members, edit buffers, stripe, slot) {
    panic("a second failure stops the array")
  }
}

// Gives a slot the sum of what all the others hold. Returns false if one of those failed.
fn recompute_chunk(edit members: Members, edit buffers: Buffers, stripe: Size, slot: Size) -> Bool {
  spec old_layout = (old members).state.layout
  require buffers.sum.size == members.state.layout.chunk_blocks * block_size
  claim if succeeds { members.follows(old members) } else { members.is_stopped() }
  claim if succeeds and result { Members.write(_, slot) returned _ }
  claim before Members.write(_, _, _, bytes) { bytes.size == old_layout.chunk_blocks * block_size }
  claim before Members.write(_, to, at_block, bytes) {
    to == slot and at_block == old_layout.stripe_start(stripe) and every column: Column {
      if column.stripe == stripe
          and column.offset < bytes.size
          and reads_agree(old_layout, column) {
        bytes[column.offset] == column.rest_of(old_layout, slot)
      }
    }
  }

  layout = members.state.layout
  block = layout.stripe_start(stripe)

  // The sum of the parity starts with the first chunk, and that of a chunk starts with the parity.
  chunk = layout.chunk_in(stripe, slot)
  first = if chunk is none { layout.data_slot(stripe, 0) } else { layout.parity_slot(stripe) }
  skipped = chunk else 0
  others = Others { stripe, block, first_skipped: skipped, end_skipped: skipped + 1 }
  is_read = members.read(first, block, edit buffers.sum)
    and add_others(edit members, others, edit buffers.sum, edit buffers.operands)

  prove every column: Column {
    if is_read
        and column.stripe == stripe
        and column.offset < buffers.sum.size
        and reads_agree(layout, column) {
      buffers.sum[column.offset] == column.rest_of(layout, slot)
    }
  } by {
    others_complete(others, column, layout)
    prove layout.chunk_in(stripe, first) == if chunk is none { some(0) } else { none }
    cancel(column.parity, others.total(column, layout.data_chunks()), column.byte(skipped))
  }

  if is_read { members.write(slot, block, buffers.sum) }
  is_read
}
