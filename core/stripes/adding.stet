// Adds up a stripe's chunks as it reads them, which reading, writing and repair all need.

part steps/adding

import ../../drives { block_size }
import ../column { Column, reads_agree }
import ../layout { Layout }
import ../members { Members }
import ../sums { Terms, terms_at_once }

// Room for a sum, and for the chunks that one pass adds to it. It's kept from one call to the next.
pub data Buffers { sum: List<u8>, operands: List<u8> }

pub fn Buffers.new(layout: Layout) -> Buffers {
  size = layout.chunk_blocks * block_size
  Buffers {
    sum: List.filled(size, u8(0)),
    operands: List.filled(min(layout.data_chunks() - 1, terms_at_once) * size, u8(0)),
  }
}

// The rows from `block` on, of all a stripe's chunks of data but a run of them.
pub data Others { stripe: Size, block: Size, first_skipped: Size, end_skipped: Size }

// The sum of those that are below `end`.
pub spec fn Others.total(self, column: Column, end: Int) -> u8 {
  if end <= 0 { return 0 }
  is_skipped = @first_skipped <= end - 1 < @end_skipped
  @total(column, end - 1) ^ if is_skipped { 0 } else { column.byte(end - 1) }
}

// Reads those rows into `operands`, and adds them to `sum` a few at a time. Returns false if one of
// their drives failed.
pub fn add_others(
  edit members: Members,
  others: Others,
  edit sum: [u8],
  edit operands: [u8],
) -> Bool {
  spec old_layout = (old members).state.layout
  claim if succeeds { members.follows(old members) } else { members.is_stopped() }
  claim if succeeds and result { members.state.health == old members.state.health }
  claim before Members.read(now, slot, block, _) {
    now.state.health == (old members).state.health
      and block == others.block
      and slot < old_layout.drives
      and old_layout.chunk_in(others.stripe, slot) is some(chunk)
      and not (others.first_skipped <= chunk < others.end_skipped)
  }

  claim every column: Column {
    at = column.index_in(old_layout, others.block)
    if succeeds
        and result
        and column.stripe == others.stripe
        and 0 <= at < sum.size
        and reads_agree(old_layout, column) {
      sum[at] == ((old sum)[at] ^ others.total(column, old_layout.data_chunks()))
    }
  }

  layout = members.state.layout
  var count: Size = 0
  for chunk in 0..layout.data_chunks() {
    // There are `count` operands that have been read and not yet added, and room for one more.
    invariant count < 3 and count * sum.size <= operands.size
    invariant every column: Column {
      if reads_agree(layout, column) {
        others.is_counted(layout, column, chunk, old sum, sum, operands, count)
      }
    }

    if others.first_skipped <= chunk < others.end_skipped { continue }
    slot = layout.data_slot(others.stripe, chunk)
    spec earlier = operands
    if not members.read(slot, others.block, edit operands.chunk(count, sum.size)) { return false }
    proof operand_is_counted(others, layout, chunk, old sum, sum, earlier, operands, count)

    count += 1
    if count == terms_at_once {
      sums.add(edit sum, Terms { bytes: operands, count, stride: sum.size })
      count = 0
    }
  }

  sums.add(edit sum, Terms { bytes: operands, count, stride: sum.size })
  true
}
