// Lemmas for the claims in adding.stet. A reader can skip them.

part of adding

// The sum of the operands that have been read, and not yet added.
spec fn waiting(operands: [u8], count: Size, size: Size, at: Int) -> u8 {
  opaque
  Terms { bytes: operands, count, stride: size }.total(count, at)
}

// Whether `sum` and the operands that are waiting add up to `start` and the chunks below `end`.
spec fn Others.is_counted(
  self,
  layout: Layout,
  column: Column,
  end: Int,
  start: [u8],
  sum: [u8],
  operands: [u8],
  count: Size,
) -> Bool {
  at = column.index_in(layout, @block)
  if column.stripe == @stripe and 0 <= at < sum.size {
    (sum[at] ^ waiting(operands, count, sum.size, at)) == (start[at] ^ @total(column, end))
  }
}

// Reading a chunk into the next operand, which turns `earlier` into `operands`, counts that chunk.
proof fn operand_is_counted(
  others: Others,
  layout: Layout,
  chunk: Size,
  start: [u8],
  sum: [u8],
  earlier: [u8],
  operands: [u8],
  count: Size,
) {
  require chunk < layout.data_chunks(), not (others.first_skipped <= chunk < others.end_skipped)
  require count < 3, start.size == sum.size, earlier.size == operands.size
  require (count + 1) * sum.size <= operands.size
  require every at in 0..count * sum.size { operands[at] == earlier[at] }

  claim layout.chunk_in(others.stripe, layout.data_slot(others.stripe, chunk)) == chunk
  claim every column: Column {
    at = column.index_in(layout, others.block)
    if others.is_counted(layout, column, chunk, start, sum, earlier, count)
        and (if column.stripe == others.stripe and 0 <= at < sum.size {
          operands[count * sum.size + at] == column.byte(chunk)
        }) {
      others.is_counted(layout, column, chunk + 1, start, sum, operands, count + 1)
    }
  } by {
    at = column.index_in(layout, others.block)
    if column.stripe == others.stripe and 0 <= at < sum.size {
      prove waiting(operands, count + 1, sum.size, at)
        == (waiting(earlier, count, sum.size, at) ^ operands[count * sum.size + at])
      regroup(sum[at], waiting(earlier, count, sum.size, at), column.byte(chunk))
      regroup(start[at], others.total(column, chunk), column.byte(chunk))
    }
  }
}

pub proof fn regroup(a: u8, b: u8, c: u8) { claim (a ^ (b ^ c)) == ((a ^ b) ^ c) }

pub proof fn runs_join(column: Column, first: Int, count: Int, more: Int) {
  require count >= 0, more >= 0
  decreases more
  claim column.run(first, count + more)
    == (column.run(first, count) ^ column.run(first + count, more))

  if more > 0 {
    runs_join(column, first, count, more - 1)
    regroup(
      column.run(first, count),
      column.run(first + count, more - 1),
      column.byte(first + count + more - 1),
    )
  }
}

pub proof fn terms_add_up(terms: Terms, at: Int, column: Column, first: Int, count: Int) {
  require every number in 0..count { terms.byte(number, at) == column.byte(first + number) }
  decreases count
  claim terms.total(count, at) == column.run(first, count)

  if count > 0 { terms_add_up(terms, at, column, first, count - 1) }
}

proof fn others_are_the_rest(others: Others, column: Column, end: Int) {
  require others.first_skipped <= others.end_skipped, end >= 0
  decreases end
  claim others.total(column, end)
    == (column.run(0, min(end, others.first_skipped))
      ^ column.run(others.end_skipped, end - others.end_skipped))

  if end > 0 {
    others_are_the_rest(others, column, end - 1)
    regroup(
      column.run(0, others.first_skipped),
      column.run(others.end_skipped, end - 1 - others.end_skipped),
      column.byte(end - 1),
    )
  }
}

pub proof fn others_complete(others: Others, column: Column, layout: Layout) {
  require others.first_skipped <= others.end_skipped <= layout.data_chunks()
  claim column.total(layout)
    == (others.total(column, layout.data_chunks())
      ^ column.run(others.first_skipped, others.end_skipped - others.first_skipped))

  others_are_the_rest(others, column, layout.data_chunks())
  runs_join(column, 0, others.first_skipped, others.end_skipped - others.first_skipped)
  runs_join(column, 0, others.end_skipped, layout.data_chunks() - others.end_skipped)
}
