// Lemmas for the claims in adding.stet. A reader can skip them.

part of adding

// The sum of the operands that have been read, and not yet added.
spec fn waiting(operands: [u8], count: Size, size: Size, at: Int) -> u8 {
  opaque
  Terms { bytes: operands, count, stride: size }.total(count, at)
}

pub proof fn regroup(a: u8, b: u8, c: u8) { claim (a ^ (b ^ c)) == ((a ^ b) ^ c) }

pub proof fn runs_join(column: Column, first: Int, count: Int, more: Int) {
  require count >= 0, more >= 0
  decreases more
  claim column.run(first, count + more)
    == (column.run(first, count) ^ column.run(first + count, more))

  if more > 0 {
    runs_join(column, first, count, more - 1)
    regroup(
      column.run(first, count),
      column.run(first + count, more - 1),
      column.byte(first + count + more - 1),
    )
  }
}

pub proof fn terms_add_up(terms: Terms, at: Int, column: Column, first: Int, count: Int) {
  require every number in 0..count { terms.byte(number, at) == column.byte(first + number) }
  decreases count
  claim terms.total(count, at) == column.run(first, count)

  if count > 0 { terms_add_up(terms, at, column, first, count - 1) }
}

proof fn others_are_the_rest(others: Others, column: Column, end: Int) {
  require others.first_skipped <= others.end_skipped, end >= 0
  decreases end
  claim others.total(column, end)
    == (column.run(0, min(end, others.first_skipped))
      ^ column.run(others.end_skipped, end - others.end_skipped))

  if end > 0 {
    others_are_the_rest(others, column, end - 1)
    regroup(
      column.run(0, others.first_skipped),
      column.run(others.end_skipped, end - 1 - others.end_skipped),
      column.byte(end - 1),
    )
  }
}

pub proof fn others_complete(others: Others, column: Column, layout: Layout) {
  require others.first_skipped <= others.end_skipped <= layout.data_chunks()
  claim column.total(layout)
    == (others.total(column, layout.data_chunks())
      ^ column.run(others.first_skipped, others.end_skipped - others.first_skipped))

  others_are_the_rest(others, column, layout.data_chunks())
  runs_join(column, 0, others.first_skipped, others.end_skipped - others.first_skipped)
  runs_join(column, 0, others.end_skipped, layout.data_chunks() - others.end_skipped)
}
