// Lemmas for the claims in changes.stet. A reader can skip them.

part of changes

spec fn Change.has_terms(self, terms: Terms, column: Column) -> Bool {
  at = column.offset - @band.first_row * block_size
  every number in 0..@band.end_chunk - @band.first_chunk {
    terms.byte(number, at) == @byte_after(column, @band.first_chunk + number)
  }
}

proof fn others_are_kept(others: Others, column: Column, after: Column, end: Int) {
  require every chunk in 0..end {
    others.first_skipped <= chunk < others.end_skipped or after.byte(chunk) == column.byte(chunk)
  }

  decreases end
  claim others.total(after, end) == others.total(column, end)

  if end > 0 { others_are_kept(others, column, after, end - 1) }
}

proof fn recomputing_works(change: Change, others: Others, terms: Terms, column: Column) {
  spec (layout, band) = (change.layout, change.band)
  spec at = column.offset - band.first_row * block_size

  require change.is_within(layout), change.has_terms(terms, column)
  require others.first_skipped == band.first_chunk, others.end_skipped == band.end_chunk

  claim change.applied_to(column).total(layout)
    == (terms.total(band.end_chunk - band.first_chunk, at)
      ^ others.total(column, layout.data_chunks()))

  after = change.applied_to(column)
  terms_add_up(terms, at, after, band.first_chunk, band.end_chunk - band.first_chunk)
  others_are_kept(others, column, after, layout.data_chunks())
  others_complete(others, after, layout)
}

// What the band's first `count` chunks change in the parity.
spec fn Change.difference(self, column: Column, count: Int) -> u8 {
  if count <= 0 { return 0 }
  chunk = @band.first_chunk + count - 1
  @difference(column, count - 1) ^ (column.byte(chunk) ^ @byte_after(column, chunk))
}

proof fn updating_works(change: Change, column: Column, end: Int) {
  spec band = change.band

  require change.is_within(change.layout), 0 <= end <= change.layout.data_chunks()
  decreases end

  claim change.applied_to(column).run(0, end)
    == (column.run(0, end) ^ change.difference(column, min(end, band.end_chunk) - band.first_chunk))

  if end > 0 {
    updating_works(change, column, end - 1)
    difference = change.difference(column, min(end - 1, band.end_chunk) - band.first_chunk)
    byte_cancels(
      column.run(0, end - 1),
      difference,
      column.byte(end - 1),
      change.byte_after(column, end - 1),
    )
  }
}

proof fn byte_cancels(sum: u8, difference: u8, was: u8, now: u8) {
  claim (sum ^ difference ^ now) == (sum ^ was ^ (difference ^ (was ^ now)))
  claim (sum ^ difference ^ was) == (sum ^ was ^ difference)
}
