// Lemmas for the claims in changes.stet. A reader can skip them.

part of changes

spec fn Change.has_terms(self, terms: Terms, column: Column) -> Bool {
  at = column.offset - @band.first_row * block_size
  every number in 0..@band.end_chunk - @band.first_chunk {
    terms.byte(number, at) == @byte_after(column, @band.first_chunk + number)
  }
}

proof fn others_are_kept(others: Others, column: Column, after: Column, end: Int) {
  require every chunk in 0..end {
    others.first_skipped <= chunk < others.end_skipped or after.byte(chunk) == column.byte(chunk)
  }

  decreases end
  claim others.total(after, end) == others.total(column, end)

  if end > 0 { others_are_kept(others, column, after, end - 1) }
}

proof fn recomputing_works(change: Change, others: Others, terms: Terms, column: Column) {
  spec (layout, band) = (change.layout, change.band)
  spec at = column.offset - band.first_row * block_size

  require change.is_within(layout), change.has_terms(terms, column)
  require others.first_skipped == band.first_chunk, others.end_skipped == band.end_chunk

  claim change.applied_to(column).total(layout)
    == (terms.total(band.end_chunk - band.first_chunk, at)
      ^ others.total(column, layout.data_chunks()))

  after = change.applied_to(column)
  terms_add_up(terms, at, after, band.first_chunk, band.end_chunk - band.first_chunk)
  others_are_kept(others, column, after, layout.data_chunks())
  others_complete(others, after, layout)
}

// Where a column's byte is, in the band's rows.
spec fn Change.index_of(self, column: Column) -> Int {
  column.offset - @band.first_row * block_size
}

proof fn columns_are_in_band(change: Change) {
  require change.is_within(change.layout)
  claim every column: Column {
    if column.stripe == change.stripe {
      column.index_in(change.layout, change.block()) == change.index_of(column)
    }
  }
}

proof fn recomputing_gives_parity(change: Change, terms: Terms, new_audio: [u8], parity: [u8]) {
  require change.is_within(change.layout),
    parity.size == change.size(),
    new_audio.size == parity.size
  require every at in 0..new_audio.size {
    new_audio[at] == terms.total(change.band.end_chunk - change.band.first_chunk, at)
  }

  claim every column: Column {
    at = column.index_in(change.layout, change.block())
    if change.reaches(column) {
      at == change.index_of(column)
        and if change.has_terms(terms, column)
            and parity[at]
              == (new_audio[at] ^ change.others().total(column, change.layout.data_chunks())) {
                parity[at] == change.applied_to(column).total(change.layout)
              }
    }
  } by {
    if change.has_terms(terms, column) { recomputing_works(change, change.others(), terms, column) }
  }
}

// What the band's first `count` chunks change in the parity.
spec fn Change.difference(self, column: Column, count: Int) -> u8 {
  if count <= 0 { return 0 }
  chunk = @band.first_chunk + count - 1
  @difference(column, count - 1) ^ (column.byte(chunk) ^ @byte_after(column, chunk))
}

proof fn updating_works(change: Change, column: Column, end: Int) {
  spec band = change.band

  require change.is_within(change.layout), 0 <= end <= change.layout.data_chunks()
  decreases end

  claim change.applied_to(column).run(0, end)
    == (column.run(0, end) ^ change.difference(column, min(end, band.end_chunk) - band.first_chunk))

  if end > 0 {
    updating_works(change, column, end - 1)
    difference = change.difference(column, min(end - 1, band.end_chunk) - band.first_chunk)
    byte_cancels(
      column.run(0, end - 1),
      difference,
      column.byte(end - 1),
      change.byte_after(column, end - 1),
    )
  }
}

proof fn byte_cancels(sum: u8, difference: u8, was: u8, now: u8) {
  claim (sum ^ difference ^ now) == (sum ^ was ^ (difference ^ (was ^ now)))
  claim (sum ^ difference ^ was) == (sum ^ was ^ difference)
}

// Whether the old parity has had the difference added for each of the band's chunks below `end`.
spec fn Change.is_updated(self, column: Column, end: Int, parity: [u8]) -> Bool {
  if @reaches(column) {
    parity[@index_of(column)] == (column.parity ^ @difference(column, end - @band.first_chunk))
  }
}

proof fn chunk_is_updated(
  change: Change,
  chunk: Size,
  earlier: [u8],
  replaced: [u8],
  parity: [u8],
) {
  require change.is_within(change.layout), change.band.has_chunk(chunk)
  require parity.size == change.size(), earlier.size == parity.size, replaced.size == parity.size
  claim every column: Column {
    at = change.index_of(column)
    if change.reaches(column)
        and change.is_updated(column, chunk, earlier)
        and replaced[at] == column.byte(chunk)
        and parity[at] == (earlier[at] ^ (replaced[at] ^ change.byte_after(column, chunk))) {
      change.is_updated(column, chunk + 1, parity)
    }
  } by {
    step = column.byte(chunk) ^ change.byte_after(column, chunk)
    regroup(column.parity, change.difference(column, chunk - change.band.first_chunk), step)
  }
}

proof fn updating_gives_parity(change: Change, parity: [u8]) {
  require change.is_within(change.layout), parity.size == change.size()
  claim every column: Column {
    if change.reaches(column)
        and column.is_sound(change.layout)
        and change.is_updated(column, change.band.end_chunk, parity) {
      parity[change.index_of(column)] == change.applied_to(column).total(change.layout)
    }
  } by {
    updating_works(change, column, change.layout.data_chunks())
  }
}
