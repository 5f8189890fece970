test "a write that starts and ends inside chunks makes three bands" {
  expect bands(3, 9, 4) == [
    Band { first_chunk: 1, end_chunk: 3, first_row: 0, end_row: 1 },
    Band { first_chunk: 1, end_chunk: 2, first_row: 1, end_row: 3 },
    Band { first_chunk: 0, end_chunk: 2, first_row: 3, end_row: 4 },
  ]
}

test "a full stripe is one band" {
  expect bands(0, 12, 4).filter(band => not band.is_empty())
    == [Band { first_chunk: 0, end_chunk: 3, first_row: 0, end_row: 4 }]
}

const one_chunk = Band { first_chunk: 2, end_chunk: 3, first_row: 0, end_row: 1 }

test method_for {
  one_chunk, 7, :nothing  => :update
  one_chunk, 3, :nothing  => :recompute
  one_chunk, 7, :chunk(2) => :recompute
  one_chunk, 3, :chunk(0) => :update
  one_chunk, 3, :parity   => :skip
}
