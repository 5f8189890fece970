// Decides how to write part of a stripe, without touching a drive.

// A rectangle in a stripe's data: the same rows of some neighboring chunks. Each row of a stripe
// has its own block of parity, so a band can be written by itself.
pub data Band { first_chunk: Size, end_chunk: Size, first_row: Size, end_row: Size }

pub fn Band.has_chunk(self, chunk: Size) -> Bool { @first_chunk <= chunk < @end_chunk }
pub fn Band.is_empty(self) -> Bool { @first_chunk >= @end_chunk or @first_row >= @end_row }

pub spec fn Band.has(self, chunk: Int, row: Int) -> Bool {
  @first_chunk <= chunk < @end_chunk and @first_row <= row < @end_row
}

// Cuts the blocks `from..to` of a stripe into three bands that share no row. Some may be empty.
pub fn bands(from: Size, to: Size, chunk_blocks: Size) -> [Band; 3] {
  require from <= to < 1 << 32, chunk_blocks > 0
  claim every chunk in 0..1 << 32 {
    every row in 0..chunk_blocks {
      (from <= chunk * chunk_blocks + row < to)
        == (result[0].has(chunk, row) or result[1].has(chunk, row) or result[2].has(chunk, row))
    }
  }

  claim result[0].end_row <= result[1].first_row <= result[1].end_row <= result[2].first_row
  claim result[2].end_row <= chunk_blocks

  from_row = from % chunk_blocks
  to_row = to % chunk_blocks
  low = min(from_row, to_row)
  high = max(from_row, to_row)
  [
    band_of(from, to, chunk_blocks, 0, low),
    band_of(from, to, chunk_blocks, low, high),
    band_of(from, to, chunk_blocks, high, chunk_blocks),
  ]
}

fn band_of(from: Size, to: Size, chunk_blocks: Size, first_row: Size, end_row: Size) -> Band {
  Band {
    first_chunk: from / chunk_blocks + Int(first_row < from % chunk_blocks),
    end_chunk: to / chunk_blocks + Int(first_row < to % chunk_blocks),
    first_row,
    end_row,
  }
}

// `recompute` reads the chunks that stay as they are. `update` reads the old parity and the chunks
// that are being replaced. `skip` is for a stripe whose parity drive is missing.
pub type Method = recompute | update | skip

// What a stripe has on the drive that's missing.
pub type Gap = nothing | parity | chunk(Size)

// How many chunks a method reads.
spec fn reads(method: Method, band: Band, data_chunks: Int) -> Int {
  match method {
    :recompute => data_chunks - (band.end_chunk - band.first_chunk)
    :update => 1 + band.end_chunk - band.first_chunk
    :skip => 0
  }
}

// Chooses how to work out a band's new parity.
pub fn method_for(band: Band, data_chunks: Size, gap: Gap) -> Method {
  require band.first_chunk < band.end_chunk <= data_chunks
  require if gap is :chunk(missing) { missing < data_chunks } else { true }

  // Parity is kept whenever it has a drive, and the missing chunk is never read.
  claim (result is :skip) == (gap is :parity)
  claim if gap is :chunk(missing) { (result is :recompute) == band.has_chunk(missing) }

  // A full stripe needs no reads, and a whole array does the fewest.
  claim if band.first_chunk == 0 and band.end_chunk == data_chunks {
    reads(result, band, data_chunks) == 0
  }

  claim if gap is :nothing {
    reads(result, band, data_chunks)
      == min(reads(:recompute, band, data_chunks), reads(:update, band, data_chunks))
  }

  written = band.end_chunk - band.first_chunk
  match gap {
    :parity => :skip
    :chunk(missing) => if band.has_chunk(missing) { :recompute } else { :update }
    :nothing => if data_chunks - written <= written + 1 { :recompute } else { :update }
  }
}
