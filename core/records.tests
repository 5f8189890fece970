type Slot = Int where 0 <= it <= 254

test "an index reads back as it was written" (fields: List<(u32, u8, u8, u16, u16, Slot?, u32)>) {
  entries = fields.first_items(max_records)
    .map(((stripe, first_chunk, end_chunk, first_row, end_row, missing, checksum)) => {
      record = Record { stripe, band: Band { first_chunk, end_chunk, first_row, end_row } }
      Entry { record, seal: Seal { missing, checksum } }
    })

  expect decode(encode(entries)) == entries
}

test "a full index, of the last band of the largest array, reads back as it was written" {
  band = Band { first_chunk: 253, end_chunk: 254, first_row: 0xfffe, end_row: 0xffff }
  seal = Seal { missing: 254, checksum: 0xffff_ffff }
  entries = List.filled(max_records, Entry { record: Record { stripe: 0xffff_fffe, band }, seal })
  expect decode(encode(entries)) == entries
}

test "a blank or damaged block isn't an index" {
  expect decode(List.filled(block_size, u8(0))) is none

  var bytes = encode([])
  bytes[each(0, count_at, entries_at, checksum_at - 1, checksum_at)] ^= 1
  expect decode(bytes) is none
}

test "an index that counts more records than it can hold is refused, even with a good checksum" {
  var bytes = encode([])
  (start, count) = each((magic, max_records + 1), (unsealed_magic, 409))
  bytes[..start.size].copy_from(start)
  bytes.store_le32(count_at, u32(count))
  bytes.store_le32(checksum_at, crc.crc32c(0, bytes[..checksum_at]))
  expect decode(bytes) is none
}

test "a record's parts go to its chunks' slots, and then to the parity's" {
  layout = Layout { drives: 4, chunk_blocks: 8, stripes: 3, region_stripes: 1 }
  band = Band { first_chunk: 1, end_chunk: 3, first_row: 2, end_row: 7 }
  record = Record { stripe: 2, band }
  expect record.is_within(layout) and record.blocks() == 15
  expect record.parts(layout, start: 20, missing: none).map(part => part.slot) == [3, 0, 1]
}

test "a record leaves a gap for a missing slot, and its other parts stay where they were" {
  layout = Layout { drives: 4, chunk_blocks: 8, stripes: 3, region_stripes: 1 }
  band = Band { first_chunk: 1, end_chunk: 3, first_row: 2, end_row: 7 }
  parts = Record { stripe: 2, band }.parts(layout, start: 20, missing: 0)
  expect parts.map(part => (part.number, part.block, part.slot)) == [(0, 20, 3), (2, 30, 1)]
}
