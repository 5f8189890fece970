// What the journal's drive holds: its label, an index, and then the records one after another.
//
// A record is one band of a write: the new blocks of each of its chunks, and then their new parity.
// It leaves a gap for a chunk whose drive is missing. Only the index says which records there are.
// That's one block, so a power cut leaves either the old list or the new one, and nothing else on
// the drive is ever taken for a record.

import crc
import ../drives { block_size }
import ./layout { Layout }
import ./plan { Band }

pub const index_block = 1
pub const first_record_block = 2

const magic = "StJournl"

// Where each field starts. Numbers are little-endian, and the checksum covers all that's before it.
const count_at = 8
const entries_at = 12
const entry_size = 10
const checksum_at = block_size - 4

pub const max_records = (checksum_at - entries_at) / entry_size

pub data Record { stripe: Size, band: Band }

// A record has a part for each of its chunks and one for the parity, each of `rows` blocks.
pub fn Record.parts(self) -> Size { @band.end_chunk - @band.first_chunk + 1 }
pub fn Record.rows(self) -> Size { @band.end_row - @band.first_row }
pub fn Record.blocks(self) -> Size { @parts() * @rows() }

// The slot that a part belongs on.
pub fn Record.slot_of(self, layout: Layout, part: Size) -> Size {
  chunk = @band.first_chunk + part
  if chunk < @band.end_chunk { return layout.data_slot(@stripe, chunk) }
  layout.parity_slot(@stripe)
}

pub fn Record.is_within(self, layout: Layout) -> Bool {
  @stripe < layout.stripes
    and @band.first_row < @band.end_row <= layout.chunk_blocks
    and @band.first_chunk < @band.end_chunk <= layout.data_chunks()
}

// Once it's been emptied, even the smallest journal has room for any record.
pub proof fn any_record_fits(layout: Layout, record: Record) {
  require record.is_within(layout)
  claim first_record_block + record.blocks() <= layout.min_journal_blocks()
}

pub fn encode(records: [Record]) -> List<u8> {
  require records.size <= max_records

  var bytes = List.filled(block_size, u8(0))
  bytes[..magic.size].copy_from(magic)
  bytes.store_le32(count_at, u32(records.size))
  for number, Record { stripe, band } in records {
    edit entry = bytes[entries_at..].chunk(number, entry_size)
    entry.store_le32(0, u32(stripe))
    entry.store_le16(4, u16(band.first_row))
    entry.store_le16(6, u16(band.end_row))
    entry[8] = u8(band.first_chunk)
    entry[9] = u8(band.end_chunk)
  }

  bytes.store_le32(checksum_at, crc.crc32c(0, bytes[..checksum_at]))
  bytes
}

// Returns none for a block that isn't an index, such as a blank or a damaged one.
pub fn decode(bytes: [u8]) -> List<Record>? {
  if bytes.size != block_size or not bytes.starts_with(magic) { return none }
  if bytes.load_le32(checksum_at) != crc.crc32c(0, bytes[..checksum_at]) { return none }

  count = Int(bytes.load_le32(count_at))
  if count > max_records { return none }
  List.filled_by(count, number => decode_entry(bytes[entries_at..].chunk(number, entry_size)))
}

fn decode_entry(entry: [u8]) -> Record {
  band = Band {
    first_row: entry.load_le16(4),
    end_row: entry.load_le16(6),
    first_chunk: entry[8],
    end_chunk: entry[9],
  }

  Record { stripe: entry.load_le32(0), band }
}
