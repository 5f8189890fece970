// What the journal's drive holds: its label, an index, and then the records one after another.
//
// A record is one band of a write: the new blocks of each of its chunks, and then their new parity.
// It leaves a gap for a chunk whose drive is missing. Only the index says which records there are.
// That's one block, so a power cut leaves either the old list or the new one, and nothing else on
// the drive is ever taken for a record. Each of its entries has a seal, which shows any damage to
// the record. An earlier version's index has another magic, and shorter entries with no seals.

import crc
import ../drives { block_size }
import ./layout { Layout }
import ./plan { Band }

pub const index_block = 1
pub const first_record_block = 2

const magic = "StJourn2"
const unsealed_magic = "StJournl"

// Where each field starts. Numbers are little-endian, and the checksum covers all that's before it.
const count_at = 8
const entries_at = 12
const unsealed_entry_size = 10
const entry_size = 15
const checksum_at = block_size - 4

pub const max_records = (checksum_at - entries_at) / entry_size

// Stands for no slot in a seal. No array is wide enough to have it.
const no_slot = 0xff

pub data Record { stripe: Size, band: Band }

// The slot whose part of a record was left out, and a checksum of the other parts' checksums.
pub data Seal { missing: Size?, checksum: u32 = 0 }

pub data Entry { record: Record, seal: Seal? }

// One of a record's chunks, or its parity. It starts at `block` of the journal, and belongs on
// `slot`. It only has a checksum once it has been checked against its record's seal.
pub data Part { record: Record, number: Size, block: Size, slot: Size, checksum: u32? = none }

pub fn part_checksum(bytes: [u8]) -> u32 { crc.crc32c(0, bytes) }

pub fn Seal.add(edit self, of_part: u32) { @checksum = crc.crc32c(@checksum, of_part.le_bytes()) }

// A record has a part for each of its chunks and one for the parity, each of `rows` blocks.
fn Record.part_count(self) -> Size { @band.end_chunk - @band.first_chunk + 1 }
pub fn Record.rows(self) -> Size { @band.end_row - @band.first_row }
pub fn Record.blocks(self) -> Size { @part_count() * @rows() }

// The parts of a record that starts at this block of the journal, but for the `missing` slot's.
pub fn Record.parts(self, layout: Layout, start: Size, missing: Size?) -> List<Part> {
  claim every part in result { part.record == self }

  var parts = List<Part>()
  parts.reserve(@part_count())
  for number in 0..@part_count() {
    slot = @slot_of(layout, number)
    if slot == missing { continue }
    parts.push(Part { record: self, number, block: start + number * @rows(), slot })
  }

  parts
}

fn Record.slot_of(self, layout: Layout, number: Size) -> Size {
  chunk = @band.first_chunk + number
  if chunk < @band.end_chunk { return layout.data_slot(@stripe, chunk) }
  layout.parity_slot(@stripe)
}

pub fn Record.is_within(self, layout: Layout) -> Bool {
  @stripe < layout.stripes
    and @band.first_row < @band.end_row <= layout.chunk_blocks
    and @band.first_chunk < @band.end_chunk <= layout.data_chunks()
}

// Once it's been emptied, even the smallest journal has room for any record.
pub proof fn any_record_fits(layout: Layout, record: Record) {
  require record.is_within(layout)
  claim first_record_block + record.blocks() <= layout.min_journal_blocks()
}

pub fn encode(entries: [Entry]) -> List<u8> {
  require entries.size <= max_records

  var bytes = List.filled(block_size, u8(0))
  bytes[..magic.size].copy_from(magic)
  bytes.store_le32(count_at, u32(entries.size))
  for number, Entry { record: Record { stripe, band }, seal } in entries {
    Seal { missing, checksum } = seal else panic("a journal is emptied before it's added to")
    edit entry = bytes[entries_at..].chunk(number, entry_size)
    entry.store_le32(0, u32(stripe))
    entry.store_le16(4, u16(band.first_row))
    entry.store_le16(6, u16(band.end_row))
    entry[8] = u8(band.first_chunk)
    entry[9] = u8(band.end_chunk)
    entry[10] = u8(missing else no_slot)
    entry.store_le32(11, checksum)
  }

  bytes.store_le32(checksum_at, crc.crc32c(0, bytes[..checksum_at]))
  bytes
}

// Returns none for a block that isn't an index, such as a blank or a damaged one.
pub fn decode(bytes: [u8]) -> List<Entry>? {
  is_sealed = bytes.starts_with(magic)
  if bytes.size != block_size or not (is_sealed or bytes.starts_with(unsealed_magic)) {
    return none
  }

  if bytes.load_le32(checksum_at) != crc.crc32c(0, bytes[..checksum_at]) { return none }

  count = Int(bytes.load_le32(count_at))
  size = if is_sealed { entry_size } else { unsealed_entry_size }
  if entries_at + count * size > checksum_at { return none }
  List.filled_by(count, number => decode_entry(bytes[entries_at..].chunk(number, size)))
}

fn decode_entry(entry: [u8]) -> Entry {
  band = Band {
    first_row: entry.load_le16(4),
    end_row: entry.load_le16(6),
    first_chunk: entry[8],
    end_chunk: entry[9],
  }

  record = Record { stripe: entry.load_le32(0), band }
  if entry.size == unsealed_entry_size { return Entry { record, seal: none } }

  missing: Size? = if entry[10] == no_slot { none } else { entry[10] }
  Entry { record, seal: Seal { missing, checksum: entry.load_le32(11) } }
}
