// The label in each drive's first block, which says what the drive belongs to and what state that
// array is in. It's one block, so a power cut leaves either the old label or the new one.

import bitset { BitSet }
import crc
import ../drives { block_size }
import ./bitmaps { load_bits, store_bits }
import ./layout { ChunkBlocks, DriveCount, Layout, StripeCount, max_regions }

const magic = "StParity"

// Where each field starts. Numbers are little-endian, and the checksum covers all that's before it.
const array_id_at = 8
const generation_at = 16
const stripes_at = 24
const region_stripes_at = 28
const chunk_blocks_at = 32
const drives_at = 34
const slot_at = 35
const health_at = 36
const weak_slot_at = 37
const has_journal_at = 38
const rebuilt_at = 40
const vouched_since_at = 48
const marks_at = 64
const checksum_at = block_size - 4

// No real use gets this far, and an array that opens below it has room to go on counting.
const generation_limit = 1 << 55

// The slot in the journal's label. No array is wide enough for a member to have it.
pub const journal_slot = 0xff

// While a slot is being rebuilt, its spare is good for the stripes below `rebuilt`.
pub type Health = whole | degraded(slot: Size) | rebuilding(slot: Size, rebuilt: Size)

// The health once a slot's drive is gone, or none if the array can't do without it.
pub fn Health.without(self, slot: Size) -> Health? {
  // It can always do without one drive, and never without two.
  claim (result is none) == (self is :degraded(other) | :rebuilding(other, _) and other != slot)
  claim if result is some(health) { health == :degraded(slot) }

  match self {
    :whole => :degraded(slot)
    :degraded(weak) | :rebuilding(weak, _) => if weak == slot { :degraded(slot) } else { none }
  }
}

// Whether drives that fail can take an array from this health to that one.
pub spec fn Health.leads_to(self, later: Health) -> Bool {
  later == self or (later is :degraded(slot) and @without(slot) == later)
}

// The part of a label that's the same on every drive.
pub data State {
  array_id: u64,
  layout: Layout,
  generation: Size = 0,  // This goes up each time that the labels are saved.
  health: Health = :whole,
  has_journal: Bool = false,
  marks: BitSet = BitSet.new(),  // The regions whose parity may not match their data on the drives.

  // While this is set, the labels vouch for the dropped drive: it has missed no write since this
  // generation, in which the array stopped being whole. Earlier versions left this field zero,
  // which stands for none.
  vouched_since: Size? = none,
}

// What `vouched_since` becomes if a drive is dropped now. With a region marked, the drive may have
// lost writes from its cache. A spare that's dropped changes nothing for the drive that it was to
// replace.
pub fn State.vouched_since_after_drop(self) -> Size? {
  if not @marks.is_empty() { return none }
  if @health is :whole { @generation } else { @vouched_since }
}

// Whether each slot has a bay, except for the one that this state names as missing.
pub spec fn State.describes(self, bays: [Size?]) -> Bool {
  bays.size == @layout.drives and every slot in 0..bays.size {
    (bays[slot] is none) == (@health is :degraded(missing) and missing == slot)
  }
}

// A mark is saved before each write, so labels that have one can't vouch for a missing drive.
pub fn State.is_consistent(self) -> Bool { @vouched_since is none or @marks.is_empty() }

pub data Label { slot: Size, state: State } where state.is_consistent()

pub fn encode(slot: Size, state: State) -> List<u8> {
  var bytes = draft(state)
  set_slot(edit bytes, slot)
  bytes
}

// All of a label that's the same on every drive. It needs `set_slot` before it's written.
pub fn draft(state: State) -> List<u8> {
  layout = state.layout
  (health, weak_slot, rebuilt) = match state.health {
    :whole => (0, 0, 0)
    :degraded(weak) => (1, weak, 0)
    :rebuilding(weak, done) => (2, weak, done)
  }

  var bytes = List.filled(block_size, u8(0))
  bytes[..magic.size].copy_from(magic)
  bytes.store_le64(array_id_at, state.array_id)
  bytes.store_le64(generation_at, u64(state.generation))
  bytes.store_le32(stripes_at, u32(layout.stripes))
  bytes.store_le32(region_stripes_at, u32(layout.region_stripes))
  bytes.store_le16(chunk_blocks_at, u16(layout.chunk_blocks))
  bytes[drives_at] = u8(layout.drives)
  bytes[health_at] = u8(health)
  bytes[weak_slot_at] = u8(weak_slot)
  bytes[has_journal_at] = u8(state.has_journal)
  bytes.store_le32(rebuilt_at, u32(rebuilt))
  bytes.store_le64(vouched_since_at, u64(state.vouched_since else 0))
  store_bits(state.marks, 0, edit bytes[marks_at..marks_at + max_regions / 8])
  bytes
}

// Turns a draft, or one member's label, into this slot's label.
pub fn set_slot(edit bytes: [u8], slot: Size) {
  bytes[slot_at] = u8(slot)
  bytes.store_le32(checksum_at, crc.crc32c(0, bytes[..checksum_at]))
}

// Returns none for a block that isn't a label, such as a blank or a damaged one.
pub fn decode(bytes: [u8]) -> Label? {
  if bytes.size != block_size or not bytes.starts_with(magic) { return none }
  if bytes.load_le32(checksum_at) != crc.crc32c(0, bytes[..checksum_at]) { return none }

  layout = Layout {
    drives: try DriveCount.of(bytes[drives_at]),
    chunk_blocks: try ChunkBlocks.of(bytes.load_le16(chunk_blocks_at)),
    stripes: try StripeCount.of(bytes.load_le32(stripes_at)),
    region_stripes: try StripeCount.of(bytes.load_le32(region_stripes_at)),
  }

  if layout.regions() > max_regions { return none }  // Some of its marks couldn't be saved.

  slot = Int(bytes[slot_at])
  has_journal = bytes[has_journal_at] != 0
  if slot >= layout.drives and not (slot == journal_slot and has_journal) { return none }

  weak_slot = Int(bytes[weak_slot_at])
  rebuilt = Int(bytes.load_le32(rebuilt_at))
  if weak_slot >= layout.drives or rebuilt >= layout.stripes { return none }
  health: Health = match bytes[health_at] {
    0 => :whole
    1 => :degraded(weak_slot)
    2 => :rebuilding(weak_slot, rebuilt)
    else => return none
  }

  var marks = BitSet.new()
  load_bits(edit marks, 0, bytes[marks_at..marks_at + max_regions / 8])
  if marks.first_from(layout.regions()) is not none { return none }

  array_id = bytes.load_le64(array_id_at)
  generation = try Size.of(bytes.load_le64(generation_at))
  if generation >= generation_limit { return none }

  vouched_since = match try Size.of(bytes.load_le64(vouched_since_at)) {
    0 => none
    number => some(number)
  }

  state = State { array_id, layout, generation, health, has_journal, marks, vouched_since }
  if not state.is_consistent() { return none }
  Label { slot, state }
}
