// A drive that's given each band, with its new parity, before the members are.
//
// A power cut can leave a band on only some of the members, and then a missing drive's blocks in
// those rows can't be worked out. Writing all the records again, in order, mends that without
// reading a member. Writing just the first few could undo the later ones, so they go all at once.

import ../drives { Drives, Fault, Stamp, block_size }
import ./bays { Drive }
import ./label { State }
import ./layout { Layout, label_block }
import ./problem { Problem }
import ./records { Entry, Part, Record, Seal, first_record_block, index_block, max_records }
import ./sums { Terms }

pub type Journal {
  pub readonly bay: Size,
  stamp: Stamp,
  blocks: Size,
  pub readonly entries: List<Entry> = [],
}

// Its records aren't known until it's loaded or cleared.
pub fn Journal.new(drive: Drive) -> Journal {
  Journal { bay: drive.bay, stamp: drive.stamp, blocks: drive.blocks }
}

// Seizes a drive and gives it an empty index, which it has to have before its label makes it the
// journal.
pub fn Journal.prepare(drive: Drive) -> Journal fails Problem {
  var journal = Journal.new(Drive { ..drive, stamp: bays.seize(drive.bay, drive.stamp) })
  journal.clear() catch fault { fail bays.problem_with(drive.bay, fault) }
  journal
}

// Reads the index, checks all its records and returns their parts, in the order to replay them. The
// drive counts as dead if a record is damaged, or doesn't fit the array's state.
pub fn Journal.load(edit self, state: State) -> List<Part> fails Fault {
  claim if succeeds {
    every part in result { is_marked(part.record, state) }
  }

  // An index that's only in the drive's cache could be lost partway through its replay.
  Drives.flush(@bay, @stamp)

  var bytes = List.filled(block_size, u8(0))
  Drives.read(@bay, index_block, edit bytes, @stamp)
  @entries = records.decode(bytes) else fail Fault.dead
  if not @entries.all(entry => is_marked(entry.record, state)) or @end() > @blocks {
    fail Fault.dead
  }

  var all = List<Part>(), start: Size = first_record_block
  for Entry { record, seal } in @entries {
    var parts = record.parts(state.layout, start, seal?.missing)
    if seal is some(expected) { @check_seal(expected, record, edit parts) }
    all.append(parts)
    start += record.blocks()
  }

  all
}

// Reads a record's parts and gives each its checksum. The drive counts as dead unless they match.
fn Journal.check_seal(self, seal: Seal, record: Record, edit parts: [Part]) fails Fault {
  claim every at, part in parts { part.record == (old parts)[at].record }

  var found = Seal { missing: seal.missing }
  var bytes = List.filled(record.rows() * block_size, u8(0))
  for edit part in parts {
    Drives.read(@bay, part.block, edit bytes, @stamp)
    checksum = records.part_checksum(bytes)
    part.checksum = checksum
    found.add(checksum)
  }

  if found != seal { fail Fault.dead }
}

pub fn is_marked(record: Record, state: State) -> Bool {
  record.is_within(state.layout) and state.marks.has(record.stripe / state.layout.region_stripes)
}

// The drive counts as dead if the part has a checksum, and no longer matches it.
pub fn Journal.read(self, part: Part, edit into: [u8]) fails Fault {
  Drives.read(@bay, part.block, edit into, @stamp)
  if part.checksum is some(checked) and records.part_checksum(into) != checked { fail Fault.dead }
}

// Fails unless the drive still answers.
pub fn Journal.check(self) fails Fault { Drives.flush(@bay, @stamp) }

pub fn Journal.has_room(self, record: Record) -> Bool {
  @entries.size < max_records and @end() + record.blocks() <= @blocks
}

// The record is flushed before the index lists it, so one that's torn is never replayed. Its part
// for the `missing` slot is left unwritten. That slot stays missing for the stripe until a
// rebuild's checkpoint, which empties the journal first.
pub fn Journal.append(
  edit self,
  record: Record,
  chunks: Terms,
  parity: [u8],
  layout: Layout,
  missing: Size?,
) fails Fault {
  require @has_room(record)
  claim before Drives.write(to, _, _) { to == old @bay }
  claim before Journal.save(_, _, _) {
    after Drives.write(_, _, _) returned _ { Drives.flush(old @bay) returned _ }
  }

  claim if succeeds { Journal.save(_, index_block) returned _ }

  var seal = Seal { missing }
  for Part { number, block, .. } in record.parts(layout, @end(), missing) {
    bytes = if number < chunks.count { chunks.get(number, parity.size) } else { parity }
    Drives.write(@bay, block, bytes, @stamp)
    seal.add(records.part_checksum(bytes))
  }

  Drives.flush(@bay, @stamp)
  @entries.push(Entry { record, seal })
  @save(index_block, records.encode(@entries))
}

// The caller must have flushed the members, or have written nothing to them.
pub fn Journal.clear(edit self) fails Fault {
  claim before Drives.write(to, _, _) { to == old @bay }

  @entries.clear()
  @save(index_block, records.encode(@entries))
}

pub fn Journal.save_label(self, bytes: [u8]) fails Fault { @save(label_block, bytes) }

fn Journal.save(self, block: Size, bytes: [u8]) fails Fault {
  claim after Drives.write(_, _, _) returned _ { fails or Drives.flush(@bay) returned _ }

  Drives.write(@bay, block, bytes, @stamp)
  Drives.flush(@bay, @stamp)
}

// The block after the last record.
fn Journal.end(self) -> Size {
  first_record_block + @entries.sum(entry => entry.record.blocks())
}
