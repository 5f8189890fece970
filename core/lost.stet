// The table of blocks whose audio is unknowable.
//
// A lost block still has contents, which are whatever the rest of its stripe adds up to. So writes,
// recovery and rebuilds treat it like any other, and parity goes on protecting its neighbors. Only
// this table keeps those contents from being read.

import bitset { BitSet }
import ../drives { block_size }
import ./bitmaps { load_bits, store_bits }
import ./layout { lost_table_block, page_bits }
import ./members { Members }

pub type LostBlocks { blocks: BitSet = BitSet.new(), unsaved_pages: BitSet = BitSet.new() }
  claim every method except [save] { @notes_changes_since(old self) }

pub fn LostBlocks.new() -> LostBlocks { LostBlocks {} }

// Reads every drive's copy, and has the next save mend any that's damaged.
//
// The copies also differ if a save was interrupted, but then either answer is safe. A block that
// was being added is still marked, so recovery loses it again, and one that was being removed has
// its new audio.
pub fn LostBlocks.load(edit members: Members) -> LostBlocks {
  spec old_layout = (old members).state.layout
  claim if succeeds { members.follows(old members) } else { members.is_stopped() }
  claim if succeeds { result.is_below(old_layout.blocks()) }

  layout = members.state.layout
  var lost = LostBlocks {}, bytes = List.filled(block_size, u8(0))
  for page in 0..layout.lost_pages() {
    invariant members.follows(old members) and lost.is_below(old_layout.blocks())

    var copies = List<BitSet>(), in_any = BitSet.new()
    for slot in 0..members.bays.size {
      if members.bays[slot] is none { continue }
      if not members.read(slot, lost_table_block + page, edit bytes) { continue }
      var bits = BitSet.new()
      load_bits(edit bits, 0, bytes)
      in_any.add_all(bits)
      copies.push(bits)
    }

    for bit in in_any.list() {
      block = page * page_bits + bit
      votes = copies.count(bits => bits.has(bit))
      is_lost = block < layout.blocks() and is_believed(votes, copies.size)
      if is_lost { lost.blocks.add(block) }
      if not is_lost or votes < copies.size { lost.unsaved_pages.add(page) }
    }
  }

  lost
}

// Whether a block counts as lost, if this many of the copies say so.
fn is_believed(votes: Size, copies: Size) -> Bool {
  // One damaged copy never hides a loss, and among three or more, it never makes one up.
  claim if votes >= max(copies - 1, 1) { result }
  claim if copies >= 3 and votes <= 1 { not result }

  votes >= if copies >= 3 { 2 } else { 1 }
}

pub spec fn LostBlocks.is_below(self, end: Int) -> Bool {
  every block: Size { not @has(block) or block < end }
}

pub spec fn LostBlocks.has(self, block: Int) -> Bool { @blocks.has(block) }

// Whether the next save writes each page that was unsaved in `earlier`, or has changed since.
spec fn LostBlocks.notes_changes_since(self, earlier: LostBlocks) -> Bool {
  every block: Size {
    page = block / page_bits
    @unsaved_pages.has(page)
      or (@has(block) == earlier.has(block) and not earlier.unsaved_pages.has(page))
  }
}

pub fn LostBlocks.list(self) -> List<Size> { @blocks.list() }

pub fn LostBlocks.first_in(self, first: Size, end: Size) -> Size? {
  claim every block in first..(result else end) { not @has(block) }
  claim if result is some(block) { first <= block < end and @has(block) }

  for block in first..end {
    if @blocks.has(block) { return block }
  }

  none
}

pub fn LostBlocks.add(edit self, first: Size, end: Size) {
  claim every block: Size {
    @has(block) == ((old self).has(block) or first <= block < end)
  }

  for block in first..end {
    if @blocks.add(block) { @unsaved_pages.add(block / page_bits) }
  }
}

pub fn LostBlocks.remove(edit self, first: Size, end: Size) {
  claim every block: Size {
    @has(block) == ((old self).has(block) and not (first <= block < end))
  }

  for block in first..end {
    if @blocks.remove(block) { @unsaved_pages.add(block / page_bits) }
  }
}

// Writes the pages that have changed to every drive, and flushes them. The caller must have flushed
// the new audio of the blocks that it removed.
pub fn LostBlocks.save(edit self, edit members: Members) {
  claim if succeeds { members.follows(old members) } else { members.is_stopped() }
  claim identical(@blocks, old @blocks)
  claim after Members.write(_, _, _, _) returned _ { fails or Members.flush returned _ }
  claim if succeeds {
    every page: Size {
      if (old @unsaved_pages).has(page) {
        every slot in 0..members.bays.size {
          Members.write(_, slot, lost_table_block + page) returned _
        }
      }
    }
  }

  if @unsaved_pages.is_empty() { return }
  pages = @unsaved_pages.list()
  for done, page in pages {
    invariant every earlier in pages[..done] {
      every slot in 0..members.bays.size {
        Members.write(_, slot, lost_table_block + earlier) returned _
      }
    }

    invariant members.follows(old members)

    bytes = @encode(page, 1)
    for slot in 0..members.bays.size {
      invariant members.follows(old members)

      invariant every earlier in pages[..done] {
        every other in 0..members.bays.size {
          Members.write(_, other, lost_table_block + earlier) returned _
        }
      }

      invariant every other in 0..slot {
        Members.write(_, other, lost_table_block + page) returned _
      }

      members.write(slot, lost_table_block + page, bytes)
    }
  }

  members.flush()
  @unsaved_pages.clear()
}

pub fn LostBlocks.encode(self, first_page: Size, pages: Size) -> List<u8> {
  var bytes = List.filled(pages * block_size, u8(0))
  store_bits(@blocks, first_page * page_bits, edit bytes)
  bytes
}
