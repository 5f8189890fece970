// The table of blocks whose audio is unknowable.
//
// A lost block still has contents, which are whatever the rest of its stripe adds up to. So writes,
// recovery and rebuilds treat it like any other, and parity goes on protecting its neighbors. Only
// this table keeps those contents from being read.

import bitset { BitSet }
import ../drives { block_size }
import ./label { load_bits, store_bits }
import ./layout { lost_table_block, page_bits }
import ./members { Members }

pub type LostBlocks { blocks: BitSet = BitSet.new(), unsaved_pages: BitSet = BitSet.new() }

pub fn LostBlocks.new() -> LostBlocks { LostBlocks {} }

// Reads every drive's copy. They differ if a save was interrupted, and then a block that's lost in
// any of them is lost.
pub fn LostBlocks.load(edit members: Members) -> LostBlocks {
  claim if succeeds { members.follows(old members) } else { members.is_stopped() }

  var lost = LostBlocks {}, bytes = List.filled(block_size, u8(0))
  for page in 0..members.state.layout.lost_pages() {
    invariant members.follows(old members)

    var first_copy: List<u8>? = none
    for slot in 0..members.bays.size {
      invariant members.follows(old members)

      if members.bays[slot] is none { continue }
      if not members.read(slot, lost_table_block + page, edit bytes) { continue }
      load_bits(edit lost.blocks, page * page_bits, bytes)
      if first_copy is none { first_copy = bytes }
      if first_copy != some(bytes) { lost.unsaved_pages.add(page) }
    }
  }

  lost
}

pub fn LostBlocks.list(self) -> List<Size> { @blocks.list() }

pub fn LostBlocks.first_in(self, first: Size, end: Size) -> Size? {
  if @blocks.count_in(first, end) == 0 { none } else { @blocks.first_from(first) }
}

pub fn LostBlocks.add(edit self, first: Size, end: Size) {
  if @blocks.add_range(first, end) > 0 { @note_change(first, end) }
}

pub fn LostBlocks.remove(edit self, first: Size, end: Size) {
  if @blocks.count_in(first, end) == 0 { return }
  for block in first..end { @blocks.remove(block) }
  @note_change(first, end)
}

fn LostBlocks.note_change(edit self, first: Size, end: Size) {
  _ = @unsaved_pages.add_range(first / page_bits, end.ceil_div(page_bits))
}

// Writes the pages that have changed to every drive, and flushes them. The caller must have flushed
// the new audio of the blocks that it removed.
pub fn LostBlocks.save(edit self, edit members: Members) {
  claim if succeeds { members.follows(old members) } else { members.is_stopped() }

  if @unsaved_pages.is_empty() { return }
  for page in @unsaved_pages.iter() {
    invariant members.follows(old members)

    bytes = @encode(page, 1)
    for slot in 0..members.bays.size {
      invariant members.follows(old members)

      members.write(slot, lost_table_block + page, bytes)
    }
  }

  members.flush()
  @unsaved_pages.clear()
}

pub fn LostBlocks.encode(self, first_page: Size, pages: Size) -> List<u8> {
  var bytes = List.filled(pages * block_size, u8(0))
  store_bits(@blocks, first_page * page_bits, edit bytes)
  bytes
}
