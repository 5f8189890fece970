// The memory behind the simulated drives: blocks that are handed out and given back one at a time.

import ../drives { block_size }

// Memory is taken in slabs of up to this many blocks. That's large enough for huge pages, and small
// enough for the allocator to keep a dropped rack's slabs for the next one.
const slab_blocks = 4096

// Where the pool keeps a block.
pub type Home = u32

// Every block of zeros shares this home, so blank space takes no memory.
pub const blank: Home = 0

pub type Pool {
  slabs: List<List<u8>> = [List.filled(block_size, u8(0))],
  free: List<Home> = [],  // The last of these is used first, while it's still in the cache.
}

pub fn Pool.new() -> Pool { Pool {} }

pub fn Pool.get(self, home: Home) -> [u8] {
  @slabs[home / slab_blocks].chunk(home % slab_blocks, block_size)
}

// Keeps a copy of one block until it's released.
pub fn Pool.put(edit self, block: [u8]) -> Home {
  require block.size == block_size

  if is_zeros(block) { return blank }
  if @free.pop() is some(home) {
    @slabs[home / slab_blocks].chunk(home % slab_blocks, block_size).copy_from(block)
    return home
  }

  if @slabs[@slabs.size - 1].size == slab_blocks * block_size { @slabs.push([]) }
  number = @slabs.size - 1
  edit slab = @slabs[number]
  home = Home(number * slab_blocks + slab.size / block_size)
  slab.reserve_exact(slab_blocks * block_size - slab.size)
  slab.extend(block)
  home
}

pub fn Pool.release(edit self, home: Home) {
  if home != blank { @free.push(home) }
}

// Fills `into` with the blocks that have these homes.
pub fn Pool.gather(self, homes: [Home], edit into: [u8]) {
  for at, home in homes {
    if home == blank {
      into.chunk(at, block_size).fill(0)
    } else {
      into.chunk(at, block_size).copy_from(@get(home))
    }
  }
}

simd fn is_zeros(block: [u8]) -> Bool {
  require block.size == block_size

  if block.load_le64(0) != 0 { return false }
  var bits: u8 = 0
  for byte in block { bits |= byte }
  bits == 0
}
