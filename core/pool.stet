// The memory behind the simulated drives: blocks that are handed out and given back one at a time.

import ../drives { block_size }

// Memory is taken in slabs of 16 MB. That's large enough for huge pages, and small enough for the
// allocator to keep a dropped rack's slabs for the next one. The first is all that a tiny rack
// needs.
const slab_blocks = 4096
const first_slab_blocks = 64

// A longer read is shared among the cores, in batches of this many blocks. Having a parallel loop
// also gives the program the allocator that keeps slabs, so even short requests gain from it.
const batch_blocks = 128

// Where the pool keeps a block.
pub type Home = u32

// Every block of zeros shares this home, so blank space takes no memory.
pub const blank: Home = 0

pub type Pool {
  slabs: List<List<u8>> = [],
  sharers: List<u32> = [],  // For a home that's been shared, how many hold it besides the first.
  free: List<Home> = [],    // The last of these is used first, while it's still in the cache.
}

pub fn Pool.new() -> Pool {
  var first = empty_slab(first_slab_blocks)
  first.grow_by(block_size, 0)
  Pool { slabs: [first] }
}

pub fn Pool.get(self, home: Home) -> [u8] {
  @slabs[home / slab_blocks].chunk(home % slab_blocks, block_size)
}

// Keeps one block until it's released. If the block at `twin` is the same, they share that home.
pub fn Pool.put(edit self, block: [u8], twin: Home) -> Home {
  require block.size == block_size

  if is_zeros(block) { return blank }
  if twin != blank and @get(twin) == block {
    @sharers.grow_to(Int(twin) + 1, 0)
    @sharers[twin] += 1
    return twin
  }

  if @free.pop() is some(home) {
    @slabs[home / slab_blocks].chunk(home % slab_blocks, block_size).copy_from(block)
    return home
  }

  room = if @slabs.size == 1 { first_slab_blocks } else { slab_blocks }
  if @slabs[@slabs.size - 1].size == room * block_size { @slabs.push(empty_slab(slab_blocks)) }
  number = @slabs.size - 1
  home = Home(number * slab_blocks + @slabs[number].size / block_size)
  append_block(edit @slabs[number], block)
  home
}

pub fn Pool.release(edit self, home: Home) {
  if home == blank { return }
  if home < @sharers.size and @sharers[home] > 0 { @sharers[home] -= 1 } else { @free.push(home) }
}

// Fills `into` with the blocks that have these homes.
pub fn Pool.gather(self, homes: [Home], edit into: [u8]) {
  require into.size == homes.size * block_size

  if homes.size <= batch_blocks { return @gather_batch(homes, edit into) }
  into.parallel_chunks(batch_blocks * block_size, (start, edit batch) => {
    @gather_batch(homes[start / block_size..][..batch.size / block_size], edit batch)
  })
}

fn Pool.gather_batch(self, homes: [Home], edit into: [u8]) {
  for at, home in homes {
    edit block = into.chunk(at, block_size)
    if home == blank {
      block.fill(0)
    } else {
      copy_block(@get(home), edit block, next: @get(homes.get(at + 1) else home))
    }
  }
}

// Its room is only reserved, since filling it with zeros would cost as much as using it.
fn empty_slab(blocks: Size) -> List<u8> {
  var slab = List<u8>()
  slab.reserve_exact(blocks * block_size)
  slab
}

simd fn is_zeros(block: [u8]) -> Bool {
  require block.size == block_size
  claim result == every byte in block { byte == 0 }

  if block.load_le64(0) != 0 { return false }
  var bits: u8 = 0
  for byte in block { bits |= byte }
  bits == 0
}

// The processor's own prefetching stops at the end of each page, which is about a block. So these
// two ask for the next block while they copy this one.

const cache_line = 64

simd fn append_block(edit slab: List<u8>, block: [u8]) {
  require block.size == block_size
  claim slab == old slab + block

  for at in 0..block_size by 8 * cache_line {
    for line in 0..8 { slab.prefetch(slab.size + block_size + line * cache_line) }
    slab.extend(block[at..at + 8 * cache_line])
  }
}

simd fn copy_block(from: [u8], edit to: [u8], next: [u8]) {
  require from.size == block_size, to.size == block_size
  claim to == from

  for at in 0..block_size by 2 * cache_line {
    for line in 0..2 { next.prefetch(at + line * cache_line) }
    to[at..at + 2 * cache_line].copy_from(from[at..at + 2 * cache_line])
  }
}
