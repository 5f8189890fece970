// Cuts a write into stripes, and those into bands.

import ../../drives { block_size }
import ../layout { Layout }
import ../members { Members }
import ../plan
import ./adding { Buffers }
import ./changes { Change, is_covered, write_band }

// Writes whole blocks of data, starting at `first`, along with their parity.
pub fn write(edit members: Members, edit buffers: Buffers, first: Size, bytes: [u8]) {
  spec old_layout = (old members).state.layout
  spec end_stripe = (first + bytes.size / block_size).ceil_div(old_layout.stripe_blocks())
  proved require end_stripe <= old_layout.stripes
  proved require every stripe in first / old_layout.stripe_blocks()..end_stripe {
    members.is_marked(stripe)
  }

  claim before Members.write(now, _, block, written) { is_covered(now, block, written.size) }
  claim if succeeds { members.follows(old members) } else { members.is_stopped() }
  claim succeeds or fails :no_power | :too_many_failures | :opened_elsewhere
  claim if old_layout.is_full_stripes(first, bytes.size) { Members.read never called }

  // Every band is of this audio, and every block of it is in a band.
  claim before write_band(_, _, change) { change.first == first and change.bytes == bytes }
  claim if succeeds {
    every block in first..first + bytes.size / block_size { is_written(old_layout, block) }
  }

  stripe_blocks = members.state.layout.stripe_blocks()
  end = first + bytes.size / block_size
  for stripe in first / stripe_blocks..end.ceil_div(stripe_blocks) {
    invariant members.follows(old members)
    invariant every block in first..min(end, stripe * stripe_blocks) {
      is_written(old_layout, block)
    }

    write_stripe(edit members, edit buffers, stripe, first, bytes)
  }
}

// Whether a band that has this block of the array has been written.
spec fn is_written(layout: Layout, block: Int) -> Bool {
  any write_band(_, _, change) returned _ { change.has(layout, block) }
}

// Does the part of such a write that's in one stripe.
fn write_stripe(
  edit members: Members,
  edit buffers: Buffers,
  stripe: Size,
  first: Size,
  bytes: [u8],
) {
  spec old_layout = (old members).state.layout
  spec start = stripe * old_layout.stripe_blocks()
  spec end = first + bytes.size / block_size
  proved require stripe < old_layout.stripes and members.is_marked(stripe)
  claim before Members.write(now, _, block, written) { is_covered(now, block, written.size) }
  claim if succeeds { members.follows(old members) } else { members.is_stopped() }
  claim if first <= start and start + old_layout.stripe_blocks() <= end {
    Members.read never called
  }

  claim before write_band(_, _, change) { change.first == first and change.bytes == bytes }
  claim if succeeds {
    every block in max(first, start)..min(end, start + old_layout.stripe_blocks()) {
      is_written(old_layout, block)
    }
  }

  layout = members.state.layout
  stripe_blocks = layout.stripe_blocks()
  base = stripe * stripe_blocks
  from = max(first - base, 0)
  to = min(first + bytes.size / block_size - base, stripe_blocks)
  bands = plan.bands(from, to, layout.chunk_blocks)
  for done, band in bands {
    invariant members.follows(old members)
    invariant every block in base + from..base + to {
      offset = block - base
      if any earlier in 0..done {
        bands[earlier].has(offset / layout.chunk_blocks, offset % layout.chunk_blocks)
      } {
        is_written(old_layout, block)
      }
    }

    if band.is_empty() { continue }

    // A full stripe's band has every chunk, so there's nothing to read.
    prove if from == 0 and to == stripe_blocks {
      band.first_chunk == 0 and band.end_chunk == layout.data_chunks()
    }

    change = Change { layout, stripe, band, bytes, first }
    write_band(edit members, edit buffers, change)
  }
}
