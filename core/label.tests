fn sample(health: Health) -> State {
  State {
    array_id: 0xfedc_ba98_7654_3210,
    layout: Layout {
      drives: 255,
      chunk_blocks: 0xffff,
      stripes: 4_096_000_000,
      region_stripes: 128_000,
    },
    generation: 1 << 40,
    health,
    marks: BitSet.of([0, 7, 8, 64, max_regions - 1]),
  }
}

test "a label reads back as it was written" {
  state = sample(each(Health.whole, :degraded(254), :rebuilding(3, 4_095_999_999)))
  expect decode(encode(254, state)) == Label { slot: 254, state }
}

test "a label can be given to another slot" {
  var bytes = encode(0, sample(:whole))
  set_slot(edit bytes, 7)
  expect decode(bytes) == Label { slot: 7, state: sample(:whole) }
}

test "a blank or damaged block isn't a label" {
  expect decode(List.filled(block_size, u8(0))) is none

  var bytes = encode(0, sample(:whole))
  bytes[each(0, generation_at, slot_at, marks_at, checksum_at - 1, checksum_at)] ^= 1
  expect decode(bytes) is none
}

test "a label that points outside its array is refused, even with a good checksum" {
  small = State {
    array_id: 1,
    layout: Layout { drives: 3, chunk_blocks: 1, stripes: 4, region_stripes: 2 },
  }

  expect decode(encode(2, small)) is not none
  expect decode(encode(3, small)) is none
  expect decode(encode(0, State { ..small, health: :degraded(3) })) is none
  expect decode(encode(0, State { ..small, health: :rebuilding(0, 4) })) is none
  expect decode(encode(0, State { ..small, marks: BitSet.of([2]) })) is none
}

test "a label's generation has to be below 2^55" {
  generation = each((1 << 55) - 1, 1 << 55)
  expect (decode(encode(0, State { ..sample(:whole), generation })) is none)
    == (generation == 1 << 55)
}

test "a label with more regions than its bitmap has bits is refused" {
  stripes = each(32_000, 32_001)
  layout = Layout { drives: 3, chunk_blocks: 1, stripes, region_stripes: 1 }
  expect (decode(encode(0, State { array_id: 1, layout })) is none) == (stripes == 32_001)
}

test "an array whose label is accepted can save a mark for any of its stripes" (layout: Layout) {
  var state = decode(encode(0, State { array_id: 1, layout }))?.state else return
  state.marks.add((layout.stripes - 1) / layout.region_stripes)
  is_kept = decode(encode(0, state))?.state == state  // Outside the expect, which would print it.
  expect is_kept
}

test "a block of another kind or size isn't a label, even with a good checksum" {
  var bytes = encode(0, sample(:whole))
  expect decode(bytes[..block_size - 1]) is none and decode([]) is none

  bytes[each(0, magic.size - 1, health_at)] = 3
  set_slot(edit bytes, 0)
  expect decode(bytes) is none
}

test "only an array that has a journal has a label for one" {
  state = State { ..sample(:whole), has_journal: true }
  slot = each(0, journal_slot)
  expect decode(encode(slot, state)) == Label { slot, state }
  expect decode(encode(journal_slot, sample(:whole))) is none
}

test "a label keeps the generation in which a drive was dropped, but never beside a mark" {
  marked = State { ..sample(each(Health.degraded(1), :rebuilding(1, 5))), vouched_since: 1 << 39 }
  state = State { ..marked, marks: BitSet.new() }
  expect decode(encode(0, state)) == Label { slot: 0, state }
  expect decode(encode(0, marked)) is none
}

test "only a drive that leaves a whole array with no marks has missed nothing" {
  clean = State { ..sample(:whole), marks: BitSet.new() }
  expect clean.vouched_since_after_drop() == 1 << 40
  expect sample(:whole).vouched_since_after_drop() is none

  vouched_since: Size? = each(none, 7)
  expect State { ..clean, health: :rebuilding(1, 5), vouched_since }.vouched_since_after_drop()
    == vouched_since
}
