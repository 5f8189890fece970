test "parity rotates, and data follows it round the drives" {
  layout = Layout { drives: 4, chunk_blocks: 2, stripes: 5, region_stripes: 1 }
  expect [0, 1, 2, 3, 4].map(stripe => layout.parity_slot(stripe)) == [3, 2, 1, 0, 3]
  expect [0, 1, 2].map(chunk => layout.data_slot(1, chunk)) == [3, 0, 1]
  expect layout.place_of(9) == Place { stripe: 1, chunk: 1, row: 1 }
  expect layout.stripe_start(1) == 4
}

test "a layout leaves no room for another stripe" (
  drives: DriveCount,
  chunk_blocks: ChunkBlocks,
  drive_blocks: u32,
) {
  if Layout.fit(drives, chunk_blocks, 1, drive_blocks) is some(layout) {
    expect Layout { ..layout, stripes: layout.stripes + 1 }.drive_blocks() > drive_blocks
  } else {
    expect drive_blocks < 2 + chunk_blocks + (drives - 1) * chunk_blocks / page_bits + 1
  }
}

test "the smallest drive has a label, a page and a chunk" {
  expect Layout.fit(3, 4, 1, 5) is none
  expect Layout.fit(3, 4, 1, 6)?.stripes == 1
}

test "regions grow only when the bitmap would overflow" {
  expect Layout.fit(5, 16, 16, 1 << 20)?.region_stripes == 16
  expect Layout.fit(5, 16, 16, 1 << 30)?.region_stripes == 2097
}
