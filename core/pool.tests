fn block_with(at: Size, byte: u8) -> List<u8> {
  var block = List.filled(block_size, u8(0))
  block[at] = byte
  block
}

test "a block that's silent but for one bit is kept, wherever that is" {
  var pool = Pool.new()
  for at in 0..block_size {
    block = block_with(at, u8(1) << (at % 8))
    home = pool.put(block, twin: blank)
    expect pool.get(home) == block
    pool.release(home)
  }
}

test "silence takes no home, and releasing it frees none" {
  var pool = Pool.new()
  expect pool.put(block_with(0, 0), twin: blank) == blank
  pool.release(blank)
  expect pool.put(block_with(0, 1), twin: blank) != blank
  expect pool.get(blank) == block_with(0, 0)
}

test "a block shares a home only with a twin that matches in every byte" {
  var pool = Pool.new(), block = List.filled(block_size, u8(7))
  twin = pool.put(block, twin: blank)
  expect pool.put(block, twin) == twin

  block[each(0, 8, block_size - 1)] = 6
  home = pool.put(block, twin)
  expect pool.get(home) == block and pool.get(twin) == List.filled(block_size, u8(7))
}

test "a home is used again once its last holder has released it, and no sooner" {
  var pool = Pool.new()
  home = pool.put(block_with(0, 1), twin: blank)
  others = each(0, 1, 3)
  for _ in 0..others { _ = pool.put(block_with(0, 1), twin: home) }
  for _ in 0..others {
    pool.release(home)
    expect pool.put(block_with(0, 2), twin: blank) != home
  }

  pool.release(home)
  expect pool.put(block_with(0, 3), twin: blank) == home
}
