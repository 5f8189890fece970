fn blocks_of(values: [u8]) -> List<u8> { values.flat_map(value => List.filled(block_size, value)) }

test "a drive reads back what was written, and counts the traffic" {
  var rack = Rack.new(2, 4), bytes = blocks_of([9, 9, 9])
  with Drives = edit rack {
    expect Drives.bay_count() == 2 and Drives.block_count(1) == 4
    Drives.write(1, 2, blocks_of([5, 6]))
    Drives.flush(1)
    Drives.read(1, 1, edit bytes)
  }

  expect bytes == blocks_of([0, 5, 6])
  expect rack.traffic == Traffic { requests: 3, blocks_read: 3, blocks_written: 2, flushes: 1 }
}

test "a power cut leaves each block at any version since its flush, and at no other" {
  var outcomes = Set<(u8, u8)>()
  for seed in 0..200 {
    var rack = Rack.new(1, 2, seed)
    rack.schedule(:power_cut, after: 3)
    with Drives = edit rack {
      Drives.write(0, 0, blocks_of([1, 1]))
      Drives.flush(0)
      Drives.write(0, 0, blocks_of([2]))
      expect Drives.write(0, 0, blocks_of([3, 3])) fails :no_power
      expect Drives.flush(0) fails :no_power
    }

    for block in 0..2 {
      expect rack.peek(0, block) == blocks_of([rack.peek(0, block)[0]])
    }

    outcomes.add((rack.peek(0, 0)[0], rack.peek(0, 1)[0]))
  }

  expect outcomes.keys().sorted() == [(1, 1), (1, 3), (2, 1), (2, 3), (3, 1), (3, 3)]
}

test "a failed drive takes no writes, and comes back with what it had" {
  var rack = Rack.new(2, 1)
  rack.schedule(:drive_failure(0), after: 2)
  with Drives = edit rack {
    Drives.write(0, 0, blocks_of([1]))
    Drives.flush(0)
    Drives.flush(1)
    expect Drives.write(0, 0, blocks_of([2])) fails :dead
    expect Drives.block_count(0) fails :dead
    expect Drives.block_count(2) fails :dead
  }

  rack.revive_drive(0)
  var bytes = blocks_of([0])
  with Drives = edit rack { Drives.read(0, 0, edit bytes) }
  expect bytes == blocks_of([1])
}
