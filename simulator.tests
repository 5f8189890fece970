fn blocks_of(values: [u8]) -> List<u8> { values.flat_map(value => List.filled(block_size, value)) }

// The stamp that each bay of a new rack has.
const first_stamp: Stamp = 0

test "a drive reads back what was written, and counts the traffic" {
  var rack = Rack.new(2, 4), bytes = blocks_of([9, 9, 9])
  with Drives = edit rack {
    expect Drives.bay_count() == 2 and Drives.block_count(1) == 4
    Drives.write(1, 2, blocks_of([5, 6]), first_stamp)
    Drives.flush(1, first_stamp)
    Drives.read(1, 1, edit bytes, first_stamp)
  }

  expect bytes == blocks_of([0, 5, 6])
  expect rack.traffic == Traffic { requests: 3, blocks_read: 3, blocks_written: 2, flushes: 1 }
}

test "a power cut leaves each block at any version since its flush, and at no other" {
  var outcomes = Set<(u8, u8)>()
  for seed in 0..200 {
    var rack = Rack.new(1, 2, seed)
    rack.schedule(:power_cut, after: 3)
    with Drives = edit rack {
      Drives.write(0, 0, blocks_of([1, 1]), first_stamp)
      Drives.flush(0, first_stamp)
      Drives.write(0, 0, blocks_of([2]), first_stamp)
      expect Drives.write(0, 0, blocks_of([3, 3]), first_stamp) fails :no_power
      expect Drives.flush(0, first_stamp) fails :no_power
    }

    for block in 0..2 {
      expect rack.peek(0, block) == blocks_of([rack.peek(0, block)[0]])
    }

    outcomes.add((rack.peek(0, 0)[0], rack.peek(0, 1)[0]))
  }

  expect outcomes.keys().sorted() == [(1, 1), (1, 3), (2, 1), (2, 3), (3, 1), (3, 3)]
}

test "a failed drive takes no writes, and comes back with what it had" {
  var rack = Rack.new(2, 1)
  rack.schedule(:drive_failure(0), after: 2)
  with Drives = edit rack {
    Drives.write(0, 0, blocks_of([1]), first_stamp)
    Drives.flush(0, first_stamp)
    Drives.flush(1, first_stamp)
    expect Drives.write(0, 0, blocks_of([2]), first_stamp) fails :dead
    expect Drives.block_count(0) fails :dead
    expect Drives.block_count(2) fails :dead
  }

  rack.revive_drive(0)
  var bytes = blocks_of([0])
  with Drives = edit rack { Drives.read(0, 0, edit bytes, first_stamp) }
  expect bytes == blocks_of([1])
}

test "a request with a stamp from before a loss does nothing, however many others are answered" {
  var rack = Rack.new(2, 1)
  rack.swap_drives(0, 1)
  for value in [u8(0), 1] {
    expect rack.write(0, 0, blocks_of([9]), first_stamp) fails :dead
    expect rack.peek(0, 0) == blocks_of([value])
    rack.write(0, 0, blocks_of([value + 1]), rack.stamp(0))
    expect rack.peek(0, 0) == blocks_of([value + 1])
  }
}

test "a fault that could have lost nothing isn't reported once it's over" {
  var rack = Rack.new(1, 1)
  rack.write(0, 0, blocks_of([1]), first_stamp)
  rack.flush(0, first_stamp)
  rack.fail_drive(0)
  rack.revive_drive(0)
  rack.cut_power()
  rack.restore_power()
  rack.swap_drives(0, 0)
  rack.flush(0, first_stamp)
  expect rack.traffic.flushes == 2
}

test "an event can be scheduled as far off as its type allows" {
  var rack = Rack.new(1, 1)
  rack.flush(0, first_stamp)
  rack.schedule(:power_cut, after: 1 << 56)
  rack.flush(0, first_stamp)
  expect rack.has_power
}

test "an event strikes after just as many requests as it was told, however many" (
  earlier: u8,
  after: Size,
) {
  var rack = Rack.new(2, 1)
  for _ in 0..earlier { rack.flush(0, first_stamp) }
  rack.schedule(:drive_failure(1), after)
  for request in 0..100 {
    rack.flush(0, first_stamp)
    expect rack.has_failed(1) == (request >= after)
  }
}

test "a rack forgets an event once it has struck, and keeps the others" {
  var rack = Rack.new(2, 1)
  rack.schedule(:drive_failure(1), after: 0)
  rack.schedule(:power_cut, after: 1)
  rack.flush(0, first_stamp)
  expect rack.plans.map(plan => plan.event) == [:power_cut]
}

type Bay = Int where 0 <= it <= 1
type Value = u8 where it <= 2  // With so few, the drives often hold blanks, and twins.
type Step = write(Bay, Value, Value) | flush(Bay) | fail_and_revive(Bay) | restart

fn Rack.take_step(edit self, step: Step) {
  match step {
    :write(bay, first, second) => @write(bay, 0, blocks_of([first, second]), @stamp(bay))
    :flush(bay) => @flush(bay, @stamp(bay))
    :fail_and_revive(bay) => {
      @fail_drive(bay)
      expect @flush(bay, @stamp(bay)) fails :dead
      @revive_drive(bay)
    }
    :restart => {
      @cut_power()
      expect @flush(0, @stamp(0)) fails :no_power
      @restore_power()
    }
  }
}

fn next_homes(take memory: Pool, count: Size) -> List<Home> {
  var homes = List<Home>()
  for _ in 0..count { homes.push(memory.put(blocks_of([9]), twin: pool.blank)) }
  homes.sorted()
}

// Once the drives and their caches have let go of their blocks, the pool has to be as good as new.
test "a rack holds no memory but its blocks and caches" (steps: List<Step>, seed: Int) {
  var rack = Rack.new(2, 2, seed)
  for step in steps { rack.take_step(step) }
  for drive in rack.drives {
    for home in drive.homes + drive.undo.map(entry => entry.home) { rack.pool.release(home) }
  }

  expect next_homes(rack.pool, 2 * steps.size) == next_homes(Pool.new(), 2 * steps.size)
}

test "overwriting a block again and again takes no more memory" {
  var rack = Rack.new(1, 1)
  for take_number in 1..=200 {
    rack.write(0, 0, blocks_of([u8(take_number)]), first_stamp)
    rack.flush(0, first_stamp)
    expect rack.drives[0].homes[0] <= 2
  }
}

test "a spare shares the memory of the blocks that it has in common with the failed drive" {
  var rack = Rack.new(2, 2)
  rack.write(0, 0, blocks_of([1, 2]), first_stamp)
  rack.flush(0, first_stamp)
  rack.fail_drive(0)
  rack.write(1, 0, blocks_of([1, 3]), first_stamp)
  expect rack.drives[1].homes[0] == rack.drives[0].homes[0]
  expect rack.peek(0, 1) == blocks_of([2]) and rack.peek(1, 1) == blocks_of([3])
}

test "a drive that's never flushed keeps no more old blocks than its cache holds" {
  var rack = Rack.new(1, 1)
  for _ in 0..cache_blocks { rack.write(0, 0, blocks_of([1]), first_stamp) }
  expect rack.drives[0].undo.size == cache_blocks
  rack.write(0, 0, blocks_of([1]), first_stamp)
  expect rack.drives[0].undo.size == 1
}
