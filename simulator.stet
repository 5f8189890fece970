// A rack of drives in memory, with write caches that a fault can lose. The same seed and the same
// calls always give the same run.
//
// No loss is silent. A bay whose drive was changed, or had unflushed writes when a fault struck,
// gets a new stamp, and refuses its older ones even once the fault is over.

pub module

import random
import ./core/pool { Home, Pool }
import ./drives { Drives, Fault, Stamp, block_size }

// A drive whose cache has this many blocks writes them out without being asked.
const cache_blocks = 8192

pub type Event = power_cut | drive_failure(Size)

// What the rack has been asked to do. Each read, write and flush is one request.
pub data Traffic {
  requests: Size = 0,
  blocks_read: Size = 0,
  blocks_written: Size = 0,
  flushes: Size = 0,
}

pub type Rack {
  drives: List<Drive> = [],
  pool: Pool = Pool.new(),
  last_failed: Size? = none,  // The bay in which a drive last failed.
  histories: Map<Size, History> = Map(),
  opening_counts: Map<u64, Size> = Map(),
  plans: List<Plan> = [],
  rng: random.Rng,
  pub readonly has_power: Bool = true,
  pub readonly traffic: Traffic = Traffic {},
}
  // Each request goes through the plans, so only those that are still to come are kept.
  claim every plan in @plans { plan.request >= @traffic.requests }

type Plan { event: Event, request: Int }

// A bay's latest stamp, and what a request with an older one fails with. Those from before it was
// last seized get `dead`, since what has happened to the drive since then isn't about their writes.
type History { stamp: Stamp = 0, fault: Fault = :dead, seized_at: Stamp = 0 }

// A write gives its block a new home in the pool. The cache is kept as an undo log, of each block
// that was written since the last flush and the home that it had before.
type Drive { homes: List<Home>, is_dead: Bool = false, undo: List<Undo> = [] }
type Undo { block: Size, home: Home }

// Makes a rack of blank drives, each of `blocks` blocks. The seed decides what a fault loses.
pub fn Rack.new(drives: Size, blocks: Size, seed: Int = 0) -> Rack {
  var rack = Rack { rng: random.new(seed) }
  for _ in 0..drives { _ = rack.add_drive(blocks) }
  rack
}

// Puts a blank drive in a new bay, and returns that bay.
pub fn Rack.add_drive(edit self, blocks: Size) -> Size {
  @drives.push(Drive { homes: List.filled(blocks, pool.blank) })
  @drives.size - 1
}

pub fn Rack.swap_drives(edit self, bay: Size, other_bay: Size) {
  @drives.swap(bay, other_bay)
  if bay == other_bay { return }
  @renew_stamp(bay, :dead)
  @renew_stamp(other_bay, :dead)
}

// The drive stops answering, and loses some or all of its cache.
pub fn Rack.fail_drive(edit self, bay: Size) {
  if not @drives[bay].undo.is_empty() { @renew_stamp(bay, :dead) }
  @drives[bay].lose_cache(edit @pool, edit @rng)
  @drives[bay].is_dead = true
  @last_failed = bay
}

pub fn Rack.has_failed(self, bay: Size) -> Bool { @drives[bay].is_dead }

// A failed drive answers again, with what it held when it failed, as after a loose cable.
pub fn Rack.revive_drive(edit self, bay: Size) { @drives[bay].is_dead = false }

// Each drive loses some or all of its cache, and every request fails until `restore_power`.
pub fn Rack.cut_power(edit self) {
  for bay in 0..@drives.size {
    if not @drives[bay].undo.is_empty() { @renew_stamp(bay, :no_power) }
    @drives[bay].lose_cache(edit @pool, edit @rng)
  }

  @has_power = false
}

pub fn Rack.restore_power(edit self) { @has_power = true }

// Lets `after` more requests through, and has the event strike during the one that follows.
pub fn Rack.schedule(edit self, event: Event, after: Size) {
  if event is :drive_failure(bay) and bay >= @drives.size { panic("there is no bay {bay}") }
  @plans.push(Plan { event, request: @traffic.requests + after })
}

// Forgets the scheduled events that haven't struck yet.
pub fn Rack.cancel_schedule(edit self) { @plans.clear() }

// Looks at a block without making a request, even on a drive that's dead.
pub fn Rack.peek(self, bay: Size, block: Size) -> [u8] { @pool.get(@drives[bay].homes[block]) }

pub Rack is Drives {
  fn bay_count(self) -> Size { @drives.size }

  fn block_count(self, bay: Size) -> Size fails Fault {
    @check_answers(bay, @stamp(bay))
    @drives[bay].homes.size
  }

  fn stamp(self, bay: Size) -> Stamp { @histories.get(bay)?.stamp else 0 }

  fn read(edit self, bay: Size, block: Size, edit into: [u8], stamp: Stamp) fails Fault {
    @count_request(bay, stamp)
    end = @drives[bay].end_of(block, into.size)
    @pool.gather(@drives[bay].homes[block..end], edit into)
    @traffic.blocks_read += into.size / block_size
  }

  fn write(edit self, bay: Size, block: Size, bytes: [u8], stamp: Stamp) fails Fault {
    // The blocks reach the cache first, so that an event during this request can tear it.
    if @fault_at(bay, stamp) is none { @store(bay, block, bytes) }
    @count_request(bay, stamp)
    @traffic.blocks_written += bytes.size / block_size
  }

  fn flush(edit self, bay: Size, stamp: Stamp) fails Fault {
    @count_request(bay, stamp)
    @drives[bay].empty_cache(edit @pool)
    @traffic.flushes += 1
  }

  fn seize(edit self, bay: Size, stamp: Stamp) -> Stamp fails Fault {
    @check_answers(bay, stamp)
    @renew_stamp(bay, :dead)
    @histories[bay].seized_at = @stamp(bay)
    @stamp(bay)
  }

  fn openings(self, array_id: u64) -> Size { @opening_counts.get(array_id) else 0 }

  fn add_opening(edit self, array_id: u64) { @opening_counts.get_or_insert(array_id, 0) += 1 }
}

fn Rack.renew_stamp(edit self, bay: Size, fault: Fault) {
  edit history = @histories.get_or_insert(bay, History {})
  history.stamp += 1
  history.fault = fault
}

fn Rack.fault_at(self, bay: Size, stamp: Stamp) -> Fault? {
  if not @has_power { return :no_power }
  if bay >= @drives.size or @drives[bay].is_dead { return :dead }
  history = try @histories.get(bay)
  if stamp < history.seized_at { return :dead }
  if stamp == history.stamp { none } else { history.fault }
}

fn Rack.check_answers(self, bay: Size, stamp: Stamp) fails Fault {
  if @fault_at(bay, stamp) is some(fault) { fail fault }
}

// Lets the events that are due strike, and then fails if the bay can't answer.
fn Rack.count_request(edit self, bay: Size, stamp: Stamp) fails Fault {
  request = @traffic.requests
  due = @plans.filter(plan => plan.request == request)
  @plans.retain(plan => plan.request > request)
  @traffic.requests += 1
  for plan in due {
    match plan.event {
      :power_cut => @cut_power()
      :drive_failure(victim) => @fail_drive(victim)
    }
  }

  @check_answers(bay, stamp)
}

// A spare is mostly given what the drive that failed still holds, so the two can share that memory.
fn Rack.store(edit self, bay: Size, first: Size, bytes: [u8]) {
  end = @drives[bay].end_of(first, bytes.size)
  if @drives[bay].undo.size >= cache_blocks { @drives[bay].empty_cache(edit @pool) }
  for block in first..end {
    twin = if @last_failed is some(failed) { @drives[failed].homes.get(block) } else { none }
    home = @pool.put(bytes.chunk(block - first, block_size), twin: twin else pool.blank)
    edit drive = @drives[bay]
    drive.undo.push(Undo { block, home: replace(edit drive.homes[block], home) })
  }
}

// Returns the block after a request's last. One that breaks the port's rules is a driver's bug.
fn Drive.end_of(self, block: Size, size: Size) -> Size {
  if size % block_size != 0 { panic("a request covers part of a block") }
  if block + size / block_size > @homes.size { panic("a request runs off the drive") }
  block + size / block_size
}

fn Drive.empty_cache(edit self, edit pool: Pool) {
  for entry in @undo { pool.release(entry.home) }
  @undo.clear()
}

// Leaves each cached block at some version that it has had since the last flush. Losing all and
// losing nothing are drawn on purpose, since a coin for each block would hardly ever give them.
fn Drive.lose_cache(edit self, edit pool: Pool, edit rng: random.Rng) {
  chance_of_loss = F64(rng.below(3)) / 2.0
  for edit entry in reverse @undo {
    if rng.chance(chance_of_loss) { swap(edit @homes[entry.block], edit entry.home) }
  }

  @empty_cache(edit pool)
}
