// The simulator written plainly, with each drive as one list of bytes. The real one has to give the
// same answers, down to which blocks a seed loses.

import random
import ../drives { Drives, Fault, Stamp, block_size }
import ../simulator { Event, Traffic }

// A drive whose cache has this many blocks writes them out without being asked.
const cache_blocks = 8192

pub type PlainRack {
  drives: List<Drive> = [],
  opened: List<u64> = [],  // An array's id for each time that one was opened.
  losses: List<Loss> = [],
  plans: List<Plan> = [],
  rng: random.Rng,
  pub readonly has_power: Bool = true,
  pub readonly traffic: Traffic = Traffic {},
}

type Plan { event: Event, request: Int }

// A bay's stamp is how many of these it has had.
type Loss { bay: Size, cause: Fault, is_seizure: Bool = false }

// Writes go straight to `bytes`. The cache is kept as an undo log: each block that was written
// since the last flush, and what it held before.
type Drive {
  bytes: List<u8>,
  is_dead: Bool = false,
  undo_blocks: List<Size> = [],
  undo_bytes: List<u8> = [],
}

// Makes a rack of blank drives, each of `blocks` blocks. The seed decides what a fault loses.
pub fn PlainRack.new(drives: Size, blocks: Size, seed: Int = 0) -> PlainRack {
  var rack = PlainRack { rng: random.new(seed) }
  for _ in 0..drives { _ = rack.add_drive(blocks) }
  rack
}

// Puts a blank drive in a new bay, and returns that bay.
pub fn PlainRack.add_drive(edit self, blocks: Size) -> Size {
  @drives.push(Drive { bytes: List.filled(blocks * block_size, u8(0)) })
  @drives.size - 1
}

pub fn PlainRack.swap_drives(edit self, bay: Size, other_bay: Size) {
  @drives.swap(bay, other_bay)
  if bay != other_bay {
    for moved in [bay, other_bay] { @losses.push(Loss { bay: moved, cause: :dead }) }
  }
}

// The drive stops answering, and loses some or all of its cache.
pub fn PlainRack.fail_drive(edit self, bay: Size) {
  @lose_cache(bay, :dead)
  @drives[bay].is_dead = true
}

// A failed drive answers again, with what it held when it failed, as after a loose cable.
pub fn PlainRack.revive_drive(edit self, bay: Size) { @drives[bay].is_dead = false }

// Each drive loses some or all of its cache, and every request fails until `restore_power`.
pub fn PlainRack.cut_power(edit self) {
  for bay in 0..@drives.size { @lose_cache(bay, :no_power) }
  @has_power = false
}

pub fn PlainRack.restore_power(edit self) { @has_power = true }

// Lets `after` more requests through, and has the event strike during the one that follows.
pub fn PlainRack.schedule(edit self, event: Event, after: Size) {
  if event is :drive_failure(bay) and bay >= @drives.size { panic("there is no bay {bay}") }
  @plans.push(Plan { event, request: @traffic.requests + after })
}

// Looks at a block without making a request, even on a drive that's dead.
pub fn PlainRack.peek(self, bay: Size, block: Size) -> [u8] {
  @drives[bay].bytes[block * block_size..(block + 1) * block_size]
}

pub PlainRack is Drives {
  fn bay_count(self) -> Size { @drives.size }

  fn block_count(self, bay: Size) -> Size fails Fault {
    @check_answers(bay, @stamp(bay))
    @drives[bay].bytes.size / block_size
  }

  fn stamp(self, bay: Size) -> Stamp { @losses.count(loss => loss.bay == bay) }

  fn read(edit self, bay: Size, block: Size, edit into: [u8], stamp: Stamp) fails Fault {
    @count_request(bay, stamp)
    start = @drives[bay].start_of(block, into.size)
    into.copy_from(@drives[bay].bytes[start..start + into.size])
    @traffic.blocks_read += into.size / block_size
  }

  fn write(edit self, bay: Size, block: Size, bytes: [u8], stamp: Stamp) fails Fault {
    // The blocks reach the cache first, so that an event during this request can tear it.
    if @fault_at(bay, stamp) is none { @drives[bay].store(block, bytes) }
    @count_request(bay, stamp)
    @traffic.blocks_written += bytes.size / block_size
  }

  fn flush(edit self, bay: Size, stamp: Stamp) fails Fault {
    @count_request(bay, stamp)
    @drives[bay].empty_cache()
    @traffic.flushes += 1
  }

  fn seize(edit self, bay: Size, stamp: Stamp) -> Stamp fails Fault {
    @check_answers(bay, stamp)
    @losses.push(Loss { bay, cause: :dead, is_seizure: true })
    stamp + 1
  }

  fn openings(self, array_id: u64) -> Size { @opened.count(id => id == array_id) }

  fn add_opening(edit self, array_id: u64) { @opened.push(array_id) }
}

fn PlainRack.lose_cache(edit self, bay: Size, cause: Fault) {
  if @drives[bay].undo_blocks.size > 0 { @losses.push(Loss { bay, cause }) }
  @drives[bay].lose_cache(edit @rng)
}

fn PlainRack.fault_at(self, bay: Size, stamp: Stamp) -> Fault? {
  if not @has_power { return :no_power }
  if bay >= @drives.size or @drives[bay].is_dead { return :dead }
  losses = @losses.filter(loss => loss.bay == bay)
  if losses[stamp..].any(loss => loss.is_seizure) { :dead } else { losses[stamp..].last()?.cause }
}

fn PlainRack.check_answers(self, bay: Size, stamp: Stamp) fails Fault {
  if @fault_at(bay, stamp) is some(fault) { fail fault }
}

// Lets the events that are due strike, and then fails if the bay can't answer.
fn PlainRack.count_request(edit self, bay: Size, stamp: Stamp) fails Fault {
  request = @traffic.requests
  @traffic.requests += 1
  for plan in @plans.filter(plan => plan.request == request) {
    match plan.event {
      :power_cut => @cut_power()
      :drive_failure(victim) => @fail_drive(victim)
    }
  }

  @check_answers(bay, stamp)
}

// Returns the byte at which a request starts. One that breaks the port's rules is a driver's bug.
fn Drive.start_of(self, block: Size, size: Size) -> Size {
  if size % block_size != 0 { panic("a request covers part of a block") }
  if block + size / block_size > @bytes.size / block_size { panic("a request runs off the drive") }
  block * block_size
}

fn Drive.store(edit self, block: Size, bytes: [u8]) {
  start = @start_of(block, bytes.size)
  if @undo_blocks.size >= cache_blocks { @empty_cache() }
  for offset in 0..bytes.size / block_size { @undo_blocks.push(block + offset) }
  @undo_bytes.extend(@bytes[start..start + bytes.size])
  @bytes[start..start + bytes.size].copy_from(bytes)
}

fn Drive.empty_cache(edit self) {
  @undo_blocks.clear()
  @undo_bytes.clear()
}

// Leaves each cached block at some version that it has had since the last flush. Losing all and
// losing nothing are drawn on purpose, since a coin for each block would hardly ever give them.
fn Drive.lose_cache(edit self, edit rng: random.Rng) {
  chance_of_loss = F64(rng.below(3)) / 2.0
  for entry, block in reverse @undo_blocks {
    if rng.chance(chance_of_loss) {
      @bytes.chunk(block, block_size).copy_from(@undo_bytes.chunk(entry, block_size))
    }
  }

  @empty_cache()
}
