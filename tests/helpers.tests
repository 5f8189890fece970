// What the tests share. It works out the drives' contents by itself, without the package's layout.

import parity { DiskArray, Options, Problem }
import ../drives { Drives, block_size }
import ../simulator { Rack }

// The small array of most tests has six stripes in three regions, after a label and one page.
pub const chunk_blocks = 2
pub const stripes = 6
pub const region_stripes = 2
pub const metadata_blocks = 2
pub const drive_blocks = metadata_blocks + stripes * chunk_blocks
pub const small = Options { chunk_blocks, region_stripes }

pub fn small_array(drives: Size, seed: Int = 0) -> (Rack, DiskArray) {
  var rack = Rack.new(drives, drive_blocks, seed)
  array = with Drives = edit rack { DiskArray.create(List.filled_by(drives, bay => bay), small) }
  (rack, array)
}

// Made-up blocks that differ for each take and place. Take 0 is the silence of a new array.
pub fn audio(take_number: Size, first: Size, count: Size) -> List<u8> {
  var bytes = List<u8>()
  for block in first..first + count {
    var word = (u64(take_number) * 1000 + u64(block)) *% 0x9e37_79b9_7f4a_7c15
    word = if take_number == 0 { 0 } else { (word ^ (word >> 29)) *% 0xbf58_476d_1ce4_e5b9 }
    start = bytes.size
    bytes.extend(word.le_bytes())
    bytes.grow_to(start + block_size, u8.wrap(word >> 20))
    bytes.store_le64(start + block_size - 8, word.swap_bytes())
  }

  bytes
}

pub fn play(edit array: DiskArray, first: Int, count: Size) -> List<u8> {
  var bytes = List.filled(count * block_size, u8(0xee))
  array.read(first, edit bytes)
  bytes
}

// Writes to a drive behind the back of any array, and flushes it.
pub fn plant(edit rack: Rack, bay: Size, block: Size, bytes: [u8]) {
  with Drives = edit rack {
    stamp = Drives.stamp(bay)
    Drives.write(bay, block, bytes, stamp)
    Drives.flush(bay, stamp)
  } catch _ {
    panic("no fault is due")
  }
}

pub fn flip(edit rack: Rack, bay: Size, block: Size, bit: Size) {
  var bytes = rack.peek(bay, block).list()
  bytes[bit / 8] ^= u8(1) << (bit % 8)
  plant(edit rack, bay, block, bytes)
}

// Whether the drives in these bays add up to zero in every stripe of a small array.
pub fn parity_matches(rack: Rack, bays: [Size]) -> Bool {
  add_up_to_zero(rack, bays, metadata_blocks, drive_blocks)
}

pub fn add_up_to_zero(rack: Rack, bays: [Size], first: Size, end: Size) -> Bool {
  for block in first..end {
    var sum = [u64(0); block_size / 8]
    for bay in bays {
      bytes = rack.peek(bay, block)
      for word in 0..sum.size { sum[word] ^= bytes.load_le64(word * 8) }
    }

    if sum != [u64(0); block_size / 8] { return false }
  }

  true
}

// Cuts the power, brings it back and opens the array.
pub fn restart(edit rack: Rack) -> DiskArray {
  rack.cancel_schedule()
  rack.cut_power()
  rack.restore_power()
  with Drives = edit rack { DiskArray.open() }
}

// Does some work with the power set to fail after so many requests. Returns whether it did fail.
pub fn is_cut_short(edit rack: Rack, after: Size, work: fn(edit Rack) fails Problem) -> Bool {
  rack.restore_power()
  rack.schedule(:power_cut, after)
  work(edit rack) catch :no_power { return true }
  rack.cancel_schedule()
  false
}

// Does some work with a drive set to fail after so many requests. Returns whether it did fail.
pub fn fails_during(
  edit rack: Rack,
  victim: Size,
  after: Size,
  work: fn(edit Rack) fails Problem,
) -> Bool {
  rack.schedule(:drive_failure(victim), after)
  work(edit rack)
  rack.cancel_schedule()
  rack.has_failed(victim)
}

// Runs a trial with its fault set to strike after 0 requests, then after 1, and so on. The trial
// returns whether the fault struck, and the first in which it didn't is the last. Make any choices
// with `each` before this, and not in the trial.
pub fn at_every_request<E>(trial: fn(Size) -> Bool fails E) {
  for after in 0..1000 {
    Log.line("fault after {after} requests")  // A failure's report ends with this.
    if trial(after) { continue }
    expect after > 0
    return
  }

  panic("the work never ended")
}

pub fn open_and_drop(edit rack: Rack) {
  with Drives = edit rack { _ = DiskArray.open() }
}

// A small array that's full of take 1, all of it flushed.
pub fn recorded_array(drives: Size, seed: Int = 0) -> (Rack, DiskArray) {
  var (rack, array) = small_array(drives, seed)
  with Drives = edit rack {
    array.write(0, audio(1, 0, array.blocks()))
    array.flush()
  }

  (rack, array)
}

// The least that a small array's journal may have.
pub fn journal_blocks(drives: Size) -> Size { 2 * (drives - 1) * chunk_blocks + 8 }

// A recorded array with the smallest journal, which is in the bay after its own drives.
pub fn journaled_array(drives: Size, seed: Int = 0) -> (Rack, DiskArray) {
  var (rack, array) = recorded_array(drives, seed)
  bay = rack.add_drive(journal_blocks(drives))
  with Drives = edit rack { array.attach_journal(bay) }
  (rack, array)
}

// Starts the array with this drive's cable loose, and then pushes the plug back in.
pub fn loosen(edit rack: Rack, bay: Size) -> DiskArray {
  rack.fail_drive(bay)
  array = restart(edit rack)
  rack.revive_drive(bay)
  array
}

// A recorded array of three takes this drive back, and can then do without drive 2.
pub fn expect_taken_back(edit rack: Rack, edit array: DiskArray, bay: Size) {
  with Drives = edit rack { array.take_back(bay) }
  expect array.status() == :healthy and parity_matches(rack, array.bays())
  rack.fail_drive(2)
  with Drives = edit rack { expect play(edit array, 0, 24) == audio(1, 0, 24) }
}
