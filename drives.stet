// What the array needs from its drives. The simulator provides it, and so can your own code.

pub module

// The unit of every read and write, in bytes. A drive stores a block whole or not at all.
pub const block_size = 4096

// `dead` is about one bay, and also covers one that's empty. `no_power` is about all of them.
pub type Fault = dead | no_power

// Stands for one drive in one bay, for as long as that loses no writes.
pub type Stamp = Size

// A row of bays, numbered from 0, each of which may hold a drive. A request covers a whole number
// of blocks, starting at `block`, and stays inside the drive.
//
// If a drive may have lost writes, or another takes its place, its bay gets a new stamp. From then
// on, each request that comes with an older one has to fail and do nothing, so every user of the
// bay finds out for itself.
pub port Drives {
  bay_count() readonly -> Size
  block_count(bay: Size) readonly -> Size fails Fault
  stamp(bay: Size) readonly -> Stamp

  read(bay: Size, block: Size, edit into: [u8], stamp: Stamp) fails Fault
    require into.size % block_size == 0

  // Until the next flush, a power cut may undo any of the written blocks, in any order.
  write(bay: Size, block: Size, bytes: [u8], stamp: Stamp) fails Fault
    require bytes.size % block_size == 0

  flush(bay: Size, stamp: Stamp) fails Fault

  // Takes a drive from whoever has it, by giving its bay a new stamp, which it returns. To them the
  // drive is `dead` for good. It fails and does nothing if a request with this stamp would.
  seize(bay: Size, stamp: Stamp) -> Stamp fails Fault

  // Counts how often each array has been opened, so that its earlier values can tell that they're
  // out of date. A count belongs to no drive, and has to outlast every fault.
  openings(array_id: u64) readonly -> Size
  add_opening(array_id: u64)
}
