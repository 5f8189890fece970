// The latest open wins, whatever has happened to the drives before it or since.

import parity { DiskArray }
import ../drives { Drives }
import ../simulator { Rack }
import ./helpers { audio, drive_blocks, is_cut_short, open_and_drop, play, recorded_array, restart }
import ./mishaps { Bay, Mishap }

// The array has 36 blocks, so some of these are empty, and some would be refused anyway.
type Block = Int where 0 <= it <= 36
type Count = Int where 0 <= it <= 8

type Call =
  | read(Block, Count)
  | write(Block, Count)
  | flush
  | start_rebuild(Bay)
  | rebuild(Count)
  | take_back(Bay)

fn Call.make(self, edit array: DiskArray) {
  match self {
    :read(first, count) => _ = play(edit array, first, count)
    :write(first, count) => array.write(first, audio(2, first, count))
    :flush => array.flush()
    :start_rebuild(bay) => array.start_rebuild(bay, overwrite: true)
    :rebuild(stripes) => _ = array.rebuild(stripes)
    :take_back(bay) => array.take_back(bay)
  }
}

fn expect_stopped(edit rack: Rack, edit older: DiskArray, call: Call) {
  before = rack.traffic
  with Drives = edit rack { expect call.make(edit older) fails :opened_elsewhere }
  expect rack.traffic == before
}

test "once an open has written, no call on an earlier value succeeds or reaches a drive" (
  was_opened: Bool,
  earlier_calls: [Call; 2],
  absent: Bay?,
  cut_after: u8,
  mishaps: List<Mishap>,
  call: Call,
  seed: Int,
) {
  var (rack, older) = recorded_array(4, seed)
  if was_opened { older = restart(edit rack) }
  for earlier in earlier_calls {
    with Drives = edit rack {
      earlier.make(edit older) catch :out_of_range | :not_degraded {}
    }
  }

  if absent is some(bay) { rack.fail_drive(bay) }
  written = rack.traffic.blocks_written
  _ = is_cut_short(edit rack, cut_after, open_and_drop)
  if rack.traffic.blocks_written == written { return }

  rack.restore_power()
  if absent is some(bay) { rack.revive_drive(bay) }
  for mishap in mishaps { mishap.strike(edit rack) }
  expect_stopped(edit rack, edit older, call)
}

test "an earlier value stays stopped when the newer one has replaced every drive" (call: Call) {
  var (rack, older) = recorded_array(4)
  var newer = restart(edit rack)
  for bay in 0..4 {
    rack.fail_drive(bay)
    spare = rack.add_drive(drive_blocks)
    with Drives = edit rack {
      newer.start_rebuild(spare)
      expect newer.rebuild(helpers.stripes)
    }

    rack.revive_drive(bay)
  }

  expect_stopped(edit rack, edit older, call)
  with Drives = edit rack { expect play(edit newer, 0, 36) == audio(1, 0, 36) }
}

test "an earlier value that had already stopped fails with :opened_elsewhere after an open" (
  call: Call,
) {
  var (rack, older) = recorded_array(4)
  rack.cut_power()
  with Drives = edit rack { expect older.flush() fails :no_power }
  _ = restart(edit rack)
  expect_stopped(edit rack, edit older, call)
}
