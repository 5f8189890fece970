// A made-up session in which everything goes wrong: a drive dies mid-take, and the power fails
// while its spare is being rebuilt.

import parity { DiskArray }
import ../drives { Drives, block_size }
import ../simulator { Rack }

const drive_count = 5
const spare_bay = drive_count

// Each track has its own stretch of the array, and records one full stripe at a time. With the
// default options that's 256 KB, or about a second of 24-bit audio at 96 kHz.
pub data Session { tracks: Size, seconds: Size }

// Returns whether all the audio played back exactly.
pub fn Session.run(self) -> Bool {
  stripes = @tracks * @seconds
  var rack = Rack.new(drives: drive_count + 1, blocks: stripes * 16 + 64)
  var array = with Drives = edit rack { DiskArray.create([0, 1, 2, 3, 4]) }
  megabytes = stripes * array.stripe_blocks() * block_size / 1_000_000
  Console.print("Recording {@tracks} tracks, {megabytes} MB, on {drive_count} drives.")

  reads_before = rack.traffic.blocks_read
  rack.schedule(:drive_failure(2), after: stripes)
  with Drives = edit rack {
    for second in 0..@seconds / 2 { @record(edit array, second) }
  }

  reads = rack.traffic.blocks_read - reads_before
  Console.print(
    "Drive 2 died mid-take. The array is {array.status()}, and has read {reads} blocks."
  )

  with Drives = edit rack {
    array.start_rebuild(spare_bay)
    for second in @seconds / 2..@seconds {
      @record(edit array, second)
      _ = array.rebuild(@tracks)
    }
  }

  rack.cut_power()
  rack.restore_power()
  array = with Drives = edit rack { DiskArray.open() }
  Console.print("The power failed after the take. The array is {array.status()}.")

  with Drives = edit rack {
    while not array.rebuild(@tracks) {}
  }

  Console.print("The rebuild has finished. The array is {array.status()}.")

  // With another drive gone, playback depends on the spare and on the parity of every stripe.
  rack.fail_drive(0)
  is_exact = with Drives = edit rack { @plays_back(edit array) }
  Console.print("Drive 0 died too. Playback is {if is_exact { "exact" } else { "WRONG" }}.")
  is_exact
}

fn Session.record(self, edit array: DiskArray, second: Size) {
  var audio = List.filled(array.stripe_blocks() * block_size, u8(0))
  for track in 0..@tracks {
    stripe = track * @seconds + second
    make_audio(stripe, edit audio)
    array.write(stripe * array.stripe_blocks(), audio)
  }

  array.flush()
}

fn Session.plays_back(self, edit array: DiskArray) -> Bool {
  var played = List.filled(array.stripe_blocks() * block_size, u8(0)), recorded = copy played
  for stripe in 0..@tracks * @seconds {
    array.read(stripe * array.stripe_blocks(), edit played)
    make_audio(stripe, edit recorded)
    if played != recorded { return false }
  }

  true
}

// Noise that's different for each stripe.
fn make_audio(stripe: Size, edit audio: [u8]) {
  var noise = u64(stripe)
  for at in 0..audio.size by 8 {
    noise = noise *% 6_364_136_223_846_793_005 +% 1_442_695_040_888_963_407
    audio.store_le64(at, noise)
  }
}
