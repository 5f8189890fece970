// The session that the package is tuned on. A drive dies a third of the way in, the power fails
// during its rebuild and again after it, and then another drive dies before playback.

import parity { DiskArray }
import random { Rng }
import ../drives { Drives, block_size }
import ../simulator { Rack, Traffic }

const drive_count = 5
const spare_bay = drive_count
const max_short_write = 16

// In each round, every track records this many blocks. That's 256 KB, and one full stripe.
const round_blocks = 64

// There's a flush after each round, or with `flushes_each_track`, after each track's part of it.
pub data Studio { tracks: Size, rounds: Size where it >= 9, flushes_each_track: Bool = false }

// Runs the session on a fresh rack. Returns its traffic, or none if the playback wasn't exact.
pub fn Studio.run(self, seed: Int) -> Traffic? {
  stripes = @tracks * @rounds
  var rack = Rack.new(drives: drive_count + 1, blocks: stripes * 16 + 64, seed)
  var array = with Drives = edit rack { DiskArray.create([0, 1, 2, 3, 4]) }
  var recorder = Recorder { studio: self, rng: random.new(seed) }
  for round in 0..@rounds {
    if round == @rounds / 3 { rack.fail_drive(2) }
    if round == @rounds / 3 + 1 {
      with Drives = edit rack { array.start_rebuild(spare_bay) }
    }

    if round == @rounds / 2 + 1 {
      if array.status() is not :rebuilding(_, _) { panic("the rebuild should be under way") }
      array = restart(edit rack)
    }

    if round == @rounds - 1 {
      if array.status() is not :healthy { panic("the rebuild should have finished") }

      // These writes aren't flushed, so they're made again after the power cut.
      with Drives = edit rack {
        for track in 0..@tracks { recorder.record(edit array, track, round) }
      }

      array = restart(edit rack)
    }

    with Drives = edit rack { recorder.record_round(edit array, round) }
  }

  rack.fail_drive(0)
  is_exact = with Drives = edit rack { plays_back(edit array, stripes) }
  if is_exact { rack.traffic } else { none }
}

type Recorder {
  studio: Studio,
  rng: Rng,
  audio: List<u8> = List.filled(round_blocks * block_size, u8(0)),
}

fn Recorder.record_round(edit self, edit array: DiskArray, round: Size) {
  for track in 0..@studio.tracks {
    @record(edit array, track, round)
    if @studio.flushes_each_track { array.flush() }
    if array.status() is :rebuilding(_, _) { _ = array.rebuild(3) }
  }

  array.flush()
}

// Even tracks write a full stripe, and odd ones write the same amount in short pieces.
fn Recorder.record(edit self, edit array: DiskArray, track: Size, round: Size) {
  var block = (track * @studio.rounds + round) * round_blocks
  end = block + round_blocks
  while block < end {
    count = if track % 2 == 0 { round_blocks } else { 1 + @rng.below(max_short_write) }
    edit audio = @audio[..min(count, end - block) * block_size]
    make_audio(block, edit audio)
    array.write(block, audio)
    block += audio.size / block_size
  }
}

fn restart(edit rack: Rack) -> DiskArray {
  rack.cut_power()
  rack.restore_power()
  with Drives = edit rack { DiskArray.open() }
}

fn plays_back(edit array: DiskArray, stripes: Size) -> Bool {
  var played = List.filled(round_blocks * block_size, u8(0))
  for first in 0..stripes * round_blocks by round_blocks {
    array.read(first, edit played)
    if not is_audio(first, played) { return false }
  }

  true
}

// The audio is different in every block. It's cheap to make, so that the time is the package's.
const sample_step: u32 = 0x9e37_79b9

fn first_sample(block: Size) -> u32 {
  mixed = u64(block + 1) *% 0x9e37_79b9_7f4a_7c15
  u32(((mixed ^ (mixed >> 29)) *% 0xbf58_476d_1ce4_e5b9) >> 32)
}

simd fn make_audio(first: Size, edit audio: [u8]) {
  for number in 0..audio.size / block_size {
    edit block = audio.chunk(number, block_size)
    var sample = first_sample(first + number)
    for at in 0..block_size / 4 {
      block.store_le32(at * 4, sample)
      sample = sample +% sample_step
    }
  }
}

simd fn is_audio(first: Size, audio: [u8]) -> Bool {
  var wrong_bits: u32 = 0
  for number in 0..audio.size / block_size {
    block = audio.chunk(number, block_size)
    var sample = first_sample(first + number)
    for at in 0..block_size / 4 {
      wrong_bits |= block.load_le32(at * 4) ^ sample
      sample = sample +% sample_step
    }
  }

  wrong_bits == 0
}
