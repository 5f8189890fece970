// Runs the benchmark's session at full size, on a fresh rack and then on its memory again.

import ../bench/studio { Studio }

fn main() -> u8 {
  for flushes_each_track in [false, true] {
    if Studio { tracks: 48, rounds: 32, flushes_each_track }.run(seed: 0) is none { return 1 }
  }

  0
}
