// Runs the demo's session at the size that SPEC.md speaks of.

import ../demo/session { Session }

fn main() -> u8 {
  if Session { tracks: 48, seconds: 30 }.run() { 0 } else { 1 }
}
