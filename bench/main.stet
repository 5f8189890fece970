// Times the studio session, repeated on fresh racks.
//
//     bench [SESSIONS [TRACKS [round|track]]]
//
// The last word says what a flush comes after.

import ./studio { Studio }

fn main() -> u8 {
  args = Env.args()
  sessions = args.get(0)?.to_int() else 10
  tracks = args.get(1)?.to_int() else 48
  studio = Studio { tracks, rounds: 32, flushes_each_track: args.get(2) == "track" }
  start = Clock.monotonic()
  var requests = 0
  for seed in 0..sessions {
    traffic = studio.run(seed) else {
      Log.line("session {seed} didn't play back exactly")
      return 1
    }

    requests += traffic.requests
  }

  Console.print("{sessions} sessions played back exactly, after {requests} requests.")
  Log.line("That took {(Clock.monotonic() - start).ms()} ms.")
  0
}
