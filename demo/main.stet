import ./session { Session }

fn main() -> u8 {
  start = Clock.monotonic()
  is_exact = Session { tracks: 48, seconds: 30 }.run()
  Console.print("That took {(Clock.monotonic() - start).ms()} ms.")
  if is_exact { 0 } else { 1 }
}
