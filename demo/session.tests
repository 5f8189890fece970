import system { FakeStdout }

test "a short session tells its story" {
  var stdout = FakeStdout.new()
  is_exact = with Console = edit stdout { Session { tracks: 4, seconds: 6 }.run() }
  expect is_exact
  expect stdout.out.utf8_lossy() == """
    Recording 4 tracks, 6 MB, on 5 drives.
    Drive 2 died mid-take. The array is degraded, and has read 0 blocks.
    The power failed after the take. The array is rebuilding(12, 27).
    The rebuild has finished. The array is healthy.
    Drive 0 died too. Playback is exact.

    """
}
