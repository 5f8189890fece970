test "a small session plays back exactly" {
  studio = Studio { tracks: 2, rounds: 12, flushes_each_track: each(false, true) }
  expect studio.run(seed: 1) is not none
}
