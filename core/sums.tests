import random

fn plain_add(edit sum: [u8], terms: Terms) {
  for number in 0..terms.count {
    for at in 0..sum.size {
      sum[at] ^= terms.bytes[terms.start + number * terms.stride + at]
    }
  }
}

test "any number of terms add up as they do one at a time" (seed: Int, size: u8, gap: u8) {
  var rng = random.new(seed)
  count = 1 + rng.below(12)
  stride = Int(size) + gap
  start = rng.below(40)
  bytes = List.filled_by(start + (count - 1) * stride + size, _ => u8(rng.below(256)))
  terms = Terms { bytes, start, count, stride }
  var sum = List.filled_by(size, _ => u8(rng.below(256))), expected = copy sum
  add(edit sum, terms)
  plain_add(edit expected, terms)
  expect sum == expected

  set(edit sum, terms)
  expected.fill(0)
  plain_add(edit expected, terms)
  expect sum == expected
}
