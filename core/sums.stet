// Adds up runs of bytes by exclusive or. Each pass takes several terms, since its time goes on
// loading and storing the sum.

// The most terms that one pass adds to a sum.
pub const terms_at_once = 3

// Some runs of bytes of one size, the first at `start` and the others `stride` apart.
pub data Terms { bytes: [u8], start: Size = 0, count: Size, stride: Size }

fn Terms.get(self, number: Size, size: Size) -> [u8] { @bytes[@start + number * @stride..][..size] }

// Makes `sum` the sum of the terms.
pub fn set(edit sum: [u8], terms: Terms) {
  require terms.count > 0

  size = sum.size
  if terms.count >= 4 {
    set_four(
      edit sum,
      terms.get(0, size),
      terms.get(1, size),
      terms.get(2, size),
      terms.get(3, size),
    )
    add_from(4, edit sum, terms)
  } else {
    sum.copy_from(terms.get(0, size))
    add_from(1, edit sum, terms)
  }
}

pub fn add(edit sum: [u8], terms: Terms) { add_from(0, edit sum, terms) }

fn add_from(first: Size, edit sum: [u8], terms: Terms) {
  size = sum.size
  for at in first..terms.count by terms_at_once {
    match terms.count - at {
      1 => add_one(edit sum, terms.get(at, size))
      2 => add_two(edit sum, terms.get(at, size), terms.get(at + 1, size))
      else =>
        add_three(edit sum, terms.get(at, size), terms.get(at + 1, size), terms.get(at + 2, size))
    }
  }
}

simd fn add_one(edit sum: [u8], a: [u8]) {
  require a.size == sum.size
  claim every at in 0..sum.size { sum[at] == ((old sum)[at] ^ a[at]) }

  for at in 0..sum.size { sum[at] ^= a[at] }
}

pub simd fn add_two(edit sum: [u8], a: [u8], b: [u8]) {
  require a.size == sum.size, b.size == sum.size
  claim every at in 0..sum.size { sum[at] == ((old sum)[at] ^ (a[at] ^ b[at])) }

  for at in 0..sum.size { sum[at] ^= a[at] ^ b[at] }
}

simd fn add_three(edit sum: [u8], a: [u8], b: [u8], c: [u8]) {
  require a.size == sum.size, b.size == sum.size, c.size == sum.size
  claim every at in 0..sum.size { sum[at] == ((old sum)[at] ^ (a[at] ^ b[at] ^ c[at])) }

  for at in 0..sum.size { sum[at] ^= a[at] ^ b[at] ^ c[at] }
}

simd fn set_four(edit sum: [u8], a: [u8], b: [u8], c: [u8], d: [u8]) {
  require a.size == sum.size, b.size == sum.size, c.size == sum.size, d.size == sum.size
  claim every at in 0..sum.size { sum[at] == (a[at] ^ b[at] ^ c[at] ^ d[at]) }

  for at in 0..sum.size { sum[at] = a[at] ^ b[at] ^ c[at] ^ d[at] }
}
