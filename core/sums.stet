// Adds up runs of bytes by exclusive or. Each pass takes several terms, since its time goes on
// loading and storing the sum.

// The most terms that one pass adds to a sum.
pub const terms_at_once = 3

// Some runs of bytes of one size, the first at `start` and the others `stride` apart.
pub data Terms { bytes: [u8], start: Size = 0, count: Size, stride: Size }

pub fn Terms.get(self, number: Size, size: Size) -> [u8] {
  claim result.size == size and every at in 0..size { result[at] == @byte(number, at) }

  @bytes[@start + number * @stride..][..size]
}

// The sum of the first `count` terms' bytes at one position, taken one at a time.
pub spec fn Terms.total(self, count: Int, at: Int) -> u8 {
  if count <= 0 { 0 } else { @total(count - 1, at) ^ @byte(count - 1, at) }
}

pub spec fn Terms.byte(self, number: Int, at: Int) -> u8 {
  opaque
  @bytes.get(@start + number * @stride + at) else 0
}

// Makes `sum` the sum of the terms.
pub fn set(edit sum: [u8], terms: Terms) {
  require terms.count > 0
  claim every at in 0..sum.size { sum[at] == terms.total(terms.count, at) }

  size = sum.size
  if terms.count >= 4 {
    set_four(
      edit sum,
      terms.get(0, size),
      terms.get(1, size),
      terms.get(2, size),
      terms.get(3, size),
    )
    add_from(4, edit sum, terms)
  } else {
    sum.copy_from(terms.get(0, size))
    add_from(1, edit sum, terms)
  }
}

pub fn add(edit sum: [u8], terms: Terms) {
  claim every at in 0..sum.size { sum[at] == ((old sum)[at] ^ terms.total(terms.count, at)) }

  add_from(0, edit sum, terms)
}

fn add_from(first: Size, edit sum: [u8], terms: Terms) {
  proved require first <= terms.count
  claim every byte in 0..sum.size {
    sum[byte] == ((old sum)[byte] ^ terms.total(first, byte) ^ terms.total(terms.count, byte))
  }

  size = sum.size
  for at in first..terms.count by terms_at_once {
    invariant every byte in 0..size {
      sum[byte] == ((old sum)[byte] ^ terms.total(first, byte) ^ terms.total(at, byte))
    }

    prove every byte in 0..size {
      terms.total(at + 1, byte) == (terms.total(at, byte) ^ terms.byte(at, byte))
        and terms.total(at + 2, byte) == (terms.total(at + 1, byte) ^ terms.byte(at + 1, byte))
        and terms.total(at + 3, byte) == (terms.total(at + 2, byte) ^ terms.byte(at + 2, byte))
    }

    match terms.count - at {
      1 => add_one(edit sum, terms.get(at, size))
      2 => add_two(edit sum, terms.get(at, size), terms.get(at + 1, size))
      else =>
        add_three(edit sum, terms.get(at, size), terms.get(at + 1, size), terms.get(at + 2, size))
    }
  }
}

simd fn add_one(edit sum: [u8], a: [u8]) {
  require a.size == sum.size
  claim every at in 0..sum.size { sum[at] == ((old sum)[at] ^ a[at]) }

  for at in 0..sum.size { sum[at] ^= a[at] }
}

pub simd fn add_two(edit sum: [u8], a: [u8], b: [u8]) {
  require a.size == sum.size, b.size == sum.size
  claim every at in 0..sum.size { sum[at] == ((old sum)[at] ^ (a[at] ^ b[at])) }

  for at in 0..sum.size { sum[at] ^= a[at] ^ b[at] }
}

simd fn add_three(edit sum: [u8], a: [u8], b: [u8], c: [u8]) {
  require a.size == sum.size, b.size == sum.size, c.size == sum.size
  claim every at in 0..sum.size { sum[at] == ((old sum)[at] ^ (a[at] ^ b[at] ^ c[at])) }

  for at in 0..sum.size { sum[at] ^= a[at] ^ b[at] ^ c[at] }
}

simd fn set_four(edit sum: [u8], a: [u8], b: [u8], c: [u8], d: [u8]) {
  require a.size == sum.size, b.size == sum.size, c.size == sum.size, d.size == sum.size
  claim every at in 0..sum.size { sum[at] == (a[at] ^ b[at] ^ c[at] ^ d[at]) }

  for at in 0..sum.size { sum[at] = a[at] ^ b[at] ^ c[at] ^ d[at] }
}
