test "any part of a set reads back, whatever the bytes held before" (
  numbers: List<u8>,
  first: u8,
  noise: u8,
) {
  var bytes = List.filled(16, noise), loaded = BitSet.new()
  store_bits(BitSet.of(numbers.map(number => Size(number))), first, edit bytes)
  load_bits(edit loaded, first, bytes)
  for number in 0..400 {
    expect loaded.has(number)
      == (0 <= number - first < 128 and numbers.any(added => added == number))
  }
}
