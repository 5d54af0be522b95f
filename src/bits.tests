test "fields are packed lowest bit first" {
  var words = zeros(3, 3)
  for index, field in [u64(6), 1, 4] { put(edit words, 3, index, field) }
  expect words == [0b100_001_110]
}

test "a field can straddle two words" {
  var words = zeros(2, 60)
  put(edit words, 60, 1, 0xab)
  expect words == [0xb000_0000_0000_0000, 0xa]
  expect get(words, 60, 1) == 0xab
}

test "at every width and offset, a field is overwritten and its neighbors aren't" {
  for width in 0..=max_width {
    for (background, field) in [(u64(0), largest(width)), (largest(width), u64(0))] {
      var words = zeros(65, width)
      for index in 0..65 { put(edit words, width, index, background) }
      for changed in 0..65 {
        put(edit words, width, changed, field)
        for index in 0..65 {
          expect get(words, width, index) == if index == changed { field } else { background }
        }

        put(edit words, width, changed, background)
      }
    }
  }
}

test "words are cut to whole bytes, lowest first, and read back" {
  words: List<u64> = [0x0807_0605_0403_0201, 0x0a09]
  expect to_bytes(words, 10) == [1, 2, 3, 4, 5, 6, 7, 8, 9, 10]
  expect from_bytes(to_bytes(words, 10)) == words and from_bytes([]).is_empty()
}
