part of bits

proof fn same_bits(a: u64, b: u64) {
  claim if every k in 0..64 { has_bit(a, k) == has_bit(b, k) } { a == b } by bits
}

proof fn bit_in_byte(words: [u64], at: Int) {
  require 0 <= at < 64 * words.size
  claim bit_at(words, at) == has_bit(byte_at(words, at / 8), at % 8)
}

proof fn zero_byte(words: [u64], at: Int) {
  require 0 <= at < 8 * words.size, every bit in 8 * at..8 * at + 8 { not bit_at(words, bit) }
  claim byte_at(words, at) == 0

  prove every k in 0..8 { not has_bit(byte_at(words, at), k) }
}

proof fn padding_is_zero(words: [u64], size: Int) {
  require 0 <= size, words.size == (size + 7) / 8
  claim fit_in(words, size) == every at in size..8 * words.size { byte_at(words, at) == 0 }

  if fit_in(words, size) {
    prove every at in size..8 * words.size { byte_at(words, at) == 0 } by { zero_byte(words, at) }
  } else if every at in size..8 * words.size { byte_at(words, at) == 0 } {
    prove every at in 8 * size..64 * words.size { not bit_at(words, at) } by {
      bit_in_byte(words, at)
    }
  }
}

proof fn same_bytes(a: [u64], b: [u64]) {
  require a.size == b.size, every at in 0..8 * a.size { byte_at(a, at) == byte_at(b, at) }
  claim a == b

  prove every word in 0..a.size { a[word] == b[word] } by {
    prove every k in 0..64 { has_bit(a[word], k) == has_bit(b[word], k) } by {
      // The bit is in one of a's bytes.
      bit_in_byte(a, 64 * word + k)

      // It's in the same one of b's.
      bit_in_byte(b, 64 * word + k)
    }

    same_bits(a[word], b[word])
  }
}
