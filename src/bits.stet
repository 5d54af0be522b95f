// Unsigned fields of one width, packed end to end into 64-bit words, lowest bit first. A field may
// straddle two words.

part proofs/bits

pub const max_width = 64

pub type Width = Int where 0 <= it <= max_width

// Returns the largest number that a field of this width holds.
pub fn largest(width: Width) -> u64 {
  claim result == (1 << width) - 1

  if width == 64 { u64.max_value() } else { (u64(1) << width) - 1 }
}

// Returns room for `count` fields, which are all 0.
pub fn zeros(count: Size, width: Width) -> List<u64> {
  claim fit_in(result, (count * width + 7) / 8)
  claim every index in 0..count { get(result, width, index) == 0 }

  List.filled((count * width + 63) / 64, u64(0))
}

spec fn bit_at(words: [u64], at: Int) -> Bool {
  0 <= at < 64 * words.size and has_bit(words[at / 64], at % 64)
}

// These are the fewest words that hold `size` bytes, and any bits after those bytes are 0.
pub spec fn fit_in(words: [u64], size: Int) -> Bool {
  words.size == (size + 7) / 8 and every at in 8 * size..64 * words.size { not bit_at(words, at) }
}

spec fn byte_at(words: [u64], at: Int) -> u8 {
  if 0 <= at < 8 * words.size { u8.wrap(words[at / 8] >> (8 * (at % 8))) } else { 0 }
}

pub spec fn bytes_of(words: [u64], size: Int) -> [u8] {
  range_list(0, size).map(at => byte_at(words, at))
}

// Returns the words' first `size` bytes, lowest first.
pub fn to_bytes(words: [u64], size: Size) -> List<u8> {
  require size <= 8 * words.size
  claim result == bytes_of(words, size)

  List.filled_by(size, at => u8.wrap(words[at / 8] >> (8 * (at % 8))))
}

pub fn from_bytes(packed: [u8]) -> List<u64> {
  claim fit_in(result, packed.size)
  claim every words: List<u64> {
    if fit_in(words, packed.size) and packed == bytes_of(words, packed.size) { result == words }
  }

  found = List.filled_by((packed.size + 7) / 8, word => packed[8 * word..].load_le64_padded())
  prove every at in 0..8 * found.size { byte_at(found, at) == (packed.get(at) else 0) }
  proof padding_is_zero(found, packed.size)
  prove every words: List<u64> {
    if fit_in(words, packed.size) and packed == bytes_of(words, packed.size) { found == words }
  } by {
    padding_is_zero(words, packed.size)
    same_bytes(found, words)
  }

  found
}

pub fn get(words: [u64], width: Width, index: Size) -> u64 {
  require index * width + width <= 64 * words.size
  claim every k in 0..64 {
    has_bit(result, k) == (k < width and bit_at(words, index * width + k))
  }

  claim result <= largest(width)

  read_bits(words, index * width, width)
}

pub fn put(edit words: [u64], width: Width, index: Size, field: u64) {
  require index * width + width <= 64 * words.size, field <= largest(width)
  claim get(words, width, index) == field
  claim every size: Size {
    if index * width + width <= 8 * size and fit_in(old words, size) { fit_in(words, size) }
  }

  claim every other: Size {
    if other != index and other * width + width <= 64 * words.size {
      get(words, width, other) == get(old words, width, other)
    }
  }

  write_bits(edit words, index * width, width, field)
  proof same_bits(get(words, width, index), field)
  prove every other: Size {
    if other != index and other * width + width <= 64 * words.size {
      get(words, width, other) == get(old words, width, other)
    }
  } by {
    // No bit of another field was written, so it has the same value.
    same_bits(get(words, width, other), get(old words, width, other))
  }
}

fn read_bits(words: [u64], first: Int, width: Width) -> u64 {
  require 0 <= first, first + width <= 64 * words.size
  claim every k in 0..64 {
    has_bit(result, k) == (k < width and bit_at(words, first + k))
  }

  if width == 0 { return 0 }
  (word, shift) = (first / 64, first % 64)
  high = if shift + width > 64 { words[word + 1] } else { 0 }
  extract(words[word], high, shift, width)
}

fn write_bits(edit words: [u64], first: Int, width: Width, field: u64) {
  require 0 <= first, first + width <= 64 * words.size, field <= largest(width)
  claim every at in 0..64 * words.size {
    bit_at(words, at)
      == if first <= at < first + width {
        has_bit(field, at - first)
      } else {
        bit_at(old words, at)
      }
  }

  if width == 0 { return }
  (word, shift) = (first / 64, first % 64)
  words[word] = with_low_part(words[word], shift, width, field)
  if shift + width > 64 {
    words[word + 1] = with_high_part(words[word + 1], shift, width, field)
  }
}

// Where a field begins in its first word.
type Shift = Int where 0 <= it < 64

fn extract(low: u64, high: u64, shift: Shift, width: Width) -> u64 {
  claim every k in 0..64 {
    has_bit(result, k) == (k < width and (has_bit(low, shift + k) or has_bit(high, shift + k - 64)))
  } by bits

  joined = if shift == 0 { low } else { (low >> shift) | (high <<% (64 - shift)) }
  joined & largest(width)
}

fn with_low_part(word: u64, shift: Shift, width: Width, field: u64) -> u64 {
  require field <= largest(width)
  claim every k in 0..64 {
    has_bit(result, k)
      == if shift <= k < shift + width { has_bit(field, k - shift) } else { has_bit(word, k) }
  } by bits

  (word & ~(largest(width) <<% shift)) | (field <<% shift)
}

fn with_high_part(word: u64, shift: Shift, width: Width, field: u64) -> u64 {
  require shift + width > 64, field <= largest(width)
  claim every k in 0..64 {
    has_bit(result, k)
      == if k < shift + width - 64 { has_bit(field, k + 64 - shift) } else { has_bit(word, k) }
  } by bits

  (word & ~(largest(width) >> (64 - shift))) | (field >> (64 - shift))
}
