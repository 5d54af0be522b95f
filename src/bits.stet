// Unsigned fields of one width, packed end to end into 64-bit words, lowest bit first. A field may
// straddle two words.

pub const max_width = 64

pub type Width = Int where 0 <= it <= max_width

// Returns the largest number that a field of this width holds.
pub fn largest(width: Width) -> u64 {
  if width == 64 { u64.max_value() } else { (u64(1) << width) - 1 }
}

// Returns room for `count` fields, which are all 0.
pub fn zeros(count: Size, width: Width) -> List<u64> {
  List.filled((count * width + 63) / 64, u64(0))
}

pub fn get(words: [u64], width: Width, index: Size) -> u64 {
  require index * width + width <= 64 * words.size

  if width == 0 { return 0 }
  (word, shift) = (index * width / 64, index * width % 64)
  var field = words[word] >> shift
  if shift + width > 64 { field |= words[word + 1] <<% (64 - shift) }
  field & largest(width)
}

pub fn put(edit words: [u64], width: Width, index: Size, field: u64) {
  require index * width + width <= 64 * words.size, field <= largest(width)

  if width == 0 { return }
  (word, shift) = (index * width / 64, index * width % 64)
  mask = largest(width)
  words[word] = (words[word] & ~(mask <<% shift)) | (field <<% shift)
  if shift + width > 64 {
    words[word + 1] = (words[word + 1] & ~(mask >> (64 - shift))) | (field >> (64 - shift))
  }
}
