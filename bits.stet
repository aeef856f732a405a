// Reads bytes as a row of bits, in which each byte's lowest bit comes first.

part proofs/bits

// A field of 56 bits can be read by one 64-bit load, at whichever bit of a byte it starts.
pub const max_width = 56

pub type Width = Int where 0 <= it <= max_width

pub spec fn is_set(row: [u8], position: Int) -> Bool {
  0 <= position < 8 * row.size and has_bit(row[position / 8], position % 8)
}

pub spec fn zeros_before(row: [u8], position: Int) -> Int {
  decreases max(position, 0)

  if position <= 0 { return 0 }
  zeros_before(row, position - 1) + Int(not is_set(row, position - 1))
}

// The `width` bits from `first` on are the lowest bits of the value.
pub spec fn holds_field(row: [u8], first: Int, width: Int, value: u64) -> Bool {
  every k in 0..width { is_set(row, first + k) == has_bit(value, k) }
}

pub inline fn set(edit row: [u8], position: Size) {
  proved require position < 8 * row.size
  claim every other in 0..8 * row.size {
    is_set(row, other) == (other == position or is_set(old row, other))
  }

  claim row[position / 8 + 1..] == (old row)[position / 8 + 1..]

  row[position / 8] |= u8(1) << (position % 8)
}

// Sets the ones of a field, which should be clear.
pub inline fn fill_field(edit row: [u8], first: Size, width: Width, value: u64) {
  proved require first / 8 + 8 <= row.size
  claim every other in 0..8 * row.size {
    is_set(row, other)
      == (is_set(old row, other) or (other < first + width and has_bit(value, other - first)))
  }

  claim row[first / 8 + 8..] == (old row)[first / 8 + 8..]

  field = low_bits(value, width) << (first % 8)
  proof load_has_bits(row, first / 8)
  row.store_le64(first / 8, row.load_le64(first / 8) | field)
  proof load_has_bits(row, first / 8)
}

pub fn field_at(row: [u8], index: Size, width: Width) -> u64 {
  require index * width / 8 + 8 <= row.size

  bit = index * width
  low_bits(row.load_le64(bit / 8) >> (bit % 8), width)
}

pub fn low_bits(bits: u64, width: Width) -> u64 { bits & ((u64(1) << width) - 1) }

// Returns how many ones there are in a row, from a bit on. It sees no more than 57 bits for sure.
pub inline fn count_leading_ones(row: [u8], start: Size) -> Int {
  proved require start / 8 + 8 <= row.size
  claim 0 <= result <= 64
  claim every position in start..start + result { is_set(row, position) }
  claim if result <= max_width { not is_set(row, start + result) }

  proof shifted_load_has_bits(row, start)
  word = row.load_le64(start / 8) >> (start % 8)
  proof trailing_ones_are_ones(word)
  (~word).trailing_zeros()
}

pub spec fn is_next_one(row: [u8], start: Int, found: Size?) -> Bool {
  (every position in start..(found else (8 * row.size)) { not is_set(row, position) })
    and if found is some(position) { position >= start and is_set(row, position) }
}

// Returns the position of the first 1 from this bit on.
pub fn next_one(row: [u8], start: Size) -> Size? {
  proved require row.size % 8 == 0
  claim is_next_one(row, start, result)

  var at: Int = start
  while at < 8 * row.size {
    invariant at >= start and every position in start..at { not is_set(row, position) }

    word = row.load_le64(at / 64 * 8) >> (at % 64)
    proof shifted_word_has_bits(row, at)
    proof finds_lowest_one(word)
    if word != 0 { return at + word.trailing_zeros() }
    at += 64 - at % 64
  }

  none
}

// Starts at a bit, passes `count` zeros, and returns the position after the last of them.
pub fn skip_zeros(row: [u8], start: Size, count: Size) -> Size {
  spec wanted = zeros_before(row, start) + count

  proved require row.size % 8 == 0 and wanted <= zeros_before(row, 8 * row.size)
  claim zeros_before(row, result) == wanted
  claim if count == 0 { result == start } else { result > 0 and not is_set(row, result - 1) }
  claim never panics
  claim terminates

  if count == 0 { return start }

  var index = start / 64, remaining = count
  var zeros = ~row.load_le64(8 * index) & (u64.max_value() <<% (start % 64))
  spec var from: Int = start % 64
  proof word_marks_zeros(row, index, from)
  while zeros.count_ones() < remaining {
    invariant 0 <= index and 8 * index + 8 <= row.size and 0 <= from < 64 and remaining > 0

    // `zeros` has a 1 for each 0 of this word that's still to be passed.
    invariant marks_zeros(zeros, row, 64 * index, from)
    invariant zeros_before(row, 64 * index + from) + remaining == wanted
    decreases row.size - index

    proof marks_count_zeros(zeros, row, 64 * index, from, 64)
    remaining -= zeros.count_ones()
    index += 1
    zeros = ~row.load_le64(8 * index)
    spec from = 0
    proof word_marks_zeros(row, index, 0)
  }

  position = select_one(zeros, remaining - 1)
  proof marks_count_zeros(zeros, row, 64 * index, from, position)
  index * 64 + position + 1
}

// How many of a word's lowest `count` bits are ones.
spec fn ones_below(word: u64, count: Int) -> Int {
  opaque

  require 0 <= count <= 64

  (if count == 64 { word } else { word & ((u64(1) << count) - 1) }).count_ones()
}

// Returns the position of the 1 that has `rank` ones below it.
inline fn select_one(word: u64, rank: Int) -> Int {
  require 0 <= rank < 64
  proved require rank < word.count_ones()
  claim 0 <= result < 64 and has_bit(word, result) and ones_below(word, result) == rank
  claim never panics

  sums = ones_through_each_byte(word)
  shift = first_byte_above(sums, rank)
  rank_in_byte = rank - Int(u8.wrap((sums <<% 8) >> shift))
  proof sums_around_byte(word, sums, shift)
  position = select_in_byte(u8.wrap(word >> shift), rank_in_byte)
  proof ones_split(word, shift, position)
  shift + position
}

// Each byte of the result counts the word's ones up to the end of that byte.
inline fn ones_through_each_byte(word: u64) -> u64 {
  claim every k in 0..8 { byte_of(result, k) == ones_below(word, 8 * k + 8) }

  pairs = word -% ((word >> 1) & 0x5555_5555_5555_5555)
  nibbles = (pairs & 0x3333_3333_3333_3333) +% ((pairs >> 2) & 0x3333_3333_3333_3333)
  counts = (nibbles +% (nibbles >> 4)) & 0x0f0f_0f0f_0f0f_0f0f
  counts *% each_byte
}

// Returns the first bit of the lowest byte that's more than `rank`.
inline fn first_byte_above(sums: u64, rank: Int) -> Int {
  proved require 0 <= rank < byte_of(sums, 7) and every k in 0..8 { byte_of(sums, k) <= 64 }
  claim 0 <= result <= 56 and result % 8 == 0
  claim u8.wrap((sums <<% 8) >> result) <= rank < u8.wrap(sums >> result)
  claim never panics

  // A byte's top bit survives the subtraction if its sum is more than the rank.
  passed = ((sums | (each_byte << 7)) -% (u64(rank + 1) *% each_byte)) & (each_byte << 7)
  prove every k in 0..8 {
    byte_of(passed, k) == if byte_of(sums, k) > rank { 128 } else { 0 }
  }

  passed.trailing_zeros() - 7
}

inline fn select_in_byte(byte: u8, rank: Int) -> Int {
  proved require 0 <= rank < byte.count_ones()
  claim 0 <= result < 8 and has_bit(byte, result) and ones_below(byte, result) == rank
  claim never panics

  ones_in_bytes[8 * Int(byte) + rank]
}

const each_byte: u64 = 0x0101_0101_0101_0101

// For each byte in turn, the positions of its ones, padded to 8.
const ones_in_bytes: List<u8> = List.filled_by(256 * 8, i => {
  var byte = u8(i / 8)
  for _ in 0..i % 8 { byte &= byte -% 1 }
  u8(byte.trailing_zeros())
})
