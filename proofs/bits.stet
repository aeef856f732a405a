part of bits

pub proof fn zeros_never_fall(row: [u8], earlier: Int, later: Int) {
  claim if earlier <= later { zeros_before(row, earlier) <= zeros_before(row, later) }
}

// The word has a 1 for each 0 in the 64 bits from `first`, apart from the lowest `from` of them.
spec fn marks_zeros(word: u64, row: [u8], first: Int, from: Int) -> Bool {
  every k in 0..64 {
    has_bit(word, k) == (k >= from and not is_set(row, first + k))
  }
}

proof fn load_has_bits(row: [u8], at: Int) {
  require 0 <= at, at + 8 <= row.size
  claim every k in 0..64 { has_bit(row.load_le64(at), k) == is_set(row, 8 * at + k) }
}

proof fn word_marks_zeros(row: [u8], index: Int, from: Int) {
  require 0 <= index, 8 * index + 8 <= row.size, 0 <= from < 64
  claim marks_zeros(~row.load_le64(8 * index) & (u64.max_value() <<% from), row, 64 * index, from)
  claim marks_zeros(~row.load_le64(8 * index), row, 64 * index, 0)

  load_has_bits(row, 8 * index)
}

proof fn one_more_bit(word: u64, count: Int) {
  require 0 <= count < 64
  claim ones_below(word, count + 1) == ones_below(word, count) + Int(has_bit(word, count))
}

proof fn marks_count_zeros(word: u64, row: [u8], first: Int, from: Int, count: Int) {
  require first >= 0, from >= 0, 0 <= count <= 64, marks_zeros(word, row, first, from)
  claim zeros_before(row, first + max(from, count))
    == zeros_before(row, first + from) + ones_below(word, count)
  decreases count

  if count > 0 {
    marks_count_zeros(word, row, first, from, count - 1)
    one_more_bit(word, count - 1)
  }
}

proof fn ones_split(word: u64, shift: Int, count: Int) {
  require 0 <= shift <= 56, 0 <= count <= 8
  claim ones_below(word, shift + count)
    == ones_below(word, shift) + ones_below(u8.wrap(word >> shift), count)
  claim if count < 8 {
    has_bit(word, shift + count) == has_bit(u8.wrap(word >> shift), count)
  }

  decreases count

  if count > 0 {
    ones_split(word, shift, count - 1)
    one_more_bit(word, shift + count - 1)
    one_more_bit(u8.wrap(word >> shift), count - 1)
  }
}

proof fn sums_around_byte(word: u64, sums: u64, shift: Int) {
  require 0 <= shift <= 56, shift % 8 == 0
  require every k in 0..8 { byte_of(sums, k) == ones_below(word, 8 * k + 8) }
  claim u8.wrap((sums <<% 8) >> shift) == ones_below(word, shift)
  claim u8.wrap(sums >> shift) == ones_below(word, shift) + u8.wrap(word >> shift).count_ones()

  ones_split(word, shift, 8)
  prove u8.wrap(sums >> shift) == byte_of(sums, shift / 8)
  prove u8.wrap((sums <<% 8) >> shift) == if shift == 0 { 0 } else { byte_of(sums, shift / 8 - 1) }
}

proof fn shifted_load_has_bits(row: [u8], start: Int) {
  require 0 <= start, start / 8 + 8 <= row.size
  claim every k in 0..64 {
    has_bit(row.load_le64(start / 8) >> (start % 8), k)
      == (k < 64 - start % 8 and is_set(row, start + k))
  }

  load_has_bits(row, start / 8)
}

proof fn trailing_ones_are_ones(word: u64) {
  claim every k in 0..64 {
    if k < (~word).trailing_zeros() { has_bit(word, k) }
  }

  claim not has_bit(word, (~word).trailing_zeros())
}

proof fn same_low_bits(a: u64, b: u64, width: Width) {
  require every k in 0..64 {
    if k < width { has_bit(a, k) == has_bit(b, k) }
  }

  claim low_bits(a, width) == low_bits(b, width) by bits
}

pub proof fn field_reads_back(row: [u8], index: Size, width: Width, value: u64) {
  require index * width / 8 + 8 <= row.size <= Size.max_items()
  require holds_field(row, index * width, width, value)
  claim field_at(row, index, width) == low_bits(value, width)

  spec first = index * width
  shifted_load_has_bits(row, first)
  same_low_bits(row.load_le64(first / 8) >> (first % 8), value, width)
}

pub proof fn slice_has_bits(row: [u8], start: Int, end: Int) {
  require 0 <= start <= end <= row.size
  claim every position in 0..8 * (end - start) {
    is_set(row[start..end], position) == is_set(row, 8 * start + position)
  }
}

proof fn shifted_word_has_bits(row: [u8], start: Int) {
  spec word = row.load_le64(start / 64 * 8)

  require 0 <= start < 8 * row.size, row.size % 8 == 0

  claim every position in start..start + 64 {
    has_bit(word >> (start % 64), position - start)
      == (position < start + 64 - start % 64 and is_set(row, position))
  }

  load_has_bits(row, start / 64 * 8)
}

proof fn finds_lowest_one(word: u64) {
  claim every k in 0..64 {
    if k < word.trailing_zeros() { not has_bit(word, k) }
  }

  claim if word == 0 { word.trailing_zeros() == 64 } else { has_bit(word, word.trailing_zeros()) }
}
