import random

fn list_of(values: [Size], limit: Size) -> EliasFano {
  var list = EliasFano.new(values.size, limit)
  for value in values { list.push(value) }
  list
}

fn plain_ranks(values: [Size], value: Size) -> (Size, Size) {
  (values.partition_point(other => other < value), values.partition_point(other => other <= value))
}

fn agrees_around_each(values: [Size], limit: Size) -> Bool {
  list = list_of(values, limit)
  var probes: List<Size> = [0, limit / 2, limit - 1]
  for value in values { probes.extend([max(value - 1, 0), value, value + 1]) }
  probes.all(probe => list.ranks(probe) == plain_ranks(values, probe))
}

test "a short list has the ranks that were worked by hand" {
  list = list_of([2, 5, 5, 5, 9], 12)
  expect list.ranks(0) == (0, 0)
  expect list.ranks(5) == (1, 4)
  expect list.ranks(6) == (4, 4)
  expect list.ranks(11) == (5, 5)
}

test "an empty list has nothing below any value" {
  expect EliasFano.new(0, each(0, 1, 1000)).ranks(each(0, 7)) == (0, 0)
}

test "ranks agree with a plain list" (numbers: List<u16>) {
  expect agrees_around_each(numbers.map(number => Size(number)).sorted(), 1 << 16)
}

test "ranks agree with a plain list that spans many samples, from dense to sparse" {
  limit = each(1, 700, 3000, 24_000, 1 << 20, 1 << 56)
  var rng = random.new(limit)
  expect agrees_around_each(List.filled_by(3000, _ => Size(rng.below(limit))).sorted(), limit)
}

test "ranks agree with a plain list that has long repeats and long gaps" {
  values = List<Size>.filled(700, 3) + List<Size>.filled(700, 4) + List<Size>.filled(700, 99_999)
  expect agrees_around_each(values, 100_000)
}

test "a value takes a little over 2 bits, and one more each time that the limit doubles" {
  doublings = each(0..=12)
  bits = 8 * bytes_needed(1_000_000, 1_000_000 << doublings)
  expect bits <= 2_130_000 + doublings * 1_000_000
}

test "decoding an Elias-Fano list undoes encoding it" (numbers: List<u32>) {
  list = list_of(numbers.map(number => Size(number)).sorted(), 1 << 32)
  expect EliasFano.decode(list.encoded(), numbers.size, 1 << 32) == list
}

test "decoding refuses values that fall, pass the limit or are too many or too few" {
  // A list this sparse has a byte of low bits for each value, and 40 buckets.
  list = list_of([1, 2], 10_000)
  expect list.encoded() == [1, 2, 0b11, 0, 0, 0, 0, 0, 0, 0]

  var encoded = copy list.encoded()
  match each(0..4) {
    0 => encoded[0] = 3
    1 => encoded.store_le64(2, 1 | (u64(1) << 41))
    2 => encoded[2] = 0b111
    else => encoded[2] = 0b1
  }

  expect EliasFano.decode(encoded, 2, 10_000) is none
}
