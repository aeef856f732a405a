// What an Elias-Fano list's bytes say about its values, and why `push` and `ranks` agree on that.

part of elias_fano

spec fn low_part(value: Size, width: Width) -> u64 {
  opaque
  low_bits(u64(value), width)
}

spec fn bucket_of(value: Size, width: Width) -> Int {
  opaque

  claim 0 <= result <= value

  value >> width
}

// How many values are in earlier buckets than this one.
spec fn count_before(values: [Size], width: Width, bucket: Int) -> Int {
  opaque

  claim 0 <= result <= values.size

  values.count(value => bucket_of(value, width) < bucket)
}

spec fn bucket_start(values: [Size], width: Width, bucket: Int) -> Int {
  bucket + count_before(values, width, bucket)
}

spec fn has_lows(bytes: [u8], end: Int, values: [Size], width: Width) -> Bool {
  (every i in 0..values.size { holds_field(bytes, i * width, width, u64(values[i])) })
    and every position in values.size * width..8 * end { not is_set(bytes, position) }
}

spec fn is_one(values: [Size], width: Width, position: Int) -> Bool {
  any i in 0..values.size { bucket_of(values[i], width) + i == position }
}

spec fn has_highs(bytes: [u8], start: Int, end: Int, values: [Size], width: Width) -> Bool {
  every position in 8 * start..8 * end {
    is_set(bytes, position) == is_one(values, width, position - 8 * start)
  }
}

spec fn sample_at(bytes: [u8], start: Int, sample: Int) -> Int {
  at = start + 8 * sample
  if 0 <= at <= bytes.size - 8 { Int(bytes.load_le64(at)) } else { -1 }
}

spec fn has_samples(bytes: [u8], start: Int, values: [Size], width: Width, last: Size) -> Bool {
  every sample in 0..bucket_of(last, width) / buckets_per_sample + 1 {
    sample_at(bytes, start, sample) == bucket_start(values, width, sample * buckets_per_sample)
  }
}

spec fn EliasFano.lows_rise(self, start: Int, end: Int) -> Bool {
  require 0 <= start, end <= @size

  every j in start..end {
    every i in start..j {
      low_part(@values[i], @low_width) <= low_part(@values[j], @low_width)
    }
  }
}

proof fn shift_keeps_order(a: Size, b: Size, width: Width) {
  claim bucket_of(a, width) == a >> width and bucket_of(b, width) == b >> width
  claim if a <= b { bucket_of(a, width) <= bucket_of(b, width) }
}

proof fn same_bytes_have_same_bits(a: [u8], b: [u8], end: Int) {
  require 0 <= end <= a.size, a.size == b.size, a[..end] == b[..end]
  claim every position in 0..8 * end { is_set(a, position) == is_set(b, position) }
}

proof fn lows_gain_value(
  before: [u8],
  after: [u8],
  end: Int,
  values: [Size],
  width: Width,
  value: Size,
) {
  spec first = values.size * width

  require has_lows(before, end, values, width), first + width <= 8 * end
  require every position in 0..8 * end {
    is_set(after, position)
      == (is_set(before, position)
        or (position < first + width and has_bit(u64(value), position - first)))
  }

  claim has_lows(after, end, values + [value], width)
}

proof fn highs_gain_value(
  before: [u8],
  after: [u8],
  start: Int,
  end: Int,
  values: [Size],
  width: Width,
  value: Size,
) {
  require has_highs(before, start, end, values, width)
  require every position in 8 * start..8 * end {
    is_set(after, position)
      == (is_set(before, position) or position == 8 * start + bucket_of(value, width) + values.size)
  }

  claim has_highs(after, start, end, values + [value], width)
}

proof fn count_gains_value(values: [Size], width: Width, last: Size, value: Size, bucket: Int) {
  require every other in values { other <= last }
  claim count_before(values + [value], width, bucket)
    == count_before(values, width, bucket) + Int(bucket_of(value, width) < bucket)
  claim if bucket_of(last, width) < bucket { count_before(values, width, bucket) == values.size }

  prove every other in values { bucket_of(other, width) <= bucket_of(last, width) }
}

proof fn samples_gain_value(
  before: [u8],
  after: [u8],
  start: Int,
  values: [Size],
  width: Width,
  last: Size,
  value: Size,
) {
  spec first_unset = bucket_of(last, width) / buckets_per_sample + 1
  spec count = bucket_of(value, width) / buckets_per_sample + 1

  require 0 <= start, start + 8 * first_unset <= before.size == after.size, last <= value
  require every other in values { other <= last }
  require has_samples(before, start, values, width, last)
  require after[..start + 8 * first_unset] == before[..start + 8 * first_unset]
  require every sample in first_unset..count {
    sample_at(after, start, sample) == sample * buckets_per_sample + values.size
  }

  claim has_samples(after, start, values + [value], width, value)

  prove every sample in 0..count {
    sample_at(after, start, sample)
      == bucket_start(values + [value], width, sample * buckets_per_sample)
  } by {
    count_gains_value(values, width, last, value, sample * buckets_per_sample)
  }
}

proof fn samples_stay(
  before: [u8],
  after: [u8],
  start: Int,
  values: [Size],
  width: Width,
  last: Size,
) {
  require 0 <= start <= before.size == after.size, before[start..] == after[start..]
  require has_samples(before, start, values, width, last)
  claim has_samples(after, start, values, width, last)
}

// The values of the earlier buckets come first.
proof fn count_is_rank(values: [Size], width: Width, bucket: Int) {
  require is_rising(values)
  claim every i in 0..values.size {
    (bucket_of(values[i], width) < bucket) == (i < count_before(values, width, bucket))
  }

  decreases values.size

  if values.last() is some(last) {
    spec rest = values[..values.size - 1]
    count_is_rank(rest, width, bucket)
  }
}

// A bucket is a 1 for each of its values, and then a 0.
proof fn bucket_has_ones(values: [Size], width: Width, bucket: Int, position: Int) {
  spec start = bucket_start(values, width, bucket)
  spec end = bucket_start(values, width, bucket + 1)

  require is_rising(values)

  claim start < end
  claim if start <= position < end { is_one(values, width, position) == (position < end - 1) }

  count_is_rank(values, width, bucket)
  count_is_rank(values, width, bucket + 1)
  if start <= position < end - 1 { prove bucket_of(values[position - bucket], width) == bucket }
}

spec fn EliasFano.highs(self) -> [u8] { @bytes[@highs_start..@samples_start] }

spec fn EliasFano.start_of(self, bucket: Int) -> Int { bucket_start(@values, @low_width, bucket) }

proof fn EliasFano.bucket_has_bits(self, bucket: Int) {
  require 0 <= bucket <= @limit >> @low_width
  claim @start_of(bucket) < @start_of(bucket + 1) <= 8 * @highs().size
  claim every position in @start_of(bucket)..@start_of(bucket + 1) {
    is_set(@highs(), position) == (position < @start_of(bucket + 1) - 1)
  }

  prove every position in @start_of(bucket)..@start_of(bucket + 1) {
    is_set(@highs(), position) == (position < @start_of(bucket + 1) - 1)
  } by {
    bucket_has_ones(@values, @low_width, bucket, position)
  }
}

proof fn ones_add_no_zeros(row: [u8], start: Int, end: Int) {
  require 0 <= start <= end, every position in start..end { is_set(row, position) }
  claim zeros_before(row, end) == zeros_before(row, start)
  decreases end - start

  if start < end { ones_add_no_zeros(row, start, end - 1) }
}

proof fn EliasFano.zeros_count_buckets(self, bucket: Int) {
  require 0 <= bucket <= (@limit >> @low_width) + 1
  claim zeros_before(@highs(), @start_of(bucket)) == bucket
  claim bucket <= zeros_before(@highs(), 8 * @highs().size)
  claim if bucket == 0 {
    @start_of(bucket) == 0
  } else {
    not is_set(@highs(), @start_of(bucket) - 1)
  }

  decreases bucket

  if bucket > 0 {
    @zeros_count_buckets(bucket - 1)
    @bucket_has_bits(bucket - 1)
    ones_add_no_zeros(@highs(), @start_of(bucket - 1), @start_of(bucket) - 1)
  }
}

// Only a bucket's start comes just after that many zeros.
proof fn EliasFano.finds_bucket(self, bucket: Int, position: Int) {
  require 0 <= bucket <= (@limit >> @low_width) + 1, zeros_before(@highs(), position) == bucket
  require position == @start_of(bucket) or (position > 0 and not is_set(@highs(), position - 1))
  claim position == @start_of(bucket)

  @zeros_count_buckets(bucket)
  bits.zeros_never_fall(@highs(), position, @start_of(bucket) - 1)
  bits.zeros_never_fall(@highs(), @start_of(bucket), position - 1)
}

proof fn EliasFano.bucket_is_in_highs(self, value: Size) {
  spec bucket = value >> @low_width
  spec sample = bucket / buckets_per_sample

  require value <= @last

  claim bucket <= @limit >> @low_width and @start_of(bucket) < 8 * @highs().size
  claim sample_at(@bytes, @samples_start, sample) == @start_of(bucket - bucket % buckets_per_sample)

  shift_keeps_order(value, @last, @low_width)
  shift_keeps_order(value, @limit, @low_width)
}

proof fn EliasFano.ones_are_values(self, bucket: Int, count: Int) {
  spec first = 8 * @highs_start + @start_of(bucket)

  require 0 <= bucket <= @limit >> @low_width, count >= 0, not is_set(@bytes, first + count)
  require every position in first..first + count { is_set(@bytes, position) }

  claim @start_of(bucket + 1) == @start_of(bucket) + count + 1

  @bucket_has_bits(bucket)
  bits.slice_has_bits(@bytes, @highs_start, @samples_start)
}

// Earlier buckets have smaller values, and later ones larger. In a value's own, the lows decide.
proof fn EliasFano.lows_decide_order(self, value: Size) {
  spec bucket = value >> @low_width
  spec start = count_before(@values, @low_width, bucket)
  spec end = count_before(@values, @low_width, bucket + 1)

  claim start <= end and low_part(value, @low_width) == low_bits(u64(value), @low_width)
  claim every i in 0..start { @values[i] < value }
  claim every i in end..@size { @values[i] > value }
  claim every i in start..end {
    Int(low_part(@values[i], @low_width)) - Int(low_part(value, @low_width)) == @values[i] - value
  }

  count_is_rank(@values, @low_width, bucket)
  count_is_rank(@values, @low_width, bucket + 1)
}

// If the bytes encode any values, `done` has those whose ones come before this bit of the highs.
spec fn is_decoded_up_to(encoded: [u8], size: Size, limit: Size, done: [Size], from: Int) -> Bool {
  every original: EliasFano {
    values = original.values
    if values.size == size and encodes(encoded, values, limit) {
      has_ones_before(values, best_low_width(size, limit), done, from)
    }
  }
}

spec fn has_ones_before(values: [Size], width: Width, done: [Size], from: Int) -> Bool {
  done.size <= values.size
    and done == values[..done.size]
    and every i in 0..values.size { (bucket_of(values[i], width) + i < from) == (i < done.size) }
}

proof fn nothing_is_decoded(encoded: [u8], size: Size, limit: Size) {
  claim is_decoded_up_to(encoded, size, limit, [], 0)
}

// The next value's 1 is in the highs, and comes before those of the later values.
proof fn next_value_has_one(encoded: [u8], values: [Size], limit: Size, i: Int) {
  spec width = best_low_width(values.size, limit)
  spec position = bucket_of(values[i], width) + i

  require 0 <= i < values.size <= 1 << 56, encodes(encoded, values, limit)

  claim is_set(encoded[low_bytes(values.size, width)..], position)
  claim every j in i + 1..values.size { bucket_of(values[j], width) + j > position }

  shift_keeps_order(values[i], limit, width)
}

proof fn parts_make_value(value: Size, width: Width) {
  claim (bucket_of(value, width) << width) + low_part(value, width) == value
  claim low_part(value, width) == low_bits(u64(value), width)
}

proof fn next_one_is_next_value(
  encoded: [u8],
  size: Size,
  limit: Size,
  done: [Size],
  from: Int,
  position: Size,
) {
  spec width = best_low_width(size, limit)
  spec highs_start = low_bytes(size, width)

  require encoded.size <= Size.max_items(),
    highs_start <= encoded.size,
    done.size <= size,
    from >= 0
  require is_decoded_up_to(encoded, size, limit, done, from)
  require bits.is_next_one(encoded[highs_start..], from, position)

  claim every original: EliasFano {
    values = original.values
    if values.size == size and encodes(encoded, values, limit) {
      done.size < size
        and position - done.size <= limit >> width
        and values[done.size]
          == ((position - done.size) << width) + field_at(encoded, done.size, width)
        and has_ones_before(values, width, done + [values[done.size]], position + 1)
    }
  } by {
    spec values = original.values
    prove is_one(values, width, position)
    next_value_has_one(encoded, values, limit, done.size)
    shift_keeps_order(values[done.size], limit, width)
    bits.field_reads_back(encoded, done.size, width, u64(values[done.size]))
    parts_make_value(values[done.size], width)
  }
}

proof fn last_one_is_last_value(encoded: [u8], size: Size, limit: Size, done: [Size], from: Int) {
  spec highs_start = low_bytes(size, best_low_width(size, limit))

  require highs_start <= encoded.size, is_decoded_up_to(encoded, size, limit, done, from)
  require bits.is_next_one(encoded[highs_start..], from, none)

  claim every original: EliasFano {
    values = original.values
    if values.size == size and encodes(encoded, values, limit) { done == values }
  } by {
    spec values = original.values
    if done.size < size { next_value_has_one(encoded, values, limit, done.size) }
  }
}
