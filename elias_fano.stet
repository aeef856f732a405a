// An Elias-Fano list: integers that never fall, in about 2 + log2(limit / capacity) bits each.
//
// Each value is cut in two. Its low bits are packed side by side in the lows. Its high bits name a
// bucket, and the highs have each bucket in turn, as a 1 for each of its values and then a 0.

part proofs/elias_fano

import ./bits {
  Width, field_at, holds_field, is_set, low_bits, max_width, skip_zeros, zeros_before,
}

// The list remembers where every 512th bucket starts, so a search counts zeros in about 8 words.
const buckets_per_sample = 512

// A bucket with more values than this gets a binary search.
const short_bucket = 8

pub type EliasFano {
  pub readonly size: Size,
  pub readonly capacity: Size,
  pub readonly limit: Size,  // Every value is less than this.
  last: Size,
  low_width: Width,
  values_per_sample: Size,  // On average, once the list is full.
  // The lows, the highs and the samples share one list, so that the allocator only rounds up once.
  bytes: List<u8>,
  highs_start: Size,
  samples_start: Size,
  pub readonly values: ProofOnly<List<Size>>,  // All that were pushed.
}
  claim @values.size == @size <= @capacity and is_rising(@values)
  claim every value in @values { value <= @last and value < @limit }
  claim @last == if @size == 0 { 0 } else { @values[@size - 1] }
  claim @low_width == best_low_width(@capacity, @limit)
  claim @bytes.size == bytes_needed(@capacity, @limit)
  claim @highs_start == low_bytes(@capacity, @low_width)
  claim @samples_start == @highs_start + 8 * high_words(@capacity, @limit, @low_width)
  claim @bytes.size == @samples_start + 8 * sample_count(@limit, @low_width)
  claim @values_per_sample <= @capacity
  claim has_lows(@bytes, @highs_start, @values, @low_width)
  claim has_highs(@bytes, @highs_start, @samples_start, @values, @low_width)
  claim has_samples(@bytes, @samples_start, @values, @low_width, @last)

// The other fields follow from these.
EliasFano is Equal {
  fn equals(self, other: EliasFano) -> Bool {
    (@size, @capacity, @limit, @last) == (other.size, other.capacity, other.limit, other.last)
      and (@low_width, @values_per_sample) == (other.low_width, other.values_per_sample)
      and @bytes == other.bytes
  }
}

// These bytes are the lows and the highs of a full list of these values.
pub spec fn encodes(encoded: [u8], values: [Size], limit: Size) -> Bool {
  if values.size > 1 << 56 { return false }
  width = best_low_width(values.size, limit)
  highs_start = low_bytes(values.size, width)
  encoded.size == highs_start + 8 * high_words(values.size, limit, width)
    and is_rising(values)
    and (every value in values { value < limit })
    and has_lows(encoded, highs_start, values, width)
    and has_highs(encoded, highs_start, encoded.size, values, width)
}

pub spec fn is_rising(values: [Size]) -> Bool {
  every j in 0..values.size {
    every i in 0..j { values[i] <= values[j] }
  }
}

// The first `rank` values are less than `bound`, and the rest aren't.
pub spec fn is_rank(values: [Size], bound: Int, rank: Int) -> Bool {
  0 <= rank <= values.size and every i in 0..values.size { (values[i] < bound) == (i < rank) }
}

// Returns the bytes that a list allocates to hold `capacity` values that are less than `limit`.
pub fn bytes_needed(capacity: Size, limit: Size) -> Int {
  bytes_at_width(capacity, limit, best_low_width(capacity, limit))
}

fn best_low_width(capacity: Size, limit: Size) -> Width {
  var best: Width = 0
  for width in 1..max_width + 1 {
    if bytes_at_width(capacity, limit, width) < bytes_at_width(capacity, limit, best) {
      best = width
    }
  }

  best
}

fn bytes_at_width(capacity: Size, limit: Size, width: Width) -> Int {
  low_bytes(capacity, width) + 8 * (high_words(capacity, limit, width) + sample_count(limit, width))
}

// A 64-bit load of the last field runs on into the highs, which have at least one word.
fn low_bytes(capacity: Size, width: Width) -> Int { (capacity * width).ceil_div(8) }

fn high_words(capacity: Size, limit: Size, width: Width) -> Int {
  (capacity + (limit >> width)) / 64 + 1
}

fn sample_count(limit: Size, width: Width) -> Int { (limit >> width) / buckets_per_sample + 1 }

// Returns an empty list, which already has all the memory that it will use.
pub fn EliasFano.new(capacity: Size, limit: Size) -> EliasFano {
  claim result.allocated_bytes() == bytes_needed(capacity, limit)
  claim result.values == [] and result.capacity == capacity and result.limit == limit

  low_width = best_low_width(capacity, limit)
  highs_start = low_bytes(capacity, low_width)
  EliasFano {
    size: 0,
    capacity,
    limit,
    last: 0,
    low_width,
    values_per_sample: capacity / sample_count(limit, low_width),
    bytes: List.filled(bytes_at_width(capacity, limit, low_width), u8(0)),
    highs_start,
    samples_start: highs_start + 8 * high_words(capacity, limit, low_width),
    values: proof_only([]),
  }
}

pub fn EliasFano.allocated_bytes(self) -> Int { @bytes.size }

pub fn EliasFano.accepts(self, value: Size) -> Bool {
  @size < @capacity and @last <= value < @limit
}

pub fn EliasFano.push(edit self, value: Size) {
  require @accepts(value)
  claim @allocated_bytes() == (old self).allocated_bytes()
  claim @values == old @values + [value]
  claim @capacity == old @capacity and @limit == old @limit
  claim never panics

  spec before = @bytes
  bucket = value >> @low_width
  proof shift_keeps_order(@last, value, @low_width)
  proof shift_keeps_order(value, @limit, @low_width)
  proof mul_monotonic(@size + 1, @capacity, @low_width)
  first_unset_sample = (@last >> @low_width) / buckets_per_sample + 1
  for sample in first_unset_sample..bucket / buckets_per_sample + 1 {
    invariant @bytes.size == before.size
    invariant @bytes[..@samples_start + 8 * first_unset_sample]
      == before[..@samples_start + 8 * first_unset_sample]
    invariant every done in first_unset_sample..sample {
      sample_at(@bytes, @samples_start, done) == done * buckets_per_sample + @size
    }

    @bytes.store_le64(@samples_start + 8 * sample, u64(sample * buckets_per_sample + @size))
  }

  spec sampled = @bytes
  proof same_bytes_have_same_bits(before, sampled, @samples_start)
  proof samples_gain_value(before, sampled, @samples_start, @values, @low_width, @last, value)
  bits.set(edit @bytes, 8 * @highs_start + bucket + @size)
  bits.fill_field(edit @bytes, @size * @low_width, @low_width, u64(value))
  proof lows_gain_value(before, @bytes, @highs_start, @values, @low_width, value)
  proof highs_gain_value(before, @bytes, @highs_start, @samples_start, @values, @low_width, value)
  proof samples_stay(sampled, @bytes, @samples_start, @values + [value], @low_width, value)

  @last = value
  @size += 1
  @values = proof_only(@values + [value])
}

// Returns the lows and the highs, from which `decode` can rebuild a list that's full.
pub fn EliasFano.encoded(self) -> [u8] {
  claim if @size == @capacity { encodes(result, @values, @limit) }

  @bytes[..@samples_start]
}

// Returns none unless the bytes hold `size` values that never fall and are less than `limit`.
pub fn EliasFano.decode(encoded: [u8], size: Size, limit: Size) -> EliasFano? {
  claim if result is some(list) {
    list.size == list.capacity == size
      and list.limit == limit
      and list.allocated_bytes() == bytes_needed(size, limit)
  }

  claim every original: EliasFano {
    values = original.values
    if values.size == size and encodes(encoded, values, limit) {
      result is some(list) and list.values == values
    }
  }

  width = best_low_width(size, limit)
  highs_start = low_bytes(size, width)
  word_count = high_words(size, limit, width)
  if encoded.size != highs_start + 8 * word_count { return none }

  var list = EliasFano.new(size, limit)
  highs = encoded[highs_start..]
  var next = bits.next_one(highs, 0)

  // The invariant holds before any bit has been read.
  proof nothing_is_decoded(encoded, size, limit)
  spec var from = 0
  for count in 0..size {
    invariant list.size == count
      and list.capacity == size
      and list.limit == limit
      and list.allocated_bytes() == bytes_needed(size, limit)
    invariant 0 <= from <= 8 * highs.size
      and bits.is_next_one(highs, from, next)
      and from >= list.size
    invariant is_decoded_up_to(encoded, size, limit, list.values, from)

    proof if next is none {
      last_one_is_last_value(encoded, size, limit, list.values, from)
    }

    position = try next
    bucket = position - list.size
    proof next_one_is_next_value(encoded, size, limit, list.values, from, position)
    if bucket > limit >> width { return none }

    // This value's field is inside the lows.
    proof mul_monotonic(list.size, size, width)
    value = (bucket << width) + Int(field_at(encoded, list.size, width))
    if value < list.last or value >= limit { return none }
    list.push(value)
    spec from = position + 1
    next = bits.next_one(highs, position + 1)
  }

  proof if next is some(extra) {
    next_one_is_next_value(encoded, size, limit, list.values, from, extra)
  }

  if next is none { list } else { none }
}

// Starts to fetch the memory that `ranks` will need for this value. It would otherwise wait for the
// highs, and only then learn where to look in the lows.
pub inline fn EliasFano.prefetch(self, value: Size) {
  if value > @last { return }

  bucket = value >> @low_width
  sample = @sample_before(bucket)
  for line in 0..3 { @bytes.prefetch(@highs_start + sample / 8 + 64 * line) }

  // This guesses that the values since the sample are spread evenly.
  buckets_since = bucket % buckets_per_sample
  index =
    sample - (bucket - buckets_since) + buckets_since * @values_per_sample / buckets_per_sample
  @bytes.prefetch(index * @low_width / 8)
}

// Returns how many values are less than `value`, and how many are no greater than it.
pub fn EliasFano.ranks(self, value: Size) -> (Size, Size) {
  claim is_rank(@values, value, result.0) and is_rank(@values, value + 1, result.1)
  claim result.0 <= result.1
  claim never panics
  claim terminates

  // The samples beyond the last value aren't set yet.
  if value > @last { return (@size, @size) }

  bucket = value >> @low_width
  highs = @bytes[@highs_start..@samples_start]
  spec stop = count_before(@values, @low_width, bucket + 1)
  proof @bucket_is_in_highs(value)
  proof @zeros_count_buckets(bucket - bucket % buckets_per_sample)
  proof @zeros_count_buckets(bucket + 1)
  start_bit = skip_zeros(highs, @sample_before(bucket), bucket % buckets_per_sample)
  proof @finds_bucket(bucket, start_bit)

  // Each earlier bucket has one 0, so the rest of the earlier bits are values.
  start = start_bit - bucket
  low = low_bits(u64(value), @low_width)
  proof @lows_decide_order(value)

  // A short bucket is searched with branches, so that the processor can guess the answer, and start
  // on the caller's read while the lows are still on their way. The samples follow the highs, so
  // this load stays inside the list.
  count = bits.count_leading_ones(@bytes, 8 * @highs_start + start_bit)
  if count <= short_bucket {
    proof @ones_are_values(bucket, count)
    var below = start
    while below < start + count and @low_at(below) < low {
      invariant start <= below <= stop and every i in 0..below { @values[i] < value }

      below += 1
    }

    prove is_rank(@values, value, below)
    var up_to = below
    while up_to < start + count and @low_at(up_to) == low {
      invariant below <= up_to <= stop and every i in 0..up_to { @values[i] <= value }

      up_to += 1
    }

    return (below, up_to)
  }

  end_bit = skip_zeros(highs, start_bit, 1)
  proof @finds_bucket(bucket + 1, end_bit)
  end = end_bit - 1 - bucket
  below = @first_at_least(low, start, end)
  (below, @first_at_least(low + 1, below, end))
}

// Returns the bit of the highs where the last sampled bucket, up to this one, starts.
inline fn EliasFano.sample_before(self, bucket: Size) -> Size {
  Size(@bytes.load_le64(@samples_start + 8 * (bucket / buckets_per_sample)))
}

inline fn EliasFano.low_at(self, index: Size) -> u64 {
  proved require index < @size
  claim result == low_part(@values[index], @low_width)
  claim never panics

  proof bits.field_reads_back(@bytes, index, @low_width, u64(@values[index]))
  field_at(@bytes, index, @low_width)
}

// Searches one bucket for the first value whose low bits are at least `low`. A bucket usually has
// a value or two, but a value that repeats can make it any size.
fn EliasFano.first_at_least(self, low: u64, start: Size, end: Size) -> Size {
  proved require start <= end <= @size and @lows_rise(start, end)
  claim start <= result <= end
  claim every i in start..end { (low_part(@values[i], @low_width) < low) == (i < result) }
  claim never panics
  claim terminates

  var left = start, right = end
  while left < right {
    invariant start <= left <= right <= end
    invariant every i in start..left { low_part(@values[i], @low_width) < low }
    invariant every i in right..end { low_part(@values[i], @low_width) >= low }

    middle = (left + right) / 2
    if @low_at(middle) < low { left = middle + 1 } else { right = middle }
  }

  left
}
