// An Elias-Fano list: integers that never fall, in about 2 + log2(limit / capacity) bits each.
//
// Each value is cut in two. Its low bits are packed side by side in the lows. Its high bits name a
// bucket, and the highs have each bucket in turn, as a 1 for each of its values and then a 0.

import ./bits { Width, field_at, low_bits, max_width, skip_zeros }

// The list remembers where every 512th bucket starts, so a search counts zeros in about 8 words.
const buckets_per_sample = 512

// A bucket with more values than this gets a binary search.
const short_bucket = 8

pub type EliasFano {
  pub readonly size: Size,
  pub readonly capacity: Size,
  pub readonly limit: Size,  // Every value is less than this.
  last: Size,
  low_width: Width,
  values_per_sample: Size,  // On average, once the list is full.
  // The lows, the highs and the samples share one list, so that the allocator only rounds up once.
  bytes: List<u8>,
  highs_start: Size,
  samples_start: Size,
}

// Returns the bytes that a list allocates to hold `capacity` values that are less than `limit`.
pub fn bytes_needed(capacity: Size, limit: Size) -> Int {
  bytes_at_width(capacity, limit, best_low_width(capacity, limit))
}

fn best_low_width(capacity: Size, limit: Size) -> Width {
  var best: Width = 0
  for width in 1..max_width + 1 {
    if bytes_at_width(capacity, limit, width) < bytes_at_width(capacity, limit, best) {
      best = width
    }
  }

  best
}

fn bytes_at_width(capacity: Size, limit: Size, width: Width) -> Int {
  low_bytes(capacity, width) + 8 * (high_words(capacity, limit, width) + sample_count(limit, width))
}

// A 64-bit load of the last field runs on into the highs, which have at least one word.
fn low_bytes(capacity: Size, width: Width) -> Int { (capacity * width).ceil_div(8) }

fn high_words(capacity: Size, limit: Size, width: Width) -> Int {
  (capacity + (limit >> width)) / 64 + 1
}

fn sample_count(limit: Size, width: Width) -> Int { (limit >> width) / buckets_per_sample + 1 }

// Returns an empty list, which already has all the memory that it will use.
pub fn EliasFano.new(capacity: Size, limit: Size) -> EliasFano {
  claim result.allocated_bytes() == bytes_needed(capacity, limit)

  low_width = best_low_width(capacity, limit)
  highs_start = low_bytes(capacity, low_width)
  EliasFano {
    size: 0,
    capacity,
    limit,
    last: 0,
    low_width,
    values_per_sample: capacity / sample_count(limit, low_width),
    bytes: List.filled(bytes_at_width(capacity, limit, low_width), u8(0)),
    highs_start,
    samples_start: highs_start + 8 * high_words(capacity, limit, low_width),
  }
}

pub fn EliasFano.allocated_bytes(self) -> Int { @bytes.size }

pub fn EliasFano.push(edit self, value: Size) {
  require @size < @capacity, @last <= value < @limit
  claim @allocated_bytes() == (old self).allocated_bytes()

  bucket = value >> @low_width
  first_unset_sample = (@last >> @low_width) / buckets_per_sample + 1
  for sample in first_unset_sample..=bucket / buckets_per_sample {
    @bytes.store_le64(@samples_start + 8 * sample, u64(sample * buckets_per_sample + @size))
  }

  high_bit = bucket + @size
  @bytes[@highs_start + high_bit / 8] |= u8(1) << (high_bit % 8)

  low_bit = @size * @low_width
  field = low_bits(u64(value), @low_width) << (low_bit % 8)
  @bytes.store_le64(low_bit / 8, @bytes.load_le64(low_bit / 8) | field)

  @last = value
  @size += 1
}

// Returns the lows and the highs, from which `decode` can rebuild a list that's full.
pub fn EliasFano.encoded(self) -> [u8] { @bytes[..@samples_start] }

// Returns none unless the bytes hold `size` values that never fall and are less than `limit`.
pub fn EliasFano.decode(encoded: [u8], size: Size, limit: Size) -> EliasFano? {
  width = best_low_width(size, limit)
  highs_start = low_bytes(size, width)
  word_count = high_words(size, limit, width)
  if encoded.size != highs_start + 8 * word_count { return none }

  var list = EliasFano.new(size, limit)
  for index in 0..word_count {
    var ones = encoded.load_le64(highs_start + 8 * index)
    for _ in 0..ones.count_ones() {
      bucket = index * 64 + ones.trailing_zeros() - list.size
      if list.size == size or bucket > limit >> width { return none }
      value = (bucket << width) | Int(field_at(encoded, list.size, width))
      if value < list.last or value >= limit { return none }
      list.push(value)
      ones &= ones - 1
    }
  }

  if list.size == size { list } else { none }
}

// Starts to fetch the memory that `ranks` will need for this value. It would otherwise wait for the
// highs, and only then learn where to look in the lows.
pub inline fn EliasFano.prefetch(self, value: Size) {
  if value > @last { return }

  bucket = value >> @low_width
  sample = @sample_before(bucket)
  for line in 0..3 { @bytes.prefetch(@highs_start + sample / 8 + 64 * line) }

  // This guesses that the values since the sample are spread evenly.
  buckets_since = bucket % buckets_per_sample
  index =
    sample - (bucket - buckets_since) + buckets_since * @values_per_sample / buckets_per_sample
  @bytes.prefetch(index * @low_width / 8)
}

// Returns how many values are less than `value`, and how many are no greater than it.
pub fn EliasFano.ranks(self, value: Size) -> (Size, Size) {
  // The samples beyond the last value aren't set yet.
  if value > @last { return (@size, @size) }

  bucket = value >> @low_width
  highs = @bytes[@highs_start..@samples_start]
  start_bit = skip_zeros(highs, @sample_before(bucket), bucket % buckets_per_sample)

  // Each earlier bucket has one 0, so the rest of the earlier bits are values.
  start = start_bit - bucket
  low = low_bits(u64(value), @low_width)

  // A short bucket is searched with branches, so that the processor can guess the answer, and start
  // on the caller's read while the lows are still on their way. The samples follow the highs, so
  // this load stays inside the list.
  count = (~(@bytes.load_le64(@highs_start + start_bit / 8) >> (start_bit % 8))).trailing_zeros()
  if count <= short_bucket {
    var below = start
    while below < start + count and field_at(@bytes, below, @low_width) < low { below += 1 }
    var up_to = below
    while up_to < start + count and field_at(@bytes, up_to, @low_width) == low { up_to += 1 }
    return (below, up_to)
  }

  end = skip_zeros(highs, start_bit, 1) - 1 - bucket
  below = @first_at_least(low, start, end)
  (below, @first_at_least(low + 1, below, end))
}

// Returns the bit of the highs where the last sampled bucket, up to this one, starts.
inline fn EliasFano.sample_before(self, bucket: Size) -> Size {
  Size(@bytes.load_le64(@samples_start + 8 * (bucket / buckets_per_sample)))
}

// Searches one bucket for the first value whose low bits are at least `low`. A bucket usually has
// a value or two, but a value that repeats can make it any size.
fn EliasFano.first_at_least(self, low: u64, start: Size, end: Size) -> Size {
  var left = start, right = end
  while left < right {
    middle = (left + right) / 2
    if field_at(@bytes, middle, @low_width) < low { left = middle + 1 } else { right = middle }
  }

  left
}
