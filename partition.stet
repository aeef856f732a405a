// Holds the records whose hashes are in one narrow range, and works out their order.

import xxh
import sorted/numbers
import ./model
import ./record { Batch }

// A record's place is any number that rises with its hash. These top bits choose its partition.
// Each partition wastes part of a huge page, and the last is held along with the whole simulated
// disk, so both too many and too few would cost memory.
pub const number_bits = 6

// A partition that reaches this size moves to a list that's just large enough to get huge pages.
// Reserving sooner or more would count against a caller's memory limit, even while it's unused.
const large_size = 2 << 20
const large_capacity = 8 << 20

const prefetch_distance = 8

// While a record waits, the low bits of its key are its size. All ones stand for a larger size.
const size_mask: u64 = (1 << 20) - 1

// Records are put in batches by up to this many bits of their places, so that cores can share them.
const batch_bits = 8
const batch_size = 128 << 10

pub data DuplicateName { name: List<u8> }

DuplicateName is Shown {
  fn text(self) -> Text { "two objects are named \"{@name.utf8_lossy()}\"" }
}

pub inline fn hash_of(name: [u8], seed: u64) -> u64 {
  claim result == model.hash_of_name(name, seed)

  xxh.xxh64(name, seed)
}

pub inline fn number_of(place: u64) -> Int { Int(place >> (64 - number_bits)) }

// Each record has a 64-bit key, which a vector sort can handle. It begins with the rest of the
// record's place.
pub type Partition { records: List<u8> = [], keys: List<u64> = [] }

pub fn Partition.new() -> Partition { Partition {} }

// A record that lies on a stage.
pub data Hashed { place: u64, start: u32, end: u32 }

pub fn Partition.add_staged(edit self, stage: [u8], hashed: [Hashed]) {
  // Each lot is added in rough order, so that records which are packed together lie together.
  index_mask = (u64(1) << u64(hashed.size).bit_width()) - 1
  var order = List.filled_by(hashed.size, i => (hashed[i].place & ~index_mask) | u64(i))
  numbers.sort_u64s(edit order)

  @reserve(hashed.sum(one => Int(one.end - one.start)))
  for i, key in order {
    if order.get(i + prefetch_distance) is some(later_key) {
      later = hashed[Int(later_key & index_mask)]
      record.prefetch(stage, later.start, later.end)
    }

    record.prefetch_room(@records, @records.size)
    one = hashed[Int(key & index_mask)]
    @records.extend(stage[one.start..one.end])
    @add_key(one.place, one.end - one.start)
  }
}

pub fn Partition.add(edit self, place: u64, name: [u8], value: [u8]) {
  size = record.size_of(name, value)
  @reserve(size)
  record.append(edit @records, name, value)
  @add_key(place, size)
}

// A list that grew by doubling would keep its first few megabytes in small pages.
fn Partition.reserve(edit self, size: Size) {
  if @records.size < large_size <= @records.size + size {
    var larger = List<u8>()
    larger.reserve_exact(max(@records.size + size, large_capacity))
    larger.extend(@records)
    @records = larger
  }

  @records.reserve(size)
}

inline fn Partition.add_key(edit self, place: u64, size: Size) {
  @keys.push(((place <<% number_bits) & ~size_mask) | min(u64(size), size_mask))
}

// The records haven't moved, but `starts` has them in order. Each batch is the next few of those.
pub type Sorted { pub readonly records: List<u8>, starts: List<u64>, batch_sizes: List<Tally> }

data Tally { count: Size = 0, size: Size = 0 }

// Orders the records by their hashes, and then by their names.
pub fn Partition.sorted(take self, seed: u64) -> Sorted fails DuplicateName {
  var Partition { records, keys } = take self
  if keys.is_empty() { return Sorted { records, starts: keys, batch_sizes: [] } }

  // Where a record starts takes the place of its size, and of as much of its place as it needs.
  start_mask = size_mask | ((u64(1) << u64(records.size).bit_width()) - 1)
  bits = min(u64(records.size / batch_size).bit_width(), batch_bits)
  var batch_sizes = List.filled(1 << bits, Tally {}), start: Size = 0
  for edit key in keys {
    size = if key & size_mask < size_mask {
      Int(key & size_mask)
    } else {
      record.parse_whole(records, start).end - start
    }

    edit tally = batch_sizes[Int(key >> (64 - batch_bits)) >> (batch_bits - bits)]
    tally.count += 1
    tally.size += size
    key = (key & ~start_mask) | u64(start)
    start += size
  }

  numbers.sort_u64s(edit keys)
  break_ties(edit keys, start_mask, records, seed)
  for edit key in keys { key &= start_mask }
  Sorted { records, starts: keys, batch_sizes }
}

pub fn Sorted.batches(self) -> List<Batch> {
  var batches = List<Batch>(), first: Size = 0
  for tally in @batch_sizes {
    batches.push(Batch { starts: @starts[first..first + tally.count], size: tally.size })
    first += tally.count
  }

  batches
}

// Sorts each run of keys that tie, by whole hashes and then by names. Equal names always tie, so
// this is where they're found.
fn break_ties(edit keys: [u64], start_mask: u64, records: [u8], seed: u64) fails DuplicateName {
  var run_start = 0
  for end in 1..=keys.size {
    if end < keys.size and keys[end] ^ keys[run_start] <= start_mask { continue }

    if end - run_start > 1 {
      var run = keys[run_start..end].map(key => {
        name = record.parse_whole(records, Size(key & start_mask)).name(records)
        (hash_of(name, seed), name, key)
      })

      run.sort()
      for i, (_, name, key) in run {
        if i > 0 and run[i - 1].1 == name { fail DuplicateName { name } }
        keys[run_start + i] = key
      }
    }

    run_start = end
  }
}
