// Holds the records whose hashes are in one narrow range, and works out their order.

import xxh
import sorted/numbers
import ./record { Batch }

// While a record waits, the low bits of its key are its size. All ones stand for a larger size.
const size_mask: u64 = (1 << 20) - 1

// Records are put in batches by up to this many bits of their places, so that cores can share them.
const batch_bits = 8
const batch_size = 128 << 10

pub data DuplicateName { name: List<u8> }

DuplicateName is Shown {
  fn text(self) -> Text { "two objects are named \"{@name.utf8_lossy()}\"" }
}

pub inline fn hash_of(name: [u8], seed: u64) -> u64 { xxh.xxh64(name, seed) }

// Each record has a 64-bit key, which a vector sort can handle. Its high bits are those of the
// record's place, which is any number that rises with its hash.
pub type Partition { records: List<u8> = [], keys: List<u64> = [] }

pub fn Partition.new() -> Partition { Partition {} }

pub inline fn Partition.add_record(edit self, place: u64, bytes: [u8]) {
  @records.extend(bytes)
  @add_key(place, bytes.size)
}

pub fn Partition.add(edit self, place: u64, name: [u8], value: [u8]) {
  record.append(edit @records, name, value)
  @add_key(place, record.size_of(name, value))
}

inline fn Partition.add_key(edit self, place: u64, size: Size) {
  @keys.push((place & ~size_mask) | min(u64(size), size_mask))
}

// The records haven't moved, but `starts` has them in order. Each batch is the next few of those.
pub type Sorted { pub readonly records: List<u8>, starts: List<u64>, batch_sizes: List<Tally> }

data Tally { count: Size = 0, size: Size = 0 }

// Orders the records by their hashes, and then by their names.
pub fn Partition.sorted(take self, seed: u64) -> Sorted fails DuplicateName {
  var Partition { records, keys } = take self
  if keys.is_empty() { return Sorted { records, starts: keys, batch_sizes: [] } }

  // Where a record starts takes the place of its size, and of as much of its place as it needs.
  start_mask = size_mask | ((u64(1) << u64(records.size).bit_width()) - 1)
  bits = min(u64(records.size / batch_size).bit_width(), batch_bits)
  var batch_sizes = List.filled(1 << bits, Tally {}), start: Size = 0
  for edit key in keys {
    size = if key & size_mask < size_mask {
      Int(key & size_mask)
    } else {
      record.parse_whole(records, start).end - start
    }

    edit tally = batch_sizes[Int(key >> (64 - batch_bits)) >> (batch_bits - bits)]
    tally.count += 1
    tally.size += size
    key = (key & ~start_mask) | u64(start)
    start += size
  }

  numbers.sort_u64s(edit keys)
  break_ties(edit keys, start_mask, records, seed)
  for edit key in keys { key &= start_mask }
  Sorted { records, starts: keys, batch_sizes }
}

pub fn Sorted.batches(self) -> List<Batch> {
  var batches = List<Batch>(), first: Size = 0
  for tally in @batch_sizes {
    batches.push(Batch { starts: @starts[first..first + tally.count], size: tally.size })
    first += tally.count
  }

  batches
}

// Sorts each run of keys that tie, by whole hashes and then by names. Equal names always tie, so
// this is where they're found.
fn break_ties(edit keys: [u64], start_mask: u64, records: [u8], seed: u64) fails DuplicateName {
  var run_start = 0
  for end in 1..=keys.size {
    if end < keys.size and keys[end] ^ keys[run_start] <= start_mask { continue }

    if end - run_start > 1 {
      var run = keys[run_start..end].map(key => {
        name = record.parse_whole(records, Size(key & start_mask)).name(records)
        (hash_of(name, seed), name, key)
      })

      run.sort()
      for i, (_, name, key) in run {
        if i > 0 and run[i - 1].1 == name { fail DuplicateName { name } }
        keys[run_start + i] = key
      }
    }

    run_start = end
  }
}
