// Collects objects in any order, and gives them back as records in the order of their hashes.
//
// Each object goes straight into one of many partitions, by the top bits of its hash. So it costs
// only its record's bytes while it waits, and the partitions can be sorted on several cores.

import xxh
import sorted/numbers
import ./record

// With 1,024 partitions, appending to them missed the caches, and a build took a fifth longer.
const partition_bits = 8

// How many partitions are sorted at once. Only these need memory for sorting.
const batch_size = 8

const prefetch_distance = 16

pub data DuplicateName { name: List<u8> }

DuplicateName is Shown {
  fn text(self) -> Text { "two objects are named \"{@name.utf8_lossy()}\"" }
}

pub inline fn hash_of(name: [u8], seed: u64) -> u64 { xxh.xxh64(name, seed) }

// One of `count` equal ranges that the hashes are divided into, numbered from the lowest.
pub data Share { number: Size, count: Size } where number < count

inline fn Share.has(self, hash: u64) -> Bool { hash.mul_high(u64(@count)) == u64(@number) }

// Stretches the share's hashes over all of a u64, keeping their order.
inline fn Share.place_of(self, hash: u64) -> u64 { hash *% u64(@count) }

pub type Sorter { seed: u64, share: Share, partitions: List<List<u8>> }

pub fn Sorter.new(seed: u64, share: Share = Share { number: 0, count: 1 }) -> Sorter {
  Sorter { seed, share, partitions: List.filled(1 << partition_bits, List<u8>()) }
}

// Keeps the object if it's in this sorter's share. Either way, it returns the name's hash.
pub fn Sorter.add(edit self, name: [u8], value: [u8]) -> ignorable u64 {
  hash = hash_of(name, @seed)
  if @share.has(hash) {
    edit records = @partitions[Int(@share.place_of(hash) >> (64 - partition_bits))]
    record.append(edit records, name, value)
  }

  hash
}

// Passes all the records to `visit`, some at a time, and frees each lot as it goes.
pub fn Sorter.drain<E>(edit self, visit: fn([u8]) fails E | DuplicateName) fails E | DuplicateName {
  (seed, share) = (@seed, @share)
  for first in 0..@partitions.size by batch_size {
    edit batch = @partitions[first..first + batch_size]
    batch.parallel_each((_, edit records) => { records = sorted(records, seed, share) })
    for edit records in batch { visit(records.take()) }
  }
}

// Sorts one partition. Each record gets a 64-bit key, which a vector sort can handle. The key's low
// bits are where the record starts, and the rest are as much of its hash as there's room for.
fn sorted(records: [u8], seed: u64, share: Share) -> List<u8> fails DuplicateName {
  start_mask = (u64(1) << u64(records.size).bit_width()) - 1
  var keys = List<u64>(), next: Size = 0
  while next < records.size {
    found = record.parse_whole(records, next)
    place = share.place_of(hash_of(found.name(records), seed)) <<% partition_bits
    keys.push((place & ~start_mask) | u64(next))
    next = found.end
  }

  numbers.sort_u64s(edit keys)
  break_ties(edit keys, start_mask, records, seed)

  var output = List<u8>()
  output.reserve_exact(records.size)
  for i, key in keys {
    if keys.get(i + prefetch_distance) is some(later) { records.prefetch(Int(later & start_mask)) }
    start = Size(key & start_mask)
    output.extend(records[start..record.parse_whole(records, start).end])
  }

  output
}

// Sorts each run of keys that tie, by whole hashes and then by names. Equal names always tie, so
// this is where they're found.
fn break_ties(edit keys: [u64], start_mask: u64, records: [u8], seed: u64) fails DuplicateName {
  var run_start = 0
  for end in 1..=keys.size {
    if end < keys.size and keys[end] ^ keys[run_start] <= start_mask { continue }

    if end - run_start > 1 {
      var run = keys[run_start..end].map(key => {
        name = record.parse_whole(records, Size(key & start_mask)).name(records)
        (hash_of(name, seed), name, key)
      })

      run.sort()
      for i, (_, name, key) in run {
        if i > 0 and run[i - 1].1 == name { fail DuplicateName { name } }
        keys[run_start + i] = key
      }
    }

    run_start = end
  }
}
