// Collects objects in any order, and gives them back as records in the order of their hashes.
//
// Each object goes straight into one of many partitions, by the top bits of its hash. So it costs
// only its record's bytes while it waits, and the partitions can be sorted on several cores.

import xxh
import ./record

const partition_bits = 10

// How many partitions are sorted at once. Only these need memory for sorting.
const batch_size = 16

pub data DuplicateName { name: List<u8> }

DuplicateName is Shown {
  fn text(self) -> Text { "two objects are named \"{@name.utf8_lossy()}\"" }
}

pub inline fn hash_of(name: [u8], seed: u64) -> u64 { xxh.xxh64(name, seed) }

// One of `count` equal ranges that the hashes are divided into, numbered from the lowest.
pub data Share { number: Size, count: Size } where number < count

pub type Sorter { seed: u64, share: Share, partitions: List<List<u8>> }

pub fn Sorter.new(seed: u64, share: Share = Share { number: 0, count: 1 }) -> Sorter {
  Sorter { seed, share, partitions: List.filled(1 << partition_bits, List<u8>()) }
}

// Keeps the object if it's in this sorter's share. Either way, it returns the name's hash.
pub fn Sorter.add(edit self, name: [u8], value: [u8]) -> ignorable u64 {
  hash = hash_of(name, @seed)

  // The top half of the product is the hash's share, and the bottom is its place in that share.
  if hash.mul_high(u64(@share.count)) == u64(@share.number) {
    partition = Int((hash *% u64(@share.count)) >> (64 - partition_bits))
    record.append(edit @partitions[partition], name, value)
  }

  hash
}

// Passes all the records to `visit`, some at a time, and frees each lot as it goes.
pub fn Sorter.drain<E>(edit self, visit: fn([u8]) fails E | DuplicateName) fails E | DuplicateName {
  seed = @seed
  for first in 0..@partitions.size by batch_size {
    edit batch = @partitions[first..first + batch_size]
    batch.parallel_each((_, edit records) => { records = sorted(records, seed) })
    for edit records in batch { visit(records.take()) }
  }
}

// A record's hash, and where it starts in its partition.
data Entry { hash: u64, start: Size }

fn sorted(records: [u8], seed: u64) -> List<u8> fails DuplicateName {
  var entries = entries_of(records, seed)
  entries.sort_by_int(entry => Int.wrap(entry.hash ^ (u64(1) << 63)))
  refuse_duplicates(records, entries)

  var output = List<u8>()
  output.reserve_exact(records.size)
  for entry in entries {
    output.extend(records[entry.start..record.parse_whole(records, entry.start).end])
  }

  output
}

fn entries_of(records: [u8], seed: u64) -> List<Entry> {
  var entries = List<Entry>(), start: Size = 0
  while start < records.size {
    found = record.parse_whole(records, start)
    entries.push(Entry { hash: hash_of(found.name(records), seed), start })
    start = found.end
  }

  entries
}

// Equal names have equal hashes, so only the rare entries that share a hash are compared.
fn refuse_duplicates(records: [u8], sorted_entries: [Entry]) fails DuplicateName {
  var names = Set<List<u8>>()
  for i, entry in sorted_entries {
    is_shared =
      sorted_entries.get(i - 1)?.hash == entry.hash or sorted_entries.get(i + 1)?.hash == entry.hash
    if not is_shared { continue }

    name = record.parse_whole(records, entry.start).name(records)
    if names.has(name) { fail DuplicateName { name } }
    names.add(name)
  }
}
