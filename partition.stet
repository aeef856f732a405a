// Holds the records whose hashes are in one partition of a share, and works out their order.

part proofs/partition

import xxh
import sorted/numbers
import ./model { Object, start_of, stream_of, total_size }
import ./record { Batch, is_record_at, object_at, objects_at }
import ./shares { Scope, number_bits }

// A partition that reaches this size moves to a list that's just large enough to get huge pages.
// Reserving sooner or more would count against a caller's memory limit, even while it's unused.
const large_size = 2 << 20
const large_capacity = 8 << 20

const prefetch_distance = 8

// While a record waits, the low bits of its key are its size. All ones stand for a larger size.
const size_mask: u64 = (1 << 20) - 1

// Records are put in batches by up to this many bits of their places, so that cores can share them.
const batch_bits = 8
const batch_size = 128 << 10

pub data DuplicateName { name: List<u8> }

DuplicateName is Shown {
  fn text(self) -> Text { "two objects are named \"{@name.utf8_lossy()}\"" }
}

pub inline fn hash_of(name: [u8], seed: u64) -> u64 {
  claim result == model.hash_of_name(name, seed)

  xxh.xxh64(name, seed)
}

// Each record has a 64-bit key, which a vector sort can handle. It begins with the rest of the
// record's place.
pub type Partition {
  pub readonly scope: Scope,
  records: List<u8> = [],
  keys: List<u64> = [],
  pub readonly objects: ProofOnly<List<Object>> = proof_only([]),  // All that were added.
}
  claim holds_objects(@scope, @records, @keys, @objects)

pub fn Partition.new(scope: Scope) -> Partition {
  claim result.scope == scope and result.objects == []

  Partition { scope }
}

// A record that lies on a stage.
pub data Hashed { place: u64, start: u32, end: u32 }

pub spec fn Hashed.is_for(self, stage: [u8], scope: Scope) -> Bool {
  object = object_at(stage, @start)
  is_record_at(stage, @start)
    and @end == @start + object.size()
    and scope.has(object)
    and @place == scope.place(object)
}

pub spec fn staged_objects(stage: [u8], hashed: [Hashed]) -> List<Object> {
  hashed.map(one => object_at(stage, one.start))
}

pub fn Partition.add_staged(edit self, stage: [u8], hashed: [Hashed]) {
  proved require every one in hashed { one.is_for(stage, @scope) }
  claim is_permutation(@objects, old @objects + staged_objects(stage, hashed))
  claim @scope == old @scope

  // Each lot is added in rough order, so that records which are packed together lie together.
  index_mask = mask_above(hashed.size)
  var order = List.filled_by(hashed.size, i => with_low_bits(hashed[i].place, index_mask, i))
  spec unsorted = order
  numbers.sort_u64s(edit order)
  proof order_has_every_object(stage, hashed, unsorted, order, index_mask)

  var size: Size = 0
  for one in hashed { size = record.add_sizes(size, one.end - one.start) }
  @reserve(size)
  for i, key in order {
    invariant @objects == old @objects + objects_in_order(stage, hashed, order, index_mask)[..i]

    if order.get(i + prefetch_distance) is some(later_key) {
      later = hashed[Int(later_key & index_mask)]
      record.prefetch(stage, later.start, later.end)
    }

    record.prefetch_room(@records, @records.size)
    one = hashed[Int(key & index_mask)]
    spec object = object_at(stage, one.start)
    prove one.is_for(stage, @scope)
      and objects_in_order(stage, hashed, order, index_mask)[i] == object
    proof partition_gains_object(@scope, @records, @keys, @objects, object)
    @records.extend(stage[one.start..one.end])
    @keys.push(key_of(one.place, one.end - one.start))
    @objects = proof_only(@objects + [object])
  }
}

pub fn Partition.add(edit self, place: u64, name: [u8], value: [u8]) {
  spec object = Object { name, value }

  proved require @scope.has(object) and place == @scope.place(object)
  claim @objects == old @objects + [object] and @scope == old @scope

  size = record.size_of(name, value)
  @reserve(size)
  proof unfold object.record()
  record.append(edit @records, name, value)
  @keys.push(key_of(place, size))
  @objects = proof_only(@objects + [object])
}

// A list that grew by doubling would keep its first few megabytes in small pages.
fn Partition.reserve(edit self, size: Size) {
  claim identical(self, old self)

  if @records.size < large_size <= @records.size + size {
    var larger = List<u8>()
    larger.reserve_exact(max(@records.size + size, large_capacity))
    larger.extend(@records)
    @records = larger
  }

  @records.reserve(size)
}

inline fn key_of(place: u64, size: Size) -> u64 {
  claim is_key(result, place, size)

  ((place <<% number_bits) & ~size_mask) | min(u64(size), size_mask)
}

// Returns the fewest low bits that can hold any number up to this one.
inline fn mask_above(number: Size) -> u64 {
  claim is_mask(result) and number <= result

  (u64(1) << u64(number).bit_width()) - 1
}

inline fn with_low_bits(key: u64, mask: u64, low: Size) -> u64 {
  claim if is_mask(mask) and low <= mask { result & mask == low and result & ~mask == key & ~mask }

  (key & ~mask) | u64(low)
}

// The records haven't moved, but `starts` has them in order. Each batch is the next few of those.
pub type Sorted { pub readonly records: List<u8>, starts: List<u64>, batch_sizes: List<Tally> }
  claim every start in @starts { is_record_at(@records, start) }
  claim @batch_sizes.sum(tally => tally.count) == @starts.size
  claim are_tallies_of(@batch_sizes, objects_at(@records, @starts))

data Tally { count: Size = 0, size: Size = 0 }

pub fn Sorted.empty() -> Sorted { Sorted { records: [], starts: [], batch_sizes: [] } }

pub spec fn Sorted.objects(self) -> List<Object> { objects_at(@records, @starts) }

// Orders the records by their hashes, and then by their names.
pub fn Partition.sorted(take self) -> Sorted fails DuplicateName {
  claim if succeeds { is_permutation(result.objects(), @objects) }
  claim if succeeds { model.is_in_order(result.objects(), @scope.seed) }
  claim terminates

  var Partition { scope, records, keys, objects } = take self
  if keys.is_empty() { return Sorted { records, starts: keys, batch_sizes: [] } }

  // Where a record starts takes the place of its size, and of as much of its place as it needs.
  start_mask = size_mask | mask_above(records.size)
  spec with_sizes = keys
  bits = min(u64(records.size / batch_size).bit_width(), batch_bits)
  batch_sizes = put_starts_in_keys(edit keys, start_mask, records, bits, scope, objects)
  proof keys_point_at_objects(scope, records, objects, with_sizes, keys, start_mask)
  numbers.sort_u64s(edit keys)
  break_ties(edit keys, start_mask, records, scope.seed)
  proof sorted_keys_are_in_order(scope, records, keys, start_mask)

  spec ordered = keys
  for edit key in keys { key &= start_mask }

  prove objects_at(records, keys) == keyed_objects(records, ordered, start_mask)
  proof sorted_objects_match_tallies(scope, bits, batch_sizes, objects, objects_at(records, keys))
  Sorted { records, starts: keys, batch_sizes }
}

// Returns how many records and bytes each batch will have.
fn put_starts_in_keys(
  edit keys: [u64],
  start_mask: u64,
  records: [u8],
  bits: Int,
  scope: Scope,
  objects: ProofOnly<List<Object>>,
) -> List<Tally> {
  proved require is_mask(start_mask) and records.size <= start_mask
  proved require 0 <= bits <= batch_bits and holds_objects(scope, records, keys, objects)
  claim every i in 0..keys.size {
    has_start(keys[i], (old keys)[i], start_mask, start_of(objects, i))
  }

  claim result.sum(tally => tally.count) == keys.size
  claim result.size == 1 << bits and has_tallied(result, scope, bits, objects)

  var batch_sizes = List.filled(1 << bits, Tally {}), start: Size = 0
  for i, edit key in keys {
    invariant start == start_of(objects, i) and keys[i..] == (old keys)[i..]

    proof tallies_gain_object(batch_sizes, scope, bits, objects, i, key)
    proof model.object_is_in_stream(objects, i)
    proof record.record_gives_object(records, start, objects[i])
    size = if key & size_mask < size_mask {
      Int(key & size_mask)
    } else {
      record.parse_whole(records, start).end - start
    }

    edit tally = batch_sizes[batch_number(key, bits)]
    tally.count += 1
    tally.size = record.add_sizes(tally.size, size)
    key = with_low_bits(key, start_mask, start)
    start += size
  }

  batch_sizes
}

inline fn batch_number(key: u64, bits: Int) -> Int {
  require 0 <= bits <= batch_bits

  Int(key >> (64 - batch_bits)) >> (batch_bits - bits)
}

pub fn Sorted.batches(self) -> List<Batch> {
  claim record.are_whole(result)
  claim record.batched_objects(result) == @objects()

  var batches = List<Batch>(), first: Size = 0
  for i, tally in @batch_sizes {
    invariant first == @batch_sizes[..i].sum(earlier => earlier.count) <= @starts.size
    invariant record.batched_objects(batches) == @objects()[..first]

    batch = Batch {
      records: @records,
      starts: @starts[first..first + tally.count],
      size: tally.size,
    }

    prove objects_at(@records, batch.starts) == @objects()[first..first + tally.count]
    batches.push(batch)
    first += tally.count
  }

  batches
}

// Sorts each run of keys that tie, by whole hashes and then by names. Equal names always tie, so
// this is where they're found.
fn break_ties(edit keys: [u64], start_mask: u64, records: [u8], seed: u64) fails DuplicateName {
  proved require is_mask(start_mask) and keys.is_sorted()
  proved require every key in keys { is_record_at(records, key & start_mask) }
  claim if succeeds {
    is_permutation(keys, old keys) and are_untied(records, keys, start_mask, seed)
  }

  proof prefixes_rise(keys, start_mask)
  var run_start = 0
  for end in 1..keys.size + 1 {
    invariant 0 <= run_start < end and (end <= keys.size or run_start == keys.size)
    invariant is_permutation(keys, old keys) and keys[run_start..] == (old keys)[run_start..]

    // The keys before this run are in their final order, and none of them ties with it.
    invariant are_untied(records, keys[..run_start], start_mask, seed)
    invariant every i in 0..run_start {
      run_start == keys.size
        or prefix_of(keys[i], start_mask) < prefix_of(keys[run_start], start_mask)
    }

    if end < keys.size and are_tied(keys[end], keys[run_start], start_mask) { continue }

    spec before = keys
    if end - run_start > 1 {
      sort_run(edit keys[run_start..end], start_mask, records, seed)
    }

    proof run_joins_untied(records, before, keys, start_mask, seed, run_start, end)
    run_start = end
  }
}

inline fn are_tied(a: u64, b: u64, start_mask: u64) -> Bool {
  claim if is_mask(start_mask) {
    result == (prefix_of(a, start_mask) == prefix_of(b, start_mask))
  }

  a ^ b <= start_mask
}

fn sort_run(edit keys: [u64], start_mask: u64, records: [u8], seed: u64) fails DuplicateName {
  proved require every key in keys { is_record_at(records, key & start_mask) }
  claim is_permutation(keys, old keys)
  claim if succeeds {
    model.is_in_order(keyed_objects(records, keys, start_mask), seed)
  }

  var run = keys.map(key => {
    name = record.parse_whole(records, Size(key & start_mask)).name(records)
    (hash_of(name, seed), name, key)
  })

  spec unsorted = run
  prove every (hash, name, key) in run {
    name == keyed_object(records, key, start_mask).name and hash == model.hash_of_name(name, seed)
  }

  run.sort()
  for i in 1..run.size {
    invariant every j in 0..min(i, run.size) {
      every k in 0..j { (run[k].0, run[k].1) < (run[j].0, run[j].1) }
    }

    if run[i - 1].1 == run[i].1 { fail DuplicateName { name: run[i].1 } }
  }

  prove unsorted.map(entry => entry.2) == keys
  keys.copy_from(run.map(entry => entry.2))
}
