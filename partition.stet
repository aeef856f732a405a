// Holds the records whose hashes are in one narrow range, and works out their order.

part proofs/partition

import xxh
import sorted/numbers
import ./model { Object, start_of, stream_of }
import ./record { Batch, is_record_at, object_at, objects_at }
import ./shares { Scope, number_bits }

// A partition that reaches this size moves to a list that's just large enough to get huge pages.
// Reserving sooner or more would count against a caller's memory limit, even while it's unused.
const large_size = 2 << 20
const large_capacity = 8 << 20

const prefetch_distance = 8

// While a record waits, the low bits of its key are its size. All ones stand for a larger size.
const size_mask: u64 = (1 << 20) - 1

// Records are put in batches by up to this many bits of their places, so that cores can share them.
const batch_bits = 8
const batch_size = 128 << 10

pub data DuplicateName { name: List<u8> }

DuplicateName is Shown {
  fn text(self) -> Text { "two objects are named \"{@name.utf8_lossy()}\"" }
}

pub inline fn hash_of(name: [u8], seed: u64) -> u64 {
  claim result == model.hash_of_name(name, seed)

  xxh.xxh64(name, seed)
}

// Each record has a 64-bit key, which a vector sort can handle. It begins with the rest of the
// record's place.
pub type Partition {
  pub readonly scope: Scope,
  records: List<u8> = [],
  keys: List<u64> = [],
  pub readonly objects: ProofOnly<List<Object>> = proof_only([]),  // All that were added.
}
  claim holds_objects(@scope, @records, @keys, @objects)

pub fn Partition.new(scope: Scope) -> Partition {
  claim result.scope == scope and result.objects == []

  Partition { scope }
}

// A record that lies on a stage.
pub data Hashed { place: u64, start: u32, end: u32 }

pub spec fn Hashed.is_for(self, stage: [u8], scope: Scope) -> Bool {
  object = object_at(stage, @start)
  is_record_at(stage, @start)
    and @end == @start + object.size()
    and scope.has(object)
    and @place == scope.place(object)
}

pub spec fn staged_objects(stage: [u8], hashed: [Hashed]) -> List<Object> {
  hashed.map(one => object_at(stage, one.start))
}

pub fn Partition.add_staged(edit self, stage: [u8], hashed: [Hashed]) {
  proved require every one in hashed { one.is_for(stage, @scope) }
  claim is_permutation(@objects, old @objects + staged_objects(stage, hashed))
  claim @scope == old @scope

  // Each lot is added in rough order, so that records which are packed together lie together.
  index_mask = mask_above(hashed.size)
  var order = List.filled_by(hashed.size, i => with_low_bits(hashed[i].place, index_mask, i))
  spec unsorted = order
  prove every i in 0..order.size { order[i] & index_mask == i }
  numbers.sort_u64s(edit order)
  proof order_has_every_object(stage, hashed, unsorted, order, index_mask)

  @reserve(hashed.sum(one => Int(one.end - one.start)))
  for i, key in order {
    invariant @scope == old @scope and holds_objects(@scope, @records, @keys, @objects)
    invariant @objects == old @objects + objects_in_order(stage, hashed, order, index_mask)[..i]

    if order.get(i + prefetch_distance) is some(later_key) {
      later = hashed[Int(later_key & index_mask)]
      record.prefetch(stage, later.start, later.end)
    }

    record.prefetch_room(@records, @records.size)
    one = hashed[Int(key & index_mask)]
    spec object = object_at(stage, one.start)
    prove one.is_for(stage, @scope)
      and objects_in_order(stage, hashed, order, index_mask)[i] == object
    proof partition_gains_object(@scope, @records, @keys, @objects, object)
    @records.extend(stage[one.start..one.end])
    @keys.push(key_of(one.place, one.end - one.start))
    @objects = proof_only(@objects + [object])
  }
}

pub fn Partition.add(edit self, place: u64, name: [u8], value: [u8]) {
  spec object = Object { name, value }

  proved require @scope.has(object) and place == @scope.place(object)
  claim @objects == old @objects + [object] and @scope == old @scope

  size = record.size_of(name, value)
  @reserve(size)
  proof unfold object.record()
  proof partition_gains_object(@scope, @records, @keys, @objects, object)
  record.append(edit @records, name, value)
  @keys.push(key_of(place, size))
  @objects = proof_only(@objects + [object])
}

// A list that grew by doubling would keep its first few megabytes in small pages.
fn Partition.reserve(edit self, size: Size) {
  claim identical(self, old self)

  if @records.size < large_size <= @records.size + size {
    var larger = List<u8>()
    larger.reserve_exact(max(@records.size + size, large_capacity))
    larger.extend(@records)
    @records = larger
  }

  @records.reserve(size)
}

inline fn key_of(place: u64, size: Size) -> u64 {
  claim is_key(result, place, size)

  ((place <<% number_bits) & ~size_mask) | min(u64(size), size_mask)
}

// Returns the fewest low bits that can hold any number up to this one.
inline fn mask_above(number: Size) -> u64 {
  claim is_mask(result) and number <= result

  (u64(1) << u64(number).bit_width()) - 1
}

inline fn with_low_bits(key: u64, mask: u64, low: Size) -> u64 {
  claim if is_mask(mask) and low <= mask { result & mask == low and result & ~mask == key & ~mask }

  (key & ~mask) | u64(low)
}

// The records haven't moved, but `starts` has them in order. Each batch is the next few of those.
pub type Sorted { pub readonly records: List<u8>, starts: List<u64>, batch_sizes: List<Tally> }

data Tally { count: Size = 0, size: Size = 0 }

// Orders the records by their hashes, and then by their names.
pub fn Partition.sorted(take self) -> Sorted fails DuplicateName {
  var Partition { scope, records, keys, .. } = take self
  if keys.is_empty() { return Sorted { records, starts: keys, batch_sizes: [] } }

  // Where a record starts takes the place of its size, and of as much of its place as it needs.
  start_mask = size_mask | ((u64(1) << u64(records.size).bit_width()) - 1)
  bits = min(u64(records.size / batch_size).bit_width(), batch_bits)
  var batch_sizes = List.filled(1 << bits, Tally {}), start: Size = 0
  for edit key in keys {
    size = if key & size_mask < size_mask {
      Int(key & size_mask)
    } else {
      record.parse_whole(records, start).end - start
    }

    edit tally = batch_sizes[Int(key >> (64 - batch_bits)) >> (batch_bits - bits)]
    tally.count += 1
    tally.size += size
    key = (key & ~start_mask) | u64(start)
    start += size
  }

  numbers.sort_u64s(edit keys)
  break_ties(edit keys, start_mask, records, scope.seed)
  for edit key in keys { key &= start_mask }
  Sorted { records, starts: keys, batch_sizes }
}

pub fn Sorted.batches(self) -> List<Batch> {
  var batches = List<Batch>(), first: Size = 0
  for tally in @batch_sizes {
    batches.push(Batch { starts: @starts[first..first + tally.count], size: tally.size })
    first += tally.count
  }

  batches
}

// Sorts each run of keys that tie, by whole hashes and then by names. Equal names always tie, so
// this is where they're found.
fn break_ties(edit keys: [u64], start_mask: u64, records: [u8], seed: u64) fails DuplicateName {
  var run_start = 0
  for end in 1..=keys.size {
    if end < keys.size and keys[end] ^ keys[run_start] <= start_mask { continue }

    if end - run_start > 1 {
      var run = keys[run_start..end].map(key => {
        name = record.parse_whole(records, Size(key & start_mask)).name(records)
        (hash_of(name, seed), name, key)
      })

      run.sort()
      for i, (_, name, key) in run {
        if i > 0 and run[i - 1].1 == name { fail DuplicateName { name } }
        keys[run_start + i] = key
      }
    }

    run_start = end
  }
}
