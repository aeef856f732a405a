// Collects objects in any order, and gives them back as records in the order of their hashes.
//
// The caller adds objects on one core, so `add` only copies each to a stage. Whenever that's full,
// all the cores hash its names, and then deal its records out to partitions by the top bits of
// their hashes. The partitions are sorted separately, and each is freed once it has been visited.

import parallel
import splitmix
import xxh
import ./partition { DuplicateName, Hashed, Partition, Sorted, hash_of }
import ./record { Batch }
import ./shares { Scope, Share, partition_count, partition_of }

// About how many bytes of records `drain` gives out at a time.
const visit_size = 8 << 20

// The stage is dealt out when it has this many bytes, or this many records.
const stage_size = 8 << 20
const stage_records = 1 << 16

// A larger record goes straight to its partition.
const largest_staged = stage_size / 8

// How many records a core hashes at a time.
const piece_records = 2048

const prefetch_distance = 8

// What's known of the objects as a whole, in every share. The digest covers their names and sizes,
// which decide the layout, and doesn't depend on their order.
pub data Census { object_count: Size = 0, stream_size: Size = 0, digest: u64 = 0 }

inline fn Census.of_one(hash: u64, size: Size) -> Census {
  Census { object_count: 1, stream_size: size, digest: splitmix.mix(hash +% u64(size)) }
}

inline fn Census.add(edit self, more: Census) {
  @object_count += more.object_count
  @stream_size += more.stream_size
  @digest +%= more.digest
}

// A digest of some objects, values and all, is the sum of theirs. Most objects are in another
// pass's share, and hashing them would hold up the caller, so only the first pass does that.
pub data Contents { kept: u64 = 0, in_later_shares: u64 = 0 }

fn digest_of(name_hash: u64, value: [u8]) -> u64 { xxh.xxh64(value, name_hash) }

// Where a record lies on the stage. Its name ends where its value starts.
data Staged { start: u32, name_start: u32, value_start: u32, end: u32 }

pub type Sorter {
  seed: u64,
  share: Share,
  stage: List<u8> = [],  // Only the first `stage_end` bytes are in use.
  stage_end: Size = 0,
  staged: List<Staged> = [],
  partitions: List<Partition>,
  counted: Census = Census {},       // Of every object but those on the stage.
  digested: Contents = Contents {},  // Likewise.
}

pub fn Sorter.new(seed: u64, share: Share = Share { number: 0, count: 1 }) -> Sorter {
  Sorter {
    seed,
    share,
    partitions: List.filled_by(partition_count, number => Partition.new(Scope {
      seed,
      share,
      number,
    })),
  }
}

// Counts the object, and keeps it if it's in this sorter's share.
pub inline fn Sorter.add(edit self, name: [u8], value: [u8]) {
  size = record.size_of(name, value)
  if @share.count > 1 {
    // It's quicker to hash a name here than to copy an object that will be dropped.
    hash = hash_of(name, @seed)
    if not @share.has(hash) {
      if @share.number == 0 { @digested.in_later_shares +%= digest_of(hash, value) }
      return @counted.add(Census.of_one(hash, size))
    }
  }

  if size > largest_staged { return @add_directly(name, value) }
  if @stage_end + size > @stage.size or @staged.size == stage_records { @make_room(size) }

  (start, end) = (@stage_end, @stage_end + size)
  record.write(edit @stage[start..end], name, value)
  value_start = end - value.size
  @staged.push(Staged {
    start: u32(start),
    name_start: u32(value_start - name.size),
    value_start: u32(value_start),
    end: u32(end),
  })

  @stage_end = end
}

fn Sorter.add_directly(edit self, name: [u8], value: [u8]) {
  hash = hash_of(name, @seed)
  @counted.add(Census.of_one(hash, record.size_of(name, value)))
  @digested.kept +%= digest_of(hash, value)
  place = @share.place_of(hash)
  @partitions[partition_of(place)].add(place, name, value)
}

// The stage starts small, so that a small build is cheap.
fn Sorter.make_room(edit self, size: Size) {
  if @stage_end + size > stage_size or @staged.size == stage_records { @deal() }
  needed = @stage_end + size
  if needed > @stage.size {
    // A list that's large from the start gets huge pages.
    var larger = List.filled(if needed < stage_size / 16 { 2 * needed } else { stage_size }, u8(0))
    larger[..@stage_end].copy_from(@stage[..@stage_end])
    @stage = larger
  }
}

// Part of the stage, in groups. Partition p's is from `bounds[p]` to `bounds[p + 1]`.
data Piece { hashed: List<Hashed>, bounds: [Int; partition_count + 1], census: Census, digest: u64 }

fn Piece.of(stage: [u8], staged: [Staged], seed: u64, share: Share) -> Piece {
  var census = Census {}, ungrouped = List<Hashed>(), bounds = [0; partition_count + 1]
  var digest: u64 = 0
  ungrouped.reserve_exact(staged.size)
  for i, one in staged {
    if staged.get(i + prefetch_distance) is some(later) {
      record.prefetch(stage, later.start, later.end)
    }

    hash = hash_of(stage[one.name_start..one.value_start], seed)
    census.add(Census.of_one(hash, one.end - one.start))
    digest +%= digest_of(hash, stage[one.value_start..one.end])
    place = share.place_of(hash)
    ungrouped.push(Hashed { place, start: one.start, end: one.end })
    bounds[partition_of(place)] += 1
  }

  // Each bound is first its group's end, and moves back as the group is filled.
  for p in 1..bounds.size { bounds[p] += bounds[p - 1] }
  var hashed = copy ungrouped
  for one in reverse ungrouped {
    edit bound = bounds[partition_of(one.place)]
    bound -= 1
    hashed[bound] = one
  }

  Piece { hashed, bounds, census, digest }
}

// Moves the stage's records to their partitions.
fn Sorter.deal(edit self) {
  (stage, staged, seed, share) = (@stage[..], @staged[..], @seed, @share)
  pieces = parallel.filled_by(staged.size.ceil_div(piece_records), k => {
    Piece.of(stage, staged.chunk_up_to(k, piece_records), seed, share)
  })

  @partitions.parallel_each((p, edit target) => {
    var mine = List<Hashed>()
    for piece in pieces {
      mine.extend(piece.hashed[piece.bounds[p]..piece.bounds[p + 1]])
    }

    target.add_staged(stage, mine)
  })

  for piece in pieces {
    @counted.add(piece.census)
    @digested.kept +%= piece.digest
  }

  @staged.clear()
  @stage_end = 0
}

// Returns the census of all that has been added.
pub fn Sorter.census(edit self) -> Census {
  if not @staged.is_empty() { @deal() }
  @counted
}

// Returns the digests of all that has been added.
pub fn Sorter.contents(edit self) -> Contents {
  if not @staged.is_empty() { @deal() }
  @digested
}

// Passes all the records to `visit`, some batches at a time, and frees them as it goes.
pub fn Sorter.drain<E>(edit self, visit: fn([u8], [Batch]) fails E | DuplicateName)
    fails E | DuplicateName {
  if not @staged.is_empty() { @deal() }
  (@stage, @staged) = ([], [])

  edit partitions = @partitions[..]
  var all_sorted = List<Sorted?>.filled(partition_count, none)
  parallel.each_index(partition_count, p => {
    all_sorted[p] = replace(edit partitions[p], Partition.new(partitions[p].scope)).sorted()
  })

  for edit slot in all_sorted {
    sorted = slot.take() else continue
    batches = sorted.batches()
    per_visit = max(batches.size / (1 + sorted.records.size / visit_size), 16)
    for some_batches in batches.chunks(per_visit) { visit(sorted.records, some_batches) }
  }
}
