// Collects objects in any order, and gives them back as records in the order of their hashes.
//
// The caller adds objects on one core, so `add` only copies each to a stage. Whenever that's full,
// all the cores hash its names, and then deal its records out to partitions by the top bits of
// their hashes. The partitions are sorted separately.

part proofs/sorter

import parallel
import splitmix
import xxh
import ./model { Object }
import ./partition { DuplicateName, Hashed, Partition, Sorted, hash_of }
import ./record { is_record_at, object_at }
import ./shares { Scope, Share, partition_count, partition_of }

// The stage is dealt out when it has this many bytes, or this many records.
const stage_size = 8 << 20
const stage_records = 1 << 16

// A larger record goes straight to its partition.
const largest_staged = stage_size / 8

// How many records a core hashes at a time.
const piece_records = 2048

const prefetch_distance = 8

// What's known of the objects as a whole, in every share. The digest covers their names and sizes,
// which decide the layout, and doesn't depend on their order.
pub data Census { object_count: Size = 0, stream_size: Size = 0, digest: u64 = 0 }

inline fn Census.of_one(hash: u64, size: Size) -> Census {
  Census { object_count: 1, stream_size: size, digest: splitmix.mix(hash +% u64(size)) }
}

inline fn Census.add(edit self, more: Census) {
  @object_count = record.add_sizes(@object_count, more.object_count)
  @stream_size = record.add_sizes(@stream_size, more.stream_size)
  @digest +%= more.digest
}

// A digest of some objects, values and all, is the sum of theirs. Most objects are in another
// pass's share, and hashing them would hold up the caller, so only the first pass does that.
pub data Contents { kept: u64 = 0, in_later_shares: u64 = 0 }

pub fn digest_of(name_hash: u64, value: [u8]) -> u64 { xxh.xxh64(value, name_hash) }

// Where a record lies on the stage. Its name ends where its value starts.
data Staged { start: u32, name_start: u32, value_start: u32, end: u32 }

pub type Sorter {
  pub readonly seed: u64,
  pub readonly share: Share,
  stage: List<u8> = [],  // Only the first `stage_end` bytes are in use.
  stage_end: Size = 0,
  staged: List<Staged> = [],
  partitions: List<Partition>,
  counted: Census = Census {},  // Of every object but those on the stage.
  digested: Contents = Contents {},  // Likewise.
  pub readonly added: ProofOnly<List<Object>> = proof_only([]),  // In any share.
  on_stage: ProofOnly<List<Object>> = proof_only([]),
}
  claim has_scopes(@partitions, @seed, @share)
  claim @stage_end <= @stage.size <= stage_size
    and is_stage_of(@stage[..@stage_end], @staged, @on_stage)
  claim every object in @on_stage { @share.holds(object, @seed) }
  // Each object of the share is in its partition or on the stage, as many times as it was added.
  claim every object: Object {
    if @share.holds(object, @seed) {
      count_in(@partitions, object, @seed, @share) + @on_stage.count_of(object)
        == @added.count_of(object)
    }
  }

pub fn Sorter.new(seed: u64, share: Share = Share { number: 0, count: 1 }) -> Sorter {
  claim result.seed == seed and result.share == share and result.added == []

  Sorter {
    seed,
    share,
    partitions: List.filled_by(partition_count, number => Partition.new(Scope {
      seed,
      share,
      number,
    })),
  }
}

// Counts the object, and keeps it if it's in this sorter's share.
pub inline fn Sorter.add(edit self, name: [u8], value: [u8]) {
  spec object = Object { name, value }

  claim @added == old @added + [object] and @seed == old @seed and @share == old @share

  size = record.size_of(name, value)
  if @share.count > 1 {
    // It's quicker to hash a name here than to copy an object that will be dropped.
    hash = hash_of(name, @seed)
    if not @share.has(hash) {
      if @share.number == 0 { @digested.in_later_shares +%= digest_of(hash, value) }
      @added = proof_only(@added + [object])
      return @counted.add(Census.of_one(hash, size))
    }
  }

  if size > largest_staged { return @add_directly(name, value) }
  if @stage_end + size > @stage.size or @staged.size == stage_records { @make_room(size) }

  (start, end) = (@stage_end, @stage_end + size)
  spec before = @stage[..start]
  record.write(edit @stage[start..end], name, value)
  value_start = end - value.size
  one = Staged {
    start: u32(start),
    name_start: u32(value_start - name.size),
    value_start: u32(value_start),
    end: u32(end),
  }

  prove @stage[..end] == before + object.record()
  @staged.push(one)
  @stage_end = end
  (@added, @on_stage) = (proof_only(@added + [object]), proof_only(@on_stage + [object]))
}

fn Sorter.add_directly(edit self, name: [u8], value: [u8]) {
  spec object = Object { name, value }

  proved require @share.holds(object, @seed)
  claim @added == old @added + [object] and @seed == old @seed and @share == old @share

  hash = hash_of(name, @seed)
  @counted.add(Census.of_one(hash, record.size_of(name, value)))
  @digested.kept +%= digest_of(hash, value)
  place = @share.place_of(hash)
  @partitions[partition_of(place)].add(place, name, value)
  @added = proof_only(@added + [object])
}

// The stage starts small, so that a small build is cheap.
fn Sorter.make_room(edit self, size: Size) {
  proved require size <= largest_staged
  claim @stage_end + size <= @stage.size
  claim @added == old @added and @seed == old @seed and @share == old @share

  if @stage_end + size > stage_size or @staged.size == stage_records { @deal() }
  needed = @stage_end + size
  if needed > @stage.size {
    // A list that's large from the start gets huge pages.
    var larger = List.filled(if needed < stage_size / 16 { 2 * needed } else { stage_size }, u8(0))
    larger[..@stage_end].copy_from(@stage[..@stage_end])
    @stage = larger
  }
}

// Part of the stage, in groups. Partition p's is from `bounds[p]` to `bounds[p + 1]`.
data Piece { hashed: List<Hashed>, bounds: [Int; partition_count + 1], census: Census, digest: u64 }

fn Piece.of(stage: [u8], staged: [Staged], seed: u64, share: Share) -> Piece {
  proved require every one in staged {
    one.start <= one.name_start <= one.value_start <= one.end <= stage.size
  }

  claim is_grouped(result.hashed, result.bounds, all_hashed(stage, staged, seed, share))

  var census = Census {}, ungrouped = List<Hashed>(), digest: u64 = 0
  ungrouped.reserve_exact(staged.size)
  for i, one in staged {
    // Each record so far has its place, and they're still in the stage's order.
    invariant ungrouped == all_hashed(stage, staged, seed, share)[..i]

    if staged.get(i + prefetch_distance) is some(later) {
      stage.prefetch(later.name_start)
      stage.prefetch(Int(later.end) - 1)
    }

    hash = hash_of(stage[one.name_start..one.value_start], seed)
    census.add(Census.of_one(hash, one.end - one.start))
    digest +%= digest_of(hash, stage[one.value_start..one.end])
    ungrouped.push(Hashed { place: share.place_of(hash), start: one.start, end: one.end })
  }

  (hashed, bounds) = group(ungrouped)
  Piece { hashed, bounds, census, digest }
}

// A counting sort by partition.
fn group(ungrouped: [Hashed]) -> (List<Hashed>, [Int; partition_count + 1]) {
  claim is_grouped(result.0, result.1, ungrouped)

  var bounds = [0; partition_count + 1]
  for i, one in ungrouped {
    invariant every p in 0..partition_count + 1 { bounds[p] == group_of(ungrouped[..i], p).size }

    bounds[partition_of(one.place)] += 1
  }

  // Each bound is first its group's end, and moves back as the group is filled.
  proof groups_lie_in_turn(ungrouped)
  for p in 1..bounds.size {
    invariant every q in 0..partition_count + 1 {
      bounds[q] == if q < p { group_start(ungrouped, q + 1) } else { group_of(ungrouped, q).size }
    }

    bounds[p] += bounds[p - 1]
  }

  var hashed = copy ungrouped
  for i, one in reverse ungrouped {
    // The items from `i` on are at the ends of their groups.
    invariant is_filled_from(hashed, bounds, ungrouped, i)

    proof filling_gains_one(hashed, bounds, ungrouped, i)
    edit bound = bounds[partition_of(one.place)]
    bound -= 1
    hashed[bound] = one
  }

  (hashed, bounds)
}

// Returns one partition's groups from all the pieces.
fn gather(pieces: [Piece], p: Size, all: ProofOnly<List<Hashed>>) -> List<Hashed> {
  proved require p < partition_count and are_pieces_of(pieces, all)
  claim result == group_of(all, p)

  var mine = List<Hashed>()
  for k, piece in pieces {
    proof groups_join(all, k * piece_records, min((k + 1) * piece_records, all.size), p)
    mine.extend(piece.hashed[piece.bounds[p]..piece.bounds[p + 1]])
  }

  mine
}

fn add_pieces(
  edit partitions: [Partition],
  stage: [u8],
  pieces: [Piece],
  all: ProofOnly<List<Hashed>>,
) {
  proved require partitions.size == partition_count and are_pieces_of(pieces, all)
  proved require every p in 0..partition_count {
    every one in group_of(all, p) { one.is_for(stage, partitions[p].scope) }
  }

  claim every p in 0..partition_count {
    has_gained(partitions[p], (old partitions)[p], stage, group_of(all, p))
  }

  partitions.parallel_each((p, edit target) => target.add_staged(stage, gather(pieces, p, all)))
}

// Moves the stage's records to their partitions.
fn Sorter.deal(edit self) {
  claim @added == old @added and @seed == old @seed and @share == old @share
  claim @staged.is_empty() and @stage_end == 0

  (stage, staged, seed, share) = (@stage[..@stage_end], @staged[..], @seed, @share)
  spec all = all_hashed(stage, staged, seed, share)
  pieces = parallel.filled_by(staged.size.ceil_div(piece_records), k => {
    Piece.of(stage, staged.chunk_up_to(k, piece_records), seed, share)
  })

  proof groups_have_objects(stage, staged, @on_stage, seed, share)
  add_pieces(edit @partitions, stage, pieces, proof_only(all))
  proof dealing_keeps_counts(old @partitions, @partitions, stage, all, @on_stage, seed, share)
  @on_stage = proof_only([])
  for piece in pieces {
    @counted.add(piece.census)
    @digested.kept +%= piece.digest
  }

  @staged.clear()
  @stage_end = 0
}

// Returns the census of all that has been added.
pub fn Sorter.census(edit self) -> Census {
  claim @added == old @added and @seed == old @seed and @share == old @share

  if not @staged.is_empty() { @deal() }
  @counted
}

// Returns the digests of all that has been added.
pub fn Sorter.contents(edit self) -> Contents {
  claim @added == old @added and @seed == old @seed and @share == old @share

  if not @staged.is_empty() { @deal() }
  @digested
}

// Returns the share's records in order, as a list for each partition.
pub fn Sorter.finish(take self) -> List<Sorted> fails DuplicateName {
  claim if succeeds { are_sorted_from(result, @added, @seed, @share) }

  var sorter = take self
  if not sorter.staged.is_empty() { sorter.deal() }
  spec dealt = sorter
  all_sorted = sort_each(take sorter.partitions)
  proof dealt.sorting_keeps_counts(all_sorted)
  all_sorted
}

// Each list has its partition's objects, in order and as many times as they were added.
pub spec fn are_sorted_from(
  all_sorted: [Sorted],
  added: [Object],
  seed: u64,
  share: Share,
) -> Bool {
  all_sorted.size == partition_count and every number in 0..partition_count {
    is_sorted_from(all_sorted[number].objects(), added, Scope { seed, share, number })
  }
}

pub spec fn is_sorted_from(objects: [Object], added: [Object], scope: Scope) -> Bool {
  opaque
  model.is_in_order(objects, scope.seed) and every object: Object {
    objects.count_of(object) == if scope.has(object) { added.count_of(object) } else { 0 }
  }
}

fn sort_each(take partitions: List<Partition>) -> List<Sorted> fails DuplicateName {
  claim if succeeds {
    result.size == partitions.size
      and every p in 0..partitions.size { is_sorting_of(result[p], partitions[p]) }
  }

  var unsorted = take partitions, all_sorted = List.filled(unsorted.size, Sorted.empty())
  parallel.each_index(unsorted.size, p => {
    all_sorted[p] = replace(edit unsorted[p], Partition.new(unsorted[p].scope)).sorted()
  })

  all_sorted
}
