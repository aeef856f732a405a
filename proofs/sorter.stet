// Follows each object from the stage, through its group, to its sorted partition.

part of sorter

spec fn has_scopes(partitions: [Partition], seed: u64, share: Share) -> Bool {
  partitions.size == partition_count and every number in 0..partition_count {
    partitions[number].scope == Scope { seed, share, number }
  }
}

spec fn partition_for(object: Object, seed: u64, share: Share) -> Int {
  shares.overall_partition_of(object.hash(seed), share.count) % partition_count
}

spec fn count_in(partitions: [Partition], object: Object, seed: u64, share: Share) -> Int {
  p = partition_for(object, seed, share)
  if p < partitions.size { partitions[p].objects.count_of(object) } else { 0 }
}

spec fn Staged.is_of(self, stage: [u8], object: Object) -> Bool {
  @end == @start + object.size()
    and @end <= stage.size
    and stage[@start..@end] == object.record()
    and @value_start == @end - object.value.size
    and @name_start == @value_start - object.name.size
}

spec fn is_stage_of(stage: [u8], staged: [Staged], objects: [Object]) -> Bool {
  staged.size == objects.size and every i in 0..staged.size { staged[i].is_of(stage, objects[i]) }
}

spec fn hashed_of(stage: [u8], one: Staged, seed: u64, share: Share) -> Hashed {
  name = if one.name_start <= one.value_start <= stage.size {
    stage[one.name_start..one.value_start]
  } else {
    []
  }

  Hashed {
    place: shares.place_in(model.hash_of_name(name, seed), share.count),
    start: one.start,
    end: one.end,
  }
}

spec fn all_hashed(stage: [u8], staged: [Staged], seed: u64, share: Share) -> List<Hashed> {
  staged.map(one => hashed_of(stage, one, seed, share))
}

spec fn group_of(all: [Hashed], p: Int) -> List<Hashed> {
  opaque

  claim if all.size == 0 { result.size == 0 }

  all.filter(one => partition_of(one.place) == p)
}

spec fn group_start(all: [Hashed], p: Int) -> Int {
  opaque

  claim 0 <= result <= all.size

  all.count(one => partition_of(one.place) < p)
}

spec fn is_grouped(hashed: [Hashed], bounds: [Int], all: [Hashed]) -> Bool {
  bounds.size == partition_count + 1 and every p in 0..partition_count {
    0 <= bounds[p] <= bounds[p + 1] <= hashed.size
      and hashed[bounds[p]..bounds[p + 1]] == group_of(all, p)
  }
}

proof fn groups_join(all: [Hashed], middle: Int, end: Int, p: Int) {
  require 0 <= middle <= end <= all.size
  claim group_of(all[..end], p) == group_of(all[..middle], p) + group_of(all[middle..end], p)
}

proof fn groups_gain_one(all: [Hashed], i: Int) {
  spec own = partition_of(all[i].place)

  require 0 <= i < all.size

  claim every p in 0..partition_count + 1 {
    group_of(all[..i + 1], p).size == group_of(all[..i], p).size + Int(p == own)
  }

  claim every p in 0..partition_count + 1 {
    group_of(all[i..], p)
      == if p == own { [all[i]] + group_of(all[i + 1..], p) } else { group_of(all[i + 1..], p) }
  }
}

proof fn group_ends_at_next(all: [Hashed], p: Int, later: Int) {
  claim group_start(all, p + 1) == group_start(all, p) + group_of(all, p).size
  claim if p <= later { group_start(all, p) <= group_start(all, later) }
}

proof fn groups_lie_in_turn(all: [Hashed]) {
  claim group_start(all, 0) == 0
  claim every p in 0..partition_count + 1 {
    group_start(all, p + 1) == group_start(all, p) + group_of(all, p).size
  } by {
    group_ends_at_next(all, p, p)
  }
}

// The items from `i` on are at the ends of their groups.
spec fn is_filled_from(hashed: [Hashed], bounds: [Int], all: [Hashed], i: Int) -> Bool {
  opaque
  hashed.size == all.size
    and bounds.size == partition_count + 1
    and 0 <= i <= all.size
    and every p in 0..partition_count + 1 { is_group_filled(hashed, bounds[p], all, i, p) }
}

spec fn is_group_filled(hashed: [Hashed], bound: Int, all: [Hashed], i: Int, p: Int) -> Bool {
  require 0 <= i <= all.size == hashed.size

  bound == group_start(all, p) + group_of(all[..i], p).size
    and bound <= group_start(all, p + 1)
    and hashed[bound..group_start(all, p + 1)] == group_of(all[i..], p)
}

proof fn filling_gains_one(hashed: [Hashed], bounds: [Int], all: [Hashed], i: Int) {
  spec own = partition_of(all[i].place)
  spec at = bounds[own] - 1

  require 0 <= i < all.size,
    bounds.size == partition_count + 1,
    is_filled_from(hashed, bounds, all, i + 1)

  claim 0 <= at < hashed.size
  claim is_filled_from(hashed.with_item_at(at, all[i]), bounds.with_item_at(own, at), all, i)

  groups_gain_one(all, i)
}

spec fn piece_of(all: [Hashed], k: Int) -> [Hashed] {
  if 0 <= k * piece_records <= all.size {
    all[k * piece_records..min((k + 1) * piece_records, all.size)]
  } else {
    []
  }
}

spec fn are_pieces_of(pieces: [Piece], all: [Hashed]) -> Bool {
  pieces.size == (all.size + piece_records - 1) / piece_records and every k in 0..pieces.size {
    is_grouped(pieces[k].hashed, pieces[k].bounds, piece_of(all, k))
  }
}

spec fn has_gained(now: Partition, before: Partition, stage: [u8], group: [Hashed]) -> Bool {
  now.scope == before.scope
    and is_permutation(now.objects, before.objects + partition.staged_objects(stage, group))
}

// Each of these stands for the object at the same index.
spec fn are_hashed_from(
  stage: [u8],
  all: [Hashed],
  objects: [Object],
  seed: u64,
  share: Share,
) -> Bool {
  all.size == objects.size and every i in 0..all.size {
    object_at(stage, all[i].start) == objects[i]
      and partition_of(all[i].place) == partition_for(objects[i], seed, share)
  }
}

proof fn groups_have_objects(
  stage: [u8],
  staged: [Staged],
  objects: [Object],
  seed: u64,
  share: Share,
) {
  spec all = all_hashed(stage, staged, seed, share)

  require stage.size <= Size.max_items(), is_stage_of(stage, staged, objects)
  require every object in objects { share.holds(object, seed) }

  claim are_hashed_from(stage, all, objects, seed, share)
  claim every number in 0..partition_count {
    every one in group_of(all, number) { one.is_for(stage, Scope { seed, share, number }) }
  }

  prove every i in 0..all.size {
    object_at(stage, all[i].start) == objects[i]
      and partition_of(all[i].place) == partition_for(objects[i], seed, share)
      and all[i].is_for(stage, Scope { seed, share, number: partition_of(all[i].place) })
  } by {
    record.parse_finds_object(stage, staged[i].start, objects[i])
  }

  prove every one in all {
    one.is_for(stage, Scope { seed, share, number: partition_of(one.place) })
  }
}

proof fn group_keeps_count(
  stage: [u8],
  all: [Hashed],
  objects: [Object],
  seed: u64,
  share: Share,
  object: Object,
) {
  spec p = partition_for(object, seed, share)

  require are_hashed_from(stage, all, objects, seed, share)

  claim partition.staged_objects(stage, group_of(all, p)).count_of(object)
    == objects.count_of(object)

  decreases all.size

  if all.size > 0 {
    groups_gain_one(all, 0)
    group_keeps_count(stage, all[1..], objects[1..], seed, share, object)
    prove objects == [objects[0]] + objects[1..]
  }
}

proof fn dealing_keeps_counts(
  before: [Partition],
  now: [Partition],
  stage: [u8],
  all: [Hashed],
  objects: [Object],
  seed: u64,
  share: Share,
) {
  require before.size == now.size == partition_count,
    are_hashed_from(stage, all, objects, seed, share)
  require every p in 0..partition_count { has_gained(now[p], before[p], stage, group_of(all, p)) }
  claim every object: Object {
    count_in(now, object, seed, share)
      == count_in(before, object, seed, share) + objects.count_of(object)
  } by {
    group_keeps_count(stage, all, objects, seed, share, object)
  }
}

spec fn is_sorting_of(sorted: Sorted, unsorted: Partition) -> Bool {
  is_permutation(sorted.objects(), unsorted.objects)
    and model.is_in_order(sorted.objects(), unsorted.scope.seed)
}

proof fn Sorter.sorting_keeps_counts(self, all_sorted: [Sorted]) {
  require @staged.is_empty(), all_sorted.size == partition_count
  require every p in 0..partition_count { is_sorting_of(all_sorted[p], @partitions[p]) }
  claim are_sorted_from(all_sorted, @added, @seed, @share)

  prove every p in 0..partition_count {
    is_sorted_from(all_sorted[p].objects(), @added, @partitions[p].scope)
  }
}
