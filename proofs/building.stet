// Why the shares and their partitions add up to all the objects, in order, with an index for them.

part of oneread

// The objects are in order, and all come from the partitions before this one.
spec fn are_below(objects: [Object], seed: u64, share_count: Size, partition: Int) -> Bool {
  model.is_in_order(objects, seed) and every object in objects {
    shares.overall_partition_of(object.hash(seed), share_count) < partition
  }
}

// The objects have gained those that were added to the share's first `count` partitions.
spec fn has_gained(
  before: [Object],
  now: [Object],
  added: [Object],
  seed: u64,
  share: Share,
  count: Int,
) -> Bool {
  opaque
  first = share.number * partition_count
  are_below(now, seed, share.count, first + count) and every object: Object {
    now.count_of(object)
      == before.count_of(object)
        + if first <= shares.overall_partition_of(object.hash(seed), share.count) < first + count {
          added.count_of(object)
        } else {
          0
        }
  }
}

// These are all of the objects that are in the shares before this one.
spec fn has_shares(stored: [Object], objects: [Object], options: Options, count: Int) -> Bool {
  every object: Object {
    partition = shares.overall_partition_of(object.hash(options.seed), options.passes)
    stored.count_of(object)
      == if partition < count * partition_count { objects.count_of(object) } else { 0 }
  }
}

proof fn nothing_is_gained(objects: [Object], added: [Object], seed: u64, share: Share) {
  require are_below(objects, seed, share.count, share.number * partition_count)
  claim has_gained(objects, objects, added, seed, share, 0)
}

proof fn next_partition_is_gained(
  before: [Object],
  now: [Object],
  more: [Object],
  added: [Object],
  scope: Scope,
) {
  spec seed = scope.seed
  spec share = scope.share

  require has_gained(before, now, added, seed, share, scope.number),
    sorter.is_sorted_from(more, added, scope)

  claim has_gained(before, now + more, added, seed, share, scope.number + 1)
}

proof fn next_share_is_gained(
  before: [Object],
  now: [Object],
  added: [Object],
  options: Options,
  pass: Size,
) {
  require pass < options.passes
  require has_gained(
    before,
    now,
    added,
    options.seed,
    Share { number: pass, count: options.passes },
    partition_count,
  )
  claim are_below(now, options.seed, options.passes, (pass + 1) * partition_count)
  claim every objects: List<Object> {
    if has_shares(before, objects, options, pass) and has_same_objects(added, objects) {
      has_shares(now, objects, options, pass + 1)
    }
  }
}

proof fn batches_join(batches: [Batch], middle: Int, end: Int) {
  require 0 <= middle <= end <= batches.size
  claim batched_objects(batches[..end])
    == batched_objects(batches[..middle]) + batched_objects(batches[middle..end])
  decreases end - middle

  if middle < end { batches_join(batches, middle, end - 1) }
}

proof fn same_objects_fill_disk(stored: [Object], disk: [u8], layout: Layout) {
  require layout.is_disk_of(disk, stored)
  claim every objects: List<Object> {
    if has_same_objects(stored, objects) { disk.size == unpadded_size(objects, layout.block_size) }
  } by {
    permutation_sum(stored, objects, object => object.size())
  }
}
