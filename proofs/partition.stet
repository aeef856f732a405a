// What a partition's keys say about its records, before and after they're sorted.

part of partition

spec fn is_mask(mask: u64) -> Bool { mask & (mask +% 1) == 0 }

spec fn is_key(key: u64, place: u64, size: Int) -> Bool {
  key & ~size_mask == (place <<% number_bits) & ~size_mask
    and key & size_mask == min(size, size_mask)
}

spec fn holds_objects(scope: Scope, records: [u8], keys: [u64], objects: [Object]) -> Bool {
  records == stream_of(objects) and keys.size == objects.size and every i in 0..objects.size {
    scope.has(objects[i]) and is_key(keys[i], scope.place(objects[i]), objects[i].size())
  }
}

proof fn partition_gains_object(
  scope: Scope,
  records: [u8],
  keys: [u64],
  objects: [Object],
  object: Object,
) {
  require holds_objects(scope, records, keys, objects), scope.has(object)
  claim every key: u64 {
    if is_key(key, scope.place(object), object.size()) {
      holds_objects(scope, records + object.record(), keys + [key], objects + [object])
    }
  }
}

spec fn object_for(stage: [u8], hashed: [Hashed], key: u64, index_mask: u64) -> Object {
  object_at(stage, hashed.get(Int(key & index_mask))?.start else 0)
}

spec fn objects_in_order(
  stage: [u8],
  hashed: [Hashed],
  order: [u64],
  index_mask: u64,
) -> List<Object> {
  order.map(key => object_for(stage, hashed, key, index_mask))
}

proof fn order_has_every_object(
  stage: [u8],
  hashed: [Hashed],
  unsorted: [u64],
  order: [u64],
  index_mask: u64,
) {
  require is_permutation(order, unsorted), unsorted.size == hashed.size
  require every i in 0..unsorted.size { unsorted[i] & index_mask == i }
  claim is_permutation(
    objects_in_order(stage, hashed, order, index_mask),
    staged_objects(stage, hashed),
  )
  claim order.size == hashed.size and every key in order { key & index_mask < hashed.size }

  prove objects_in_order(stage, hashed, unsorted, index_mask) == staged_objects(stage, hashed)
}

spec fn prefix_of(key: u64, start_mask: u64) -> u64 {
  opaque
  key & ~start_mask
}

spec fn has_start(key: u64, old_key: u64, start_mask: u64, start: Int) -> Bool {
  key & start_mask == start and key & ~start_mask == old_key & ~start_mask
}

spec fn keyed_object(records: [u8], key: u64, start_mask: u64) -> Object {
  object_at(records, key & start_mask)
}

spec fn keyed_objects(records: [u8], keys: [u64], start_mask: u64) -> List<Object> {
  keys.map(key => keyed_object(records, key, start_mask))
}

// The key is as much of a record's place as fits, and then where that record starts.
spec fn is_sort_key(scope: Scope, records: [u8], key: u64, start_mask: u64) -> Bool {
  object = keyed_object(records, key, start_mask)
  is_record_at(records, key & start_mask)
    and scope.has(object)
    and prefix_of(key, start_mask) == prefix_of(scope.place(object) <<% number_bits, start_mask)
}

spec fn are_untied(records: [u8], keys: [u64], start_mask: u64, seed: u64) -> Bool {
  every j in 0..keys.size {
    every i in 0..j {
      prefix_of(keys[i], start_mask) < prefix_of(keys[j], start_mask)
        or keyed_object(records, keys[i], start_mask)
          .may_precede(keyed_object(records, keys[j], start_mask), seed)
    }
  }
}

proof fn prefixes_keep_order(a: u64, b: u64, start_mask: u64) {
  require is_mask(start_mask)
  claim if a <= b { prefix_of(a, start_mask) <= prefix_of(b, start_mask) }
}

proof fn prefixes_rise(keys: [u64], start_mask: u64) {
  require is_mask(start_mask), keys.is_sorted()
  claim every j in 0..keys.size {
    every i in 0..j {
      prefix_of(keys[i], start_mask) <= prefix_of(keys[j], start_mask)
    }
  } by {
    prefixes_keep_order(keys[i], keys[j], start_mask)
  }
}

proof fn keys_point_at_objects(
  scope: Scope,
  records: [u8],
  objects: [Object],
  old_keys: [u64],
  keys: [u64],
  start_mask: u64,
) {
  require holds_objects(scope, records, old_keys, objects), keys.size == old_keys.size
  require start_mask & size_mask == size_mask, records.size <= Size.max_items()
  require every i in 0..keys.size {
    has_start(keys[i], old_keys[i], start_mask, start_of(objects, i))
  }

  claim keyed_objects(records, keys, start_mask) == objects
  claim every key in keys { is_sort_key(scope, records, key, start_mask) }

  prove every i in 0..keys.size {
    keyed_object(records, keys[i], start_mask) == objects[i]
      and is_sort_key(scope, records, keys[i], start_mask)
  } by {
    model.object_is_in_stream(objects, i)
    record.record_gives_object(records, start_of(objects, i), objects[i])
    wider_mask_keeps_prefix(
      old_keys[i],
      scope.place(objects[i]) <<% number_bits,
      keys[i],
      start_mask,
    )
  }
}

proof fn wider_mask_keeps_prefix(old_key: u64, place: u64, key: u64, start_mask: u64) {
  require start_mask & size_mask == size_mask
  require old_key & ~size_mask == place & ~size_mask, key & ~start_mask == old_key & ~start_mask
  claim prefix_of(key, start_mask) == prefix_of(place, start_mask)
}

proof fn run_joins_untied(
  records: [u8],
  before: [u64],
  keys: [u64],
  start_mask: u64,
  seed: u64,
  start: Int,
  end: Int,
) {
  spec prefix = prefix_of(before[start], start_mask)

  require 0 <= start < end <= keys.size == before.size
  require keys[..start] == before[..start], keys[end..] == before[end..]
  require is_permutation(keys[start..end], before[start..end])
  require model.is_in_order(keyed_objects(records, keys[start..end], start_mask), seed)
  require are_untied(records, before[..start], start_mask, seed)
  require every i in 0..start { prefix_of(before[i], start_mask) < prefix }
  require every i in start..end { prefix_of(before[i], start_mask) == prefix }

  claim is_permutation(keys, before) and are_untied(records, keys[..end], start_mask, seed)
  claim every i in 0..end { prefix_of(keys[i], start_mask) <= prefix }
}

proof fn sorted_keys_are_in_order(scope: Scope, records: [u8], keys: [u64], start_mask: u64) {
  spec objects = keyed_objects(records, keys, start_mask)

  require is_mask(start_mask), are_untied(records, keys, start_mask, scope.seed)
  require every key in keys { is_sort_key(scope, records, key, start_mask) }

  claim model.is_in_order(objects, scope.seed)

  prove every j in 0..keys.size {
    every i in 0..j { objects[i].may_precede(objects[j], scope.seed) }
  } by {
    prefixes_keep_order(
      scope.place(objects[j]) <<% number_bits,
      scope.place(objects[i]) <<% number_bits,
      start_mask,
    )
    shares.places_keep_order(
      objects[i].hash(scope.seed),
      objects[j].hash(scope.seed),
      scope.share.count,
    )
  }
}

spec fn batch_of(scope: Scope, bits: Int, object: Object) -> Int {
  opaque

  claim result >= 0

  if 0 <= bits <= batch_bits { batch_number(scope.place(object) <<% number_bits, bits) } else { 0 }
}

spec fn before_batch(scope: Scope, bits: Int, objects: [Object], number: Int) -> List<Object> {
  opaque
  objects.filter(object => batch_of(scope, bits, object) < number)
}

// Each tally counts the objects of its batch, in whatever order they are.
spec fn has_tallied(tallies: [Tally], scope: Scope, bits: Int, objects: [Object]) -> Bool {
  every number in 0..tallies.size {
    (earlier, through) =
      (before_batch(scope, bits, objects, number), before_batch(scope, bits, objects, number + 1))
    tallies[number].count == through.size - earlier.size
      and tallies[number].size == total_size(through) - total_size(earlier)
  }
}

// Each tally counts the objects that come next.
spec fn are_tallies_of(tallies: [Tally], objects: [Object]) -> Bool {
  every number in 0..tallies.size {
    first = tallies[..number].sum(tally => tally.count)
    end = first + tallies[number].count
    0 <= first and end <= objects.size and total_size(objects[first..end]) == tallies[number].size
  }
}

proof fn batch_gains_object(
  scope: Scope,
  bits: Int,
  objects: [Object],
  object: Object,
  number: Int,
) {
  spec before = before_batch(scope, bits, objects, number)
  spec after = before_batch(scope, bits, objects + [object], number)

  claim after == if batch_of(scope, bits, object) < number { before + [object] } else { before }
  claim total_size(before + [object]) == total_size(before) + object.size()
}

proof fn tallies_gain_object(
  tallies: [Tally],
  scope: Scope,
  bits: Int,
  objects: [Object],
  i: Int,
  key: u64,
) {
  spec own = batch_of(scope, bits, objects[i])

  require 0 <= bits <= batch_bits, tallies.size == 1 << bits, 0 <= i < objects.size
  require has_tallied(tallies, scope, bits, objects[..i]),
    is_key(key, scope.place(objects[i]), objects[i].size())

  claim own == batch_number(key, bits) and own < tallies.size
  claim every tally: Tally {
    if tally.count == tallies[own].count + 1
        and tally.size == tallies[own].size + objects[i].size() {
      has_tallied(tallies.with_item_at(own, tally), scope, bits, objects[..i + 1])
    }
  }

  prove every number in 0..tallies.size + 1 {
    (before, after) = (
      before_batch(scope, bits, objects[..i], number),
      before_batch(scope, bits, objects[..i + 1], number),
    )
    after.size == before.size + Int(own < number)
      and total_size(after) == total_size(before) + if own < number { objects[i].size() } else { 0 }
  }
}

proof fn batches_keep_order(scope: Scope, bits: Int, a: Object, b: Object) {
  require scope.has(a), scope.has(b), a.hash(scope.seed) <= b.hash(scope.seed)
  claim batch_of(scope, bits, a) <= batch_of(scope, bits, b)
}

proof fn earlier_batches_come_first(scope: Scope, bits: Int, objects: [Object], number: Int) {
  spec earlier = before_batch(scope, bits, objects, number)

  require model.is_in_order(objects, scope.seed), every object in objects { scope.has(object) }

  claim earlier.size <= objects.size and earlier == objects[..earlier.size]

  decreases objects.size

  if objects.last() is some(last) {
    spec rest = objects[..objects.size - 1]
    earlier_batches_come_first(scope, bits, rest, number)
    batch_gains_object(scope, bits, rest, last, number)
    prove objects == rest + [last]
    prove every i in 0..rest.size {
      batch_of(scope, bits, rest[i]) <= batch_of(scope, bits, last)
    } by {
      batches_keep_order(scope, bits, rest[i], last)
    }
  }
}

proof fn sorted_objects_match_tallies(
  scope: Scope,
  bits: Int,
  tallies: [Tally],
  unsorted: [Object],
  objects: [Object],
) {
  require has_tallied(tallies, scope, bits, unsorted), is_permutation(objects, unsorted)
  require model.is_in_order(objects, scope.seed), every object in unsorted { scope.has(object) }
  claim are_tallies_of(tallies, objects)

  prove every number in 0..tallies.size + 1 {
    earlier = before_batch(scope, bits, unsorted, number)
    earlier.size <= objects.size and total_size(objects[..earlier.size]) == total_size(earlier)
  } by {
    earlier_batches_come_first(scope, bits, objects, number)
    prove is_permutation(
      before_batch(scope, bits, objects, number),
      before_batch(scope, bits, unsorted, number),
    )
  }

  prove every number in 0..tallies.size + 1 {
    tallies[..number].sum(tally => tally.count) == before_batch(scope, bits, unsorted, number).size
  }
}
