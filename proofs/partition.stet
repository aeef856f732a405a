// What a partition's keys say about its records, before and after they're sorted.

part of partition

spec fn is_mask(mask: u64) -> Bool { mask & (mask +% 1) == 0 }

spec fn is_key(key: u64, place: u64, size: Int) -> Bool {
  key & ~size_mask == (place <<% number_bits) & ~size_mask
    and key & size_mask == min(size, size_mask)
}

spec fn holds_objects(scope: Scope, records: [u8], keys: [u64], objects: [Object]) -> Bool {
  records == stream_of(objects) and keys.size == objects.size and every i in 0..objects.size {
    scope.has(objects[i]) and is_key(keys[i], scope.place(objects[i]), objects[i].size())
  }
}

proof fn partition_gains_object(
  scope: Scope,
  records: [u8],
  keys: [u64],
  objects: [Object],
  object: Object,
) {
  require holds_objects(scope, records, keys, objects), scope.has(object)
  claim every key: u64 {
    if is_key(key, scope.place(object), object.size()) {
      holds_objects(scope, records + object.record(), keys + [key], objects + [object])
    }
  }

  model.streams_gain_object(objects, object)
}

spec fn object_for(stage: [u8], hashed: [Hashed], key: u64, index_mask: u64) -> Object {
  object_at(stage, hashed.get(Int(key & index_mask))?.start else 0)
}

spec fn objects_in_order(
  stage: [u8],
  hashed: [Hashed],
  order: [u64],
  index_mask: u64,
) -> List<Object> {
  order.map(key => object_for(stage, hashed, key, index_mask))
}

proof fn order_has_every_object(
  stage: [u8],
  hashed: [Hashed],
  unsorted: [u64],
  order: [u64],
  index_mask: u64,
) {
  require is_permutation(order, unsorted), unsorted.size == hashed.size
  require every i in 0..unsorted.size { unsorted[i] & index_mask == i }
  claim is_permutation(
    objects_in_order(stage, hashed, order, index_mask),
    staged_objects(stage, hashed),
  )
  claim order.size == hashed.size and every key in order { key & index_mask < hashed.size }

  permutation_map(order, unsorted, key => object_for(stage, hashed, key, index_mask))
  prove objects_in_order(stage, hashed, unsorted, index_mask) == staged_objects(stage, hashed)
}
