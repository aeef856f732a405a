// Why a recovered index has the first bin of each of its store's blocks.

part of oneread

spec fn Recovery.place_in(self, store: Store) -> Place {
  Place { disk: store.disk, objects: store.objects, number: @index.object_count }
}

// The objects that have been added are the first of these.
spec fn Recovery.has_first_of(self, objects: [Object]) -> Bool {
  @objects.size <= objects.size and @objects == objects[..@objects.size]
}

// The object has the first byte of each block that begins inside its record.
proof fn Recovery.object_owns_next_blocks(self, object: Object) {
  spec hash = object.hash(@index.seed)
  spec end = @stream_size + object.size()
  spec count = end.ceil_div(@index.layout.payload_size()) - @index.first_bins.size
  spec hashes = @index.first_hashes(@objects + [object])

  require @objects.is_empty() or @last_hash <= hash, end <= @index.layout.stream_size

  claim count >= 0 and hashes == @index.first_hashes(@objects) + repeated(hash, count)
  claim @index.has_room_for(hashes) and total_size(@objects + [object]) == end

  model.streams_gain_object([], object)
  model.streams_gain_object(@objects, object)
  @index.has_room_for_objects(@objects, [object])
  @index.layout.first_hashes_never_fall(@objects, @index.seed)
  @index.layout.object_has_one_hash(object.cells(), @stream_size, object, @index.seed)
}

proof fn Recovery.is_for_every_store(self, unpacker: Unpacker) {
  require unpacker.layout == @index.layout, @stream_size == @index.layout.stream_size
  require unpacker.next_block == @index.layout.block_count()
  claim every store: Store {
    if unpacker.is_at(@place_in(store))
        and @has_first_of(store.objects)
        and @index.has_shape_of(store) {
      @index.is_for(store) and @index.object_count == store.objects.size
    }
  } by {
    // The unpacker has checked each block's checksum, so the salt is the store's.
    unpacker.has_checked_disk(@place_in(store))
    model.starts_rise(store.objects, @index.object_count, store.objects.size)
    @index.is_filled_for(store)
  }
}

internal proof fn Index.shares_shape_with(self, other: Index) {
  require (@block_size(), @disk_size(), @seed)
    == (other.block_size(), other.disk_size(), other.seed)
  claim every store: Store {
    if @is_for(store) { other.has_shape_of(store) }
  } by {
    @layout.lays_out_alike(other.layout, store.disk, store.objects)
  }
}
