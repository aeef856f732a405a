// Why a recovered index has the first bin of each of its store's blocks.

part of oneread

spec fn Recovery.place_in(self, store: Store) -> Place {
  Place { disk: store.disk, objects: store.objects, number: @index.object_count }
}

// The objects that have been added are the first of these.
spec fn Recovery.has_first_of(self, objects: [Object]) -> Bool {
  opaque
  @index.object_count <= objects.size
    and @stream_size == start_of(objects, @index.object_count)
    and @index.has_first_bins(cells_of(objects))
}

// The first bins are the earlier ones, and then this one any number of times.
spec fn Index.has_added(self, earlier: [Size], bin: Int) -> Bool {
  earlier.size <= @first_bins.size and every i in 0..@first_bins.size {
    @first_bins.values[i] == if i < earlier.size { earlier[i] } else { bin }
  }
}

proof fn Recovery.starts_every_store(self) {
  require @index.object_count == 0, @stream_size == 0
  claim every store: Store { @has_first_of(store.objects) }
}

// What `add` makes of an object.
spec fn Recovery.becomes(self, after: Recovery, object: Object) -> Bool {
  opaque
  (after.index.layout, after.index.seed) == (@index.layout, @index.seed)
    and after.index.bin_count() == @index.bin_count()
    and after.index.object_count == @index.object_count + 1
    and after.stream_size == @stream_size + object.size()
    and after.index.has_added(
      @index.first_bins.values,
      @index.bin_of_hash(object.hash(@index.seed)),
    )
}

proof fn Recovery.gains_for_every_store(self, after: Recovery, object: Object) {
  require @becomes(after, object)
  claim every store: Store {
    if @has_first_of(store.objects) and store.objects.get(@index.object_count) == object {
      after.has_first_of(store.objects)
    }
  } by {
    @gains_object(after, store.objects)
  }
}

proof fn Recovery.gains_object(self, after: Recovery, objects: [Object]) {
  spec i = @index.object_count
  spec payload_size = @index.layout.payload_size()

  require @has_first_of(objects), i < objects.size, @becomes(after, objects[i])

  claim after.has_first_of(objects)

  unfold @has_first_of(objects)
  model.object_is_in_stream(objects, i)
  prove every block in @index.first_bins.size..after.index.first_bins.size {
    cells_of(objects).get(block * payload_size) is some(cell) and cell.object == objects[i]
  } by {
    @index.layout.counts_blocks_up_to(@stream_size, block)
    @index.layout.counts_blocks_up_to(after.stream_size, block)
  }
}

proof fn Recovery.is_for_every_store(self, unpacker: Unpacker) {
  require unpacker.layout == @index.layout, @stream_size == @index.layout.stream_size
  require unpacker.next_block == @index.layout.block_count()
  claim every store: Store {
    if unpacker.is_at(@place_in(store))
        and @has_first_of(store.objects)
        and @index.has_shape_of(store) {
      @index.is_for(store) and @index.object_count == store.objects.size
    }
  } by {
    unpacker.has_checked_disk(@place_in(store))
    unfold @has_first_of(store.objects)
    model.starts_rise(store.objects, @index.object_count, store.objects.size)
    unfold @index.is_for(store)
  }
}

internal proof fn Index.shares_shape_with(self, other: Index) {
  require (@block_size(), @disk_size(), @seed)
    == (other.block_size(), other.disk_size(), other.seed)
  claim every store: Store {
    if @is_for(store) { other.has_shape_of(store) }
  } by {
    @layout.lays_out_alike(other.layout, store.disk, store.objects)
  }
}
