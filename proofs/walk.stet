// Why a reader gives its unpacker the store's blocks, and a walk hands over its range's objects.

part of oneread

// Where the next read will start.
spec fn Reader.offset(self) -> Int { @unpacker.layout.offset_of_block(@run_end) }

spec fn Reader.unpacked_offset(self) -> Int {
  @unpacker.layout.offset_of_block(@unpacker.next_block)
}

spec fn Reader.is_ready(self) -> Bool {
  @unpacker.next_block <= @run_end <= @unpacker.layout.block_count()
    and @at <= @run.size
    and @run.size - @at == @offset() - @unpacked_offset()
}

// The blocks that are waiting are the disk's next ones, and they're all needed.
spec fn Reader.is_at(self, place: Place) -> Bool {
  @unpacker.is_at(place)
    and @run_end <= @unpacker.block_limit(place)
    and @at <= @run.size
    and 0 <= @unpacked_offset() <= @offset() <= place.disk.size
    and @run[@at..] == place.disk[@unpacked_offset()..@offset()]
}

proof fn Reader.has_next_block(self, block: [u8]) {
  require @is_ready(), @unpacker.next_block < @run_end
  require block == @run[@at..min(@at + @unpacker.layout.block_size, @run.size)]
  claim every place: Place {
    if @is_at(place) { @unpacker.expects(block, place) }
  }
}

spec fn Index.first_in(self, objects: [Object], block: Size) -> Int {
  @layout.first_in(objects, min(block, @block_count()))
}

// The objects whose records have their first bytes in the range's blocks.
spec fn Index.objects_in(self, range: BlockRange, objects: [Object]) -> [Object] {
  first = @first_in(objects, range.start)
  objects[first..max(first, @first_in(objects, range.end))]
}

spec fn Index.place_after(self, count: Int, range: BlockRange, store: Store) -> Place {
  Place {
    disk: store.disk,
    objects: store.objects,
    number: @first_in(store.objects, range.start) + count,
  }
}

spec fn Index.has_walked(
  self,
  reader: Reader,
  count: Int,
  range: BlockRange,
  store: Store,
) -> Bool {
  @layout.is_disk_of(store.disk, store.objects) and reader.is_at(@place_after(count, range, store))
}

proof fn Index.starts_every_store(self, range: BlockRange, reader: Reader) {
  spec start = min(range.start, @block_count())

  require reader.unpacker.layout == @layout, reader.run.is_empty(), reader.at == 0
  require reader.run_end == reader.unpacker.next_block == start, start <= reader.unpacker.range_end
  require every place: Place {
    if @layout.starts_at(place, start) { reader.unpacker.is_at(place) }
  }

  claim every store: Store {
    if @is_for(store) { @has_walked(reader, 0, range, store) }
  }
}

proof fn Index.all_blocks_have_every_store(self) {
  claim every store: Store {
    if @is_for(store) {
      @objects_in(BlockRange { start: 0, end: @block_count() }, store.objects) == store.objects
    }
  } by {
    @layout.blocks_have_all_objects(store.objects)
  }
}
