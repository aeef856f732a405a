// Why a lookup's range has the whole object, and why searching it gives the right answer.

part of oneread

// Objects in earlier bins than a block's first end before that block, and those in later bins start
// inside it or after it.
proof fn Index.first_bin_divides(self, store: Store, block: Int, i: Int) {
  spec bin = @bin_of_hash(store.objects[i].hash(@seed))

  require @is_for(store), 0 <= block < @first_bins.size, 0 <= i < store.objects.size

  claim if bin < @first_bins.values[block] {
    start_of(store.objects, i + 1) <= @layout.position_of(block)
  }

  claim if bin > @first_bins.values[block] {
    start_of(store.objects, i) > @layout.position_of(block)
  }

  unfold @is_for(store)
  spec owner = owner_of(store.objects, @layout.position_of(block))
  spec (hash, first_hash) = (store.objects[i].hash(@seed), store.objects[owner].hash(@seed))
  model.cell_is_its_owners(store.objects, @layout.position_of(block))
  prove @first_bins.values[block] == @bin_of_hash(first_hash)
  if i <= owner {
    bins.bins_keep_hashes_in_order(hash, first_hash, @bin_count())
  }

  model.starts_rise(store.objects, i + 1, owner)
  model.starts_rise(store.objects, owner + 1, i)
}

proof fn Index.range_covers_name(self, store: Store, name: [u8], range: BlockRange) {
  spec bin = @bin_of_hash(model.hash_of_name(name, @seed))

  require @is_for(store), @is_range_of(range, bin)

  claim @covers(range, store.objects, name)

  prove @first_bins.size == @layout.block_count()
    and total_size(store.objects) == @layout.stream_size
  prove every i in 0..store.objects.size {
    if store.objects[i].name == name {
      @layout.position_of(range.start) <= start_of(store.objects, i)
        and start_of(store.objects, i + 1) <= @layout.position_of(range.end)
    }
  } by {
    if range.start > 0 { @first_bin_divides(store, range.start, i) }
    if range.end < @first_bins.size { @first_bin_divides(store, range.end, i) }
  }
}

proof fn Index.search_gives_answer(
  self,
  store: Store,
  name: [u8],
  range: BlockRange,
  records: [u8],
) {
  require @is_for(store), @covers(range, store.objects, name)
  require range.start < range.end <= @layout.block_count()
  require name.size <= Size.max_items(), records.size <= Size.max_items()
  require records == @layout.records_in(@layout.run_of(store.disk, range.start, range.end))
  claim is_answer(store.objects, name, record.value_named(records, name))

  spec objects = store.objects
  spec first = model.first_from(objects, @layout.position_of(range.start))
  prove @layout.is_disk_of(store.disk, objects) and model.is_in_order(objects, @seed)
  @layout.run_has_records(store.disk, objects, range.start, range.end)
  @layout.places_block(range.start)
  prove every i in 0..objects.size {
    if objects[i].name == name { i >= first }
  } by {
    model.starts_rise(objects, i, first - 1)
  }

  if start_of(objects, first) <= @layout.position_of(range.end) {
    record.search_finds_object(records, name, objects, first, first, 0)
  } else {
    prove every i in first..objects.size { objects[i].name != name } by {
      model.starts_rise(objects, first, i + 1)
    }
  }
}

proof fn Index.range_serves_every_store(self, name: [u8], range: BlockRange) {
  spec size = min(range.end * @layout.block_size, @disk_size()) - range.start * @layout.block_size

  require @is_range_of(range, @bin_of_hash(model.hash_of_name(name, @seed)))

  claim if range.start < range.end {
    size > blocks.header_size and range.start * @layout.block_size + size <= @disk_size()
  }

  claim every store: Store {
    if @is_for(store) { @covers(range, store.objects, name) }
  } by {
    @range_covers_name(store, name, range)
  }

  claim every store: Store {
    if @is_for(store) and range.start == range.end { is_answer(store.objects, name, none) }
  }

  claim every store: Store {
    if @is_for(store) and range.start < range.end {
      store.disk.size == @disk_size()
        and @layout.is_intact_run(range.start, @layout.run_of(store.disk, range.start, range.end))
    }
  } by {
    @layout.run_has_records(store.disk, store.objects, range.start, range.end)
  }
}

proof fn Index.search_serves_every_store(
  self,
  name: [u8],
  range: BlockRange,
  run: [u8],
  records: [u8],
) {
  require range.start < range.end <= @layout.block_count(), records == @layout.records_in(run)
  require name.size <= Size.max_items(), records.size <= Size.max_items()
  claim every store: Store {
    if @is_for(store)
        and @covers(range, store.objects, name)
        and run == @layout.run_of(store.disk, range.start, range.end) {
      is_answer(store.objects, name, record.value_named(records, name))
    }
  } by {
    @search_gives_answer(store, name, range, records)
  }
}
