// Makes a store's index again, from one walk of its disk.

part of oneread

// The bytes aren't one whole store with the block size and the seed that were given.
pub data DamagedStore {}

DamagedStore is Shown {
  fn text(self) -> Text {
    "these bytes aren't one whole store with that block size and seed"
  }
}

// The store has this index's size, block size and seed, whatever its salt is.
internal spec fn Index.has_shape_of(self, store: Store) -> Bool {
  @layout.lays_out(store.disk, store.objects) and model.is_in_order(store.objects, @seed)
}

// Returns the index that `build` would have given with these options, for the store in the device's
// first `disk_size` bytes. The block size and the seed have to be the store's, but any budget and
// label will do. It reads the store once, whatever `options.passes` is, and may look ahead to its
// last block.
pub fn recover(options: Options, disk_size: Size) -> Index
    fails BudgetTooSmall | DamagedStore | DeviceError uses Device {
  spec last_block_start = (disk_size.ceil_div(options.block_size) - 1) * options.block_size

  claim if succeeds { result.label == options.label }
  claim if succeeds { result.memory_size() <= options.memory_budget }
  claim if succeeds {
    result.memory_budget == options.memory_budget
      and result.has_most_bins()
      and result.seed == options.seed
      and result.block_size() == options.block_size
      and result.disk_size() == disk_size
  }

  // If the device holds a store with this size, block size and seed, the index is for that store.
  claim every store: Store {
    if succeeds and device_holds(store.disk) and result.has_shape_of(store) {
      result.is_for(store) and result.object_count == store.objects.size
    }
  }

  // It never writes, and reads nothing until the budget has been accepted.
  claim Device.append never called
  claim before Device.read(_, _) { bins.choose_count returned _ }

  // It reads no byte twice, apart from one look at the last block.
  claim before Device.read(offset, _) { reads_end_by_or_start_from(offset, last_block_start) }
  claim check_last_block.calls.size <= 1
  claim never panics except [disk.SimulatedDisk.read]  // Its counts could overflow.

  // No memory is spent on an index until the device has shown that it has that many bytes.
  claim before EliasFano.new(_, _) { disk_size == 0 or has_read_up_to(disk_size) }

  var layout = Layout.of_disk(options.block_size, disk_size) else fail DamagedStore {}

  // The budget is checked before any read, but isn't spent until the size has been checked too.
  _ = bins.choose_count(layout, options.memory_budget, options.label.size)
  var reader = Reader.from_first_block(layout)
  layout = reader.unpacker.layout
  if reader.run_end < layout.block_count() { check_last_block(layout) }
  var recovery = Recovery { index: Index.new(layout, 0, options) }
  recovery.add_all(edit reader)
  take recovery.index
}

// Starts to read a whole store whose salt isn't known, and takes that from its first block.
fn Reader.from_first_block(unsalted: Layout) -> Reader fails DeviceError {
  claim if succeeds {
    result.is_ready()
      and reads_end_by(result.offset())
      and result.unpacker.layout == Layout { ..unsalted, salt: result.unpacker.layout.salt }
      and result.unpacker.range_end == unsalted.block_count()
      and (unsalted.block_count() == 0 or has_read_up_to(result.offset()))
  }

  claim every place: Place {
    if succeeds
        and device_holds(place.disk)
        and result.unpacker.layout.lays_out(place.disk, place.objects)
        and place.number == 0 {
      result.is_at(place)
    }
  }

  var layout = unsalted, run = List<u8>(), run_end: Size = 0
  if layout.block_count() > 0 {
    run_end = read_run(layout, BlockRange { start: 0, end: layout.block_count() }, edit run)
    proof layout.offsets_rise(0, run_end)
    layout.salt = blocks.salt_of(run.first_items(layout.block_size))
  }

  Reader { unpacker: Unpacker.new(layout, 0, layout.block_count()), run, run_end }
}

// Fails unless the device has a block of this store where the layout ends. A wrong size could
// otherwise call for an index that's larger than all of memory.
fn check_last_block(layout: Layout) fails DamagedStore | DeviceError {
  proved require layout.block_count() > 0
  claim Device.read.calls.size <= 1
  claim every Device.read(offset, into) returned _ {
    offset == (layout.block_count() - 1) * layout.block_size
      and offset + into.size == layout.disk_size()
      and into.size <= layout.block_size
  }

  claim if succeeds { has_read_up_to(layout.disk_size()) }

  last = layout.block_count() - 1
  var block = List<u8>()
  _ = read_run(layout, BlockRange { start: last, end: last + 1 }, edit block)
  if layout.open(last, edit block) is none { fail DamagedStore {} }
}

// An index for the objects so far, and what's needed to check them.
type Recovery {
  index: Index,
  stream_size: Size = 0,
  digest: u64 = 0,
  last_hash: u64 = 0,
  last_name: List<u8> = [],
  objects: ProofOnly<List<Object>> = proof_only([]),  // All that were added.
}
  claim @index.has_most_bins()
  claim @index.has_bins_of(@index.first_hashes(@objects))
  claim @index.object_count == @objects.size and @stream_size == total_size(@objects)
  claim @index.object_count <= @stream_size <= @index.layout.stream_size
  claim model.hashes_never_fall(@objects, @index.seed)
  claim every object in @objects { object.hash(@index.seed) <= @last_hash }

// Adds a whole store's objects, from a reader that's at its start.
fn Recovery.add_all(edit self, edit reader: Reader) fails DamagedStore | DeviceError {
  proved require @index.object_count == 0 and @stream_size == 0 and reader.is_ready()
  proved require reader.unpacker.layout == @index.layout
    and reader.unpacker.range_end == @index.layout.block_count()
  claim @index.setup() == (old @index).setup()
  claim every store: Store {
    if succeeds
        and device_holds(store.disk)
        and @index.has_shape_of(store)
        and (old reader).is_at((old self).place_in(store)) {
      @index.is_for(store) and @index.object_count == store.objects.size
    }
  }

  claim before Device.read(offset, _) { (old reader).offset() <= offset and reads_end_by(offset) }
  claim never panics except [disk.SimulatedDisk.read]

  layout = @index.layout
  loop {
    invariant reader.is_ready() and reads_end_by(reader.offset())
    invariant (old reader).offset() <= reader.offset()
    invariant reader.unpacker.layout == layout and reader.unpacker.range_end == layout.block_count()
    invariant @index.setup() == (old @index).setup()
    invariant every store: Store {
      if device_holds(store.disk) and (old reader).is_at((old self).place_in(store)) {
        reader.is_at(@place_in(store)) and @has_first_of(store.objects)
      }
    }

    decreases layout.stream_size - @stream_size

    proof layout.offsets_rise(reader.run_end, reader.run_end)
    next = reader.next() catch DamagedBlock(_) { fail DamagedStore {} }
    found = next else break
    records = reader.unpacker.records
    @add(found.name(records), found.value(records))
  }

  // The blocks agree on a salt, but only the digest shows that all of that store's objects are
  // here.
  if u32.wrap(@digest) != layout.salt { fail DamagedStore {} }

  // The records would take fewer bytes than the stream has if their sizes were padded.
  if @stream_size != layout.stream_size { fail DamagedStore {} }
  proof @is_for_every_store(reader.unpacker)
}

fn Recovery.add(edit self, name: [u8], value: [u8]) fails DamagedStore {
  spec object = Object { name, value }

  claim @index.setup() == (old @index).setup()
  claim if succeeds {
    @index.object_count == old @index.object_count + 1 and @stream_size > old @stream_size
  }

  claim if succeeds { @objects == old @objects + [object] }
  claim terminates

  hash = partition.hash_of(name, @index.seed)
  is_in_order = @index.object_count == 0 or (@last_hash, @last_name[..]) < (hash, name)
  end = @stream_size + record.size_of(name, value)
  if not is_in_order or end > @index.layout.stream_size { fail DamagedStore {} }

  proof unfold object.record()
  proof @object_owns_next_blocks(object)

  // Most records begin no block, and those are spared the division.
  (payload_size, blocks_so_far) = (@index.layout.payload_size(), @index.first_bins.size)
  proof @index.layout.counts_blocks_up_to(end, blocks_so_far)
  if blocks_so_far * payload_size < end {
    owner = BlockOwner { key: hash, count: end.ceil_div(payload_size) - blocks_so_far }
    @index.add_blocks([owner], proof_only(@index.first_hashes(@objects)))
  }

  @index.object_count += 1
  @stream_size = end
  @digest +%= sorter.digest_of(hash, value)
  @last_hash = hash
  @last_name.clear()
  @last_name.extend(name)
  @objects = proof_only(@objects + [object])
}
