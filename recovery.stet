// Makes a store's index again, from one walk of its disk.

part of oneread

// The bytes aren't one whole store with the block size and the seed that were given.
pub data DamagedStore {}

DamagedStore is Shown {
  fn text(self) -> Text {
    "these bytes aren't one whole store with that block size and seed"
  }
}

// Returns the index that `build` would have given with these options, for the store in the device's
// first `disk_size` bytes. The block size and the seed have to be the store's, but any budget will
// do. It reads the store once, whatever `options.passes` is.
pub fn recover(options: Options, disk_size: Size) -> Index
    fails BudgetTooSmall | DamagedStore | DeviceError uses Device {
  var layout = Layout.of_disk(options.block_size, disk_size) else fail DamagedStore {}

  // The budget is checked before any read, but isn't spent until the device has answered one.
  _ = bins.choose_count(layout, options.memory_budget)
  var run = List<u8>(), run_end: Size = 0
  if disk_size > 0 {
    run_end = read_run(layout, BlockRange { start: 0, end: layout.block_count() }, edit run)
    layout.salt = blocks.salt_of(run.first_items(layout.block_size))
  }

  var recovery = Recovery { index: Index.new(layout, 0, options.memory_budget, options.seed) }
  var reader = Reader { unpacker: Unpacker.new(layout, 0, layout.block_count()), run, run_end }
  loop {
    next = reader.next() catch DamagedBlock(_) { fail DamagedStore {} }
    found = next else break
    records = reader.unpacker.records
    recovery.add(found.name(records), found.value(records))
  }

  // The blocks agree on a salt, but only the digest shows that all of that store's objects are
  // here.
  if u32.wrap(recovery.digest) != layout.salt { fail DamagedStore {} }

  // The records would take fewer bytes than the stream has if their sizes were padded.
  if recovery.stream_size != layout.stream_size { fail DamagedStore {} }
  take recovery.index
}

// An index for the objects so far, and what's needed to check them.
type Recovery {
  index: Index,
  stream_size: Size = 0,
  digest: u64 = 0,
  last_hash: u64 = 0,
  last_name: List<u8> = [],
}

fn Recovery.add(edit self, name: [u8], value: [u8]) fails DamagedStore {
  hash = partition.hash_of(name, @index.seed)
  is_in_order = @index.object_count == 0 or (@last_hash, @last_name[..]) < (hash, name)
  end = @stream_size + record.size_of(name, value)
  if not is_in_order or end > @index.layout.stream_size { fail DamagedStore {} }

  // The record has the first byte of each block that begins before its end, and has no bin yet.
  bin = bins.bin_of(hash, @index.bin_count())
  while @index.first_bins.size * @index.layout.payload_size() < end { @index.first_bins.push(bin) }

  @index.object_count += 1
  @stream_size = end
  @digest +%= sorter.digest_of(hash, value)
  @last_hash = hash
  @last_name.clear()
  @last_name.extend(name)
}
