// Builds an index: sorts the objects, packs them on the device, and notes each block's first bin.

part of oneread

pub data Options {
  memory_budget: Size,  // The most bytes of memory that the index may keep.
  block_size: BlockSize = 4096,
  seed: u64 = 0,  // Chooses the hash that puts names in bins.
}

// Collects the objects of a build.
pub type Builder { seed: u64, census: Census, sorter: Sorter }

// What's known of the objects as a whole. The digest covers their names and sizes, which decide the
// layout, and doesn't depend on their order.
data Census { object_count: Size = 0, stream_size: Size = 0, digest: u64 = 0 }

pub fn Builder.add(edit self, name: [u8], value: [u8]) {
  hash = sorter.hash_of(name, @seed)
  size = record.size_of(name, value)
  @census.object_count += 1
  @census.stream_size += size
  @census.digest +%= splitmix.mix(hash +% u64(size))
  @sorter.add(name, value)
}

// Writes the objects that `source` adds to an empty device, and returns their index. If this fails,
// discard whatever the device was given.
pub fn build<E>(options: Options, source: fn(edit Builder) fails E) -> Index
    fails E | BudgetTooSmall | DuplicateName | DeviceError uses Device {
  claim if succeeds { result.memory_size() <= options.memory_budget }

  var builder = Builder { seed: options.seed, census: Census {}, sorter: Sorter.new(options.seed) }
  source(edit builder)

  census = builder.census
  layout = Layout {
    block_size: options.block_size,
    stream_size: census.stream_size,
    salt: u32.wrap(census.digest),
  }

  var index = Index.new(layout, census.object_count, options.memory_budget, options.seed)
  var packer = Packer.new(layout), packed = List<u8>(), written: Size = 0
  builder.sorter.drain(records => {
    packed.clear()
    packer.pack(records, edit packed, name => index.add_block(name))
    if not packed.is_empty() { disk.append(written, packed) }
    written += packed.size
  })

  index
}
