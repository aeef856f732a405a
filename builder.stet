// Builds an index: sorts the objects, packs them on the device, and notes each block's first bin.

part of oneread

// About how many bytes of records are packed and written at a time.
const write_size = 8 << 20

pub type PassCount = Size where it >= 1

pub data Options {
  memory_budget: Size,  // The most bytes of memory that the index may keep.
  block_size: BlockSize = 4096,
  seed: u64 = 0,          // Chooses the hash that puts names in bins.
  passes: PassCount = 1,  // With n passes, a build holds about 1/n of the objects at a time.
}

// A later pass didn't add the same objects as the first did.
pub data SourceChanged {}

SourceChanged is Shown {
  fn text(self) -> Text { "the objects changed between passes of the build" }
}

// Collects the objects of one pass.
pub type Builder { sorter: Sorter }

pub fn Builder.add(edit self, name: [u8], value: [u8]) { @sorter.add(name, value) }

// Writes the objects that `source` adds to an empty device, and returns their index. `source` is
// called once for each pass, and has to add the same objects each time, in any order. If the build
// fails, discard whatever it wrote.
pub fn build<E>(options: Options, source: fn(edit Builder) fails E) -> Index
    fails E | BudgetTooSmall | DuplicateName | SourceChanged | DeviceError uses Device {
  claim if succeeds { result.memory_size() <= options.memory_budget }

  var builder = collect(options, 0, source)
  census = builder.sorter.census()
  contents = builder.sorter.contents()
  digest = contents.kept +% contents.in_later_shares
  layout = Layout {
    block_size: options.block_size,
    stream_size: census.stream_size,
    salt: u32.wrap(digest),
  }

  var index = Index.new(layout, census.object_count, options.memory_budget, options.seed)
  var packer = Packer.new(layout), written_digest: u64 = 0
  for pass in 0..options.passes {
    if pass > 0 { builder = collect(options, pass, source) }
    if builder.sorter.census() != census { fail SourceChanged {} }
    written_digest +%= builder.sorter.contents().kept

    // Each partition is freed once it has been written.
    for sorted in take replace(edit builder.sorter, Sorter.new(0)).finish() {
      batches = sorted.batches()
      per_write = max(batches.size / (1 + sorted.records.size / write_size), 16)
      for some_batches in batches.chunks(per_write) {
        for owner in packer.pack(sorted.records, some_batches, options.seed) {
          index.add_blocks(owner.key, owner.count)
        }

        (offset, packed) = packer.completed()
        if not packed.is_empty() { disk.append(offset, packed) }
      }
    }
  }

  // The salt has to stand for the values that were written, and not just those of the first pass.
  if written_digest != digest { fail SourceChanged {} }
  index
}

fn collect<E>(options: Options, pass: Size, source: fn(edit Builder) fails E) -> Builder fails E {
  share = Share { number: pass, count: options.passes }
  var builder = Builder { sorter: Sorter.new(options.seed, share) }
  source(edit builder)
  builder
}
