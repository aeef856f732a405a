// Builds an index: sorts the objects, packs them on the device, and notes each block's first bin.

part of oneread

pub type PassCount = Size where it >= 1

pub data Options {
  memory_budget: Size,  // The most bytes of memory that the index may keep.
  block_size: BlockSize = 4096,
  seed: u64 = 0,          // Chooses the hash that puts names in bins.
  passes: PassCount = 1,  // With n passes, a build holds about 1/n of the objects at a time.
  // Any bytes, which the index keeps within its budget, and the disk doesn't.
  label: List<u8> = [],
}

// A later pass didn't add the same objects as the first did.
pub data SourceChanged {}

SourceChanged is Shown {
  fn text(self) -> Text { "the objects changed between passes of the build" }
}

// Collects the objects of one pass.
pub type Builder { sorter: Sorter }

pub fn Builder.add(edit self, name: [u8], value: [u8]) {
  claim @added() == (old self).added() + [Object { name, value }]

  @sorter.add(name, value)
}

internal spec fn Builder.added(self) -> List<Object> { @sorter.added }

// Each object is in both lists the same number of times.
internal spec fn has_same_objects(a: [Object], b: [Object]) -> Bool {
  every object: Object { a.count_of(object) == b.count_of(object) }
}

// Each pass so far has added just these objects, in any order.
internal spec fn source_added(objects: [Object]) -> Bool {
  every collect(_, _, _) returned builder { has_same_objects(builder.added(), objects) }
}

// The objects' records, a header for each block, and not a byte more.
spec fn unpadded_size(objects: [Object], block_size: BlockSize) -> Int {
  opaque
  stream_size = total_size(objects)
  stream_size + 8 * stream_size.ceil_div(block_size - 8)
}

// Writes the objects that `source` adds to an empty device, and returns their index. `source` is
// called once for each pass, and has to add the same objects each time, in any order. If the build
// fails, discard whatever it wrote.
pub fn build<E>(options: Options, source: fn(edit Builder) fails E) -> Index
    fails E | BudgetTooSmall | DuplicateName | SourceChanged | UnevenHashes | DeviceError
    uses Device {
  claim if succeeds { result.label == options.label }
  claim if succeeds { result.memory_size() <= options.memory_budget }
  claim if succeeds {
    result.memory_budget == options.memory_budget and result.has_most_bins()
  }

  // The index is for the bytes that were written, which hold the source's objects and no others.
  claim if succeeds {
    any store: Store {
      result.is_for(store) and store.disk == appended() and every objects: List<Object> {
        if source_added(objects) { has_same_objects(store.objects, objects) }
      }
    }
  }

  // No padding.
  claim every objects: List<Object> {
    if succeeds and source_added(objects) {
      appended().size == unpadded_size(objects, options.block_size)
    }
  }

  // Each write goes where the last one ended, and none of them failed.
  claim before Device.append(offset, _) { offset == appended().size }
  claim if succeeds { all_appends_worked() }

  // The build itself never reads, though its source may walk another store.
  claim Device.read never called except [source]

  var first = collect(options, 0, source)
  census = first.sorter.census()
  contents = first.sorter.contents()
  digest = contents.kept +% contents.in_later_shares
  layout =
    Layout.new(options.block_size, census.stream_size, u32.wrap(digest)) else record.too_large()
  index = Index.new(layout, census.object_count, options)
  var writer = Writer { index, packer: Packer.new(layout), spread: Spread.new() }
  var written_digest = contents.kept
  spec first_added = first.added()
  writer.write_share(take first.sorter)
  proof next_share_is_gained([], writer.packer.objects, first_added, options, 0)
  for pass in 1..options.passes {
    invariant writer.index.setup() == options.setup(layout)
    invariant writer.packer.output == appended() and all_appends_worked()
    invariant are_below(writer.packer.objects, options.seed, options.passes, pass * partition_count)
    invariant every objects: List<Object> {
      if source_added(objects) { has_shares(writer.packer.objects, objects, options, pass) }
    }

    var later = collect(options, pass, source)
    if later.sorter.census() != census { fail SourceChanged {} }
    written_digest +%= later.sorter.contents().kept
    spec (before, added) = (writer.packer.objects, later.added())
    writer.write_share(take later.sorter)
    proof next_share_is_gained(before, writer.packer.objects, added, options, pass)
  }

  // The salt has to stand for the values that were written, and not just those of the first pass.
  if written_digest != digest or not writer.packer.is_finished() { fail SourceChanged {} }

  // This comes last, since another seed would mend no other failure.
  writer.spread.check(census.object_count, options.seed)
  proof writer.index.is_filled_for(Store {
    objects: writer.packer.objects,
    disk: writer.packer.output,
  })

  proof same_objects_fill_disk(writer.packer.objects, writer.packer.output, layout)
  prove every objects: List<Object> {
    if source_added(objects) { has_same_objects(writer.packer.objects, objects) }
  }

  take writer.index
}

fn collect<E>(options: Options, pass: Size, source: fn(edit Builder) fails E) -> Builder
    fails E | SourceChanged {
  require pass < options.passes
  claim if succeeds {
    result.sorter.seed == options.seed
      and result.sorter.share == Share { number: pass, count: options.passes }
  }

  share = Share { number: pass, count: options.passes }
  var builder = Builder { sorter: Sorter.new(options.seed, share) }
  source(edit builder)

  // A source could swap its builder for one that it kept from another pass or another build.
  if builder.sorter.seed != options.seed or builder.sorter.share != share { fail SourceChanged {} }
  builder
}
