import ./disk { Device, SimulatedDisk }
import ./oneread { BlockRange, Index, Options }

with Device = SimulatedDisk {}

fn build_names(names: [List<u8>], options: Options) -> Index {
  oneread.build(options, (edit builder) => {
    for name in names { builder.add(name, "x".repeat(10)) }
  })
}

fn numbers_below(end: Size) -> List<List<u8>> { List.filled_by(end, i => "{i}".into_bytes()) }

// Returns the names in some blocks of a store, from and to these 64ths of it.
fn names_in_part(count: Size, seed: u64, from: Size, to: Size) -> List<List<u8>> {
  var names = List<List<u8>>()
  with Device = SimulatedDisk {} {
    whole =
      build_names(numbers_below(count), Options { memory_budget: 8192, block_size: 128, seed })
    range = BlockRange {
      start: whole.block_count() * from / 64,
      end: whole.block_count() * to / 64,
    }

    whole.walk_blocks(range, (name, _) => {
      names.push(name)
      :go_on
    })
  }

  names
}

// The ticket would have a build fail sooner than give an index whose lookups read more.
fn reads_few_blocks(index: Index, names: [List<u8>]) -> Bool {
  names.sum(name => index.locate(name).end - index.locate(name).start) <= 3 * names.size
}

test "a store that's split from another is refused, or else has short reads" {
  names = names_in_part(70_000, 0, 0, 1)
  index = build_names(names, Options { memory_budget: 320, block_size: 128 }) catch _ { return }
  expect reads_few_blocks(index, names)
}
