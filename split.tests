import ./disk { Device, SimulatedDisk }
import ./oneread { BlockRange, BudgetTooSmall, Index, Options }

with Device = SimulatedDisk {}

type Sixtyfourths = Int where 0 <= it <= 64
type FewPasses = Int where 1 <= it <= 3

fn build_names(names: [List<u8>], options: Options) -> Index {
  oneread.build(options, (edit builder) => {
    for name in names { builder.add(name, "x".repeat(10)) }
  })
}

fn numbers_below(end: Size) -> List<List<u8>> { List.filled_by(end, i => "{i}".into_bytes()) }

// Returns the names in some blocks of a store, from and to these 64ths of it.
fn names_in_part(count: Size, seed: u64, from: Size, to: Size) -> List<List<u8>> {
  var names = List<List<u8>>()
  with Device = SimulatedDisk {} {
    whole =
      build_names(numbers_below(count), Options { memory_budget: 8192, block_size: 128, seed })
    range = BlockRange {
      start: whole.block_count() * from / 64,
      end: whole.block_count() * to / 64,
    }

    whole.walk_blocks(range, (name, _) => {
      names.push(name)
      :go_on
    })
  }

  names
}

// The ticket would have a build fail sooner than give an index whose lookups read more.
fn reads_few_blocks(index: Index, names: [List<u8>]) -> Bool {
  names.sum(name => index.locate(name).end - index.locate(name).start) <= 3 * names.size
}

test "a store that's split from another is refused, or else has short reads" {
  names = names_in_part(70_000, 0, 0, 1)
  index = build_names(names, Options { memory_budget: 320, block_size: 128 }) catch _ { return }
  expect reads_few_blocks(index, names)
}

// Reads are longest at the least budget.
fn build_tightly(names: [List<u8>], seed: u64, passes: FewPasses) -> Index {
  options = Options { memory_budget: 0, block_size: 128, seed, passes }
  with Device = SimulatedDisk {} {
    build_names(names, options) catch BudgetTooSmall(refusal) {
      build_names(names, Options { ..options, memory_budget: refusal.needed })
    }
  }
}

test "no part of a store is built with long reads, and each builds with a seed of its own" (
  a: Sixtyfourths,
  b: Sixtyfourths,
  seed: u64,
  passes: FewPasses,
) {
  names = names_in_part(10_000, seed, min(a, b), max(a, b))
  expect reads_few_blocks(build_tightly(names, seed +% 1, passes), names)

  // The ticket leaves smaller parts alone.
  index = build_tightly(names, seed, passes) catch _ { return }
  expect names.size < 1000 or reads_few_blocks(index, names)
}
