import xxh
import ./disk { Device, DeviceError, SimulatedDisk }
import ./helpers { Objects, SourceBroke, build_from, walked }
import ./oneread {
  BlockRange, BudgetTooSmall, Builder, DuplicateName, Index, Options, PassCount, SourceChanged,
}
import ./plain { plain_disk }
import ./test/support { least_budget }

with Device = SimulatedDisk {}

type Sixtyfourths = Int where 0 <= it <= 64
type SeveralPasses = Int where 1 <= it <= 9

const default_options = Options { memory_budget: 4096 }

fn add_names(edit builder: Builder, names: [List<u8>]) {
  for name in names { builder.add(name, "x".repeat(10)) }
}

fn build_names(names: [List<u8>], options: Options) -> Index {
  oneread.build(options, (edit builder) => add_names(edit builder, names))
}

fn numbers_below(end: Size) -> List<List<u8>> { List.filled_by(end, i => "{i}".into_bytes()) }

// Returns the names in some blocks of a store, from and to these 64ths of it.
fn names_in_part(count: Size, seed: u64, from: Size, to: Size) -> List<List<u8>> {
  var names = List<List<u8>>()
  with Device = SimulatedDisk {} {
    whole =
      build_names(numbers_below(count), Options { memory_budget: 8192, block_size: 128, seed })
    range = BlockRange {
      start: whole.block_count() * from / 64,
      end: whole.block_count() * to / 64,
    }

    whole.walk_blocks(range, (name, _) => {
      names.push(name)
      :go_on
    })
  }

  names
}

fn reads_few_blocks(index: Index, names: [List<u8>]) -> Bool {
  names.sum(name => index.locate(name).end - index.locate(name).start) <= 3 * names.size
}

test "a store that's split from another is refused, and has short reads with another seed" {
  names = names_in_part(70_000, 0, 0, 1)
  options = Options { memory_budget: 320, block_size: 128 }
  expect build_names(names, options) fails UnevenHashes { seed: 0, .. }

  Device.bytes.clear()
  expect reads_few_blocks(build_names(names, Options { ..options, seed: 1 }), names)
}

// Reads are longest at the least budget.
fn build_tightly(names: [List<u8>], seed: u64, passes: PassCount) -> Index {
  options = Options { memory_budget: 0, block_size: 128, seed, passes }
  with Device = SimulatedDisk {} {
    memory_budget = least_budget(options, (edit builder) => add_names(edit builder, names))
    build_names(names, Options { ..options, memory_budget })
  }
}

test "no part of a store is built with long reads, and each builds with a seed of its own" (
  a: Sixtyfourths,
  b: Sixtyfourths,
  seed: u64,
  passes: SeveralPasses,
) {
  names = names_in_part(10_000, seed, min(a, b), max(a, b))
  expect reads_few_blocks(build_tightly(names, seed +% 1, passes), names)

  // A part of under 1,000 objects is never refused, however long its reads are.
  index = build_tightly(names, seed, passes) catch UnevenHashes(_) { return }
  expect names.size < 1000 or reads_few_blocks(index, names)
}

fn range_of(name: [u8], seed: u64) -> Int { Int(xxh.xxh64(name, seed) >> 58) }

fn in_lowest_ranges(count: Size, end: Size) -> List<List<u8>> {
  numbers_below(end).filter(name => range_of(name, 0) < count)
}

test "1,000 names that leave 16 ranges empty are refused, but build with another seed" {
  (names, passes) = (in_lowest_ranges(48, 1344), each(1, 3, 8, 100))
  expect names.size == 1000
  expect build_tightly(names, 0, passes) fails UnevenHashes { seed: 0, empty_ranges: 16 }
  expect build_tightly(names, 1, passes).object_count == 1000
}

test "999 names that leave 16 ranges empty build, and so do 1,000 that leave 15" {
  (used_ranges, end, count) = each((48, 1343, 999), (49, 1314, 1000))
  expect build_tightly(in_lowest_ranges(used_ranges, end), 0, each(1, 3, 8)).object_count == count
}

test "1,000 names in one range build once a few others leave only 15 ranges empty" {
  crowded = in_lowest_ranges(1, 61_153)
  expect crowded.size == 1000
  var objects: Objects = Map.of(crowded, name => (name, List<u8>()))
  for i in 0..96 { objects["a{i}".into_bytes()] = [] }
  expect build_from(objects, default_options) fails UnevenHashes { seed: 0, empty_ranges: 16 }

  Device.bytes.clear()
  objects[copy "a96".bytes] = []
  expect build_from(objects, default_options).object_count == 1097
}

test "a build is refused just when a plain count of its empty ranges says so" (
  left_out: List<Sixtyfourths>,
  seed: u64,
  passes: SeveralPasses,
) {
  // A fifth of the ranges are always left out, to bring both counts near their limits.
  names = numbers_below(1400).filter(name => {
    range = range_of(name, seed)
    range % 5 != 1 and not left_out.has(range)
  })

  empty_ranges = 64 - Set.of(names.map(name => range_of(name, seed))).size
  if names.size >= 1000 and empty_ranges >= 16 {
    expect build_tightly(names, seed, passes) fails UnevenHashes(refusal)
      and refusal == UnevenHashes { seed, empty_ranges }
  } else {
    expect build_tightly(names, seed, passes).object_count == names.size
  }
}

test "a name that's added 1,000 times is refused as a duplicate, and not as uneven" {
  names = List.filled(1000, copy "owl".bytes)
  expect build_names(names, Options { ..default_options, passes: each(1, 8) }) fails DuplicateName {
    ..,
  }
}

test "any other failure comes before the refusal of uneven hashes, even in the last pass" {
  (names, options) = (in_lowest_ranges(48, 1344), Options { ..default_options, passes: 2 })
  match each(0..4) {
    0 => expect build_names(names, Options { memory_budget: 0 }) fails BudgetTooSmall { .. }
    1 => {
      Device.bytes.push(0)
      expect build_names(names, options) fails DeviceError.failed(_)
    }
    2 => {
      var pass = 0
      expect oneread.build(options, (edit builder) => {
        for name in names { builder.add(name, "{pass}") }
        pass += 1
      }) fails SourceChanged {}
    }
    else => {
      var pass = 0
      expect oneread.build(options, (edit builder) => {
        for name in names { builder.add(name, "") }
        pass += 1
        if pass == 2 { fail SourceBroke {} }
      }) fails SourceBroke {}
    }
  }
}

test "an uneven store from an earlier version still recovers, loads and walks" {
  names = in_lowest_ranges(48, 1344)
  value = "x".repeat(200).into_bytes()
  Device.bytes = plain_disk(Map.of(names, name => (name, value)), 4096, 0)
  index = Index.from_bytes(oneread.recover(default_options, Device.bytes.size).to_bytes())
  for name in names { expect index.get(name) == value }
  expect walked(index).size == 1000
}
