import random
import sim
import tasks
import xxh
import ./disk { Device, DeviceError, SimulatedDisk }
import ./helpers {
  Objects, SmallBlock, Tape, birds, build_birds, build_from, build_large, build_other_birds, walked,
}
import ./oneread { BlockRange, DamagedBlock, Index, Options }

with Device = SimulatedDisk {}

// Returns the names that a walk gave, and the damaged block that it failed at, if any.
fn names_in(index: Index, start: Size, end: Size) -> (List<Text>, Size?) {
  var names = List<Text>()
  index.walk_blocks(BlockRange { start, end }, (name, _) => {
    names.push(name.utf8_lossy())
    :go_on
  }) catch DamagedBlock(damaged) {
    return (names, damaged.block)
  }

  (names, none)
}

test "a whole walk gives the birds in the disk's order, in one read" {
  expect walked(build_birds()) == birds
  expect Device.bytes_read == 248 and Device.read_count == 1
}

test "a walk can be stopped" {
  var names = List<Text>()
  build_birds().walk((name, _) => {
    names.push(name.utf8_lossy())
    if names.size == 2 { :stop } else { :go_on }
  })

  expect names == ["owl", "heron"]
}

test "a walk of an empty store gives nothing and reads nothing" {
  index = oneread.build(Options { memory_budget: 1024 }, (edit _) => {})
  index.walk((_, _) => panic("there are no objects"))
  expect Device.read never called
}

test "a walk of a range gives the birds that begin in it" {
  index = build_birds()
  cases: List<(Size, Size, List<Text>, Int)> = [
    (0, 1, ["owl", "heron"], 64),
    (1, 2, ["tern"], 64),
    (2, 3, ["wren", ""], 64),
    (3, 4, ["swan"], 152),
    (4, 8, [], 120),
    (2, 100, ["wren", "", "swan"], 184),
    (3, 3, [], 0),
    (8, 9, [], 0),
    (1 << 56, 1 << 56, [], 0),
  ]

  (start, end, names, bytes_read) = cases[each(0..9)]
  expect names_in(index, start, end) == (names, none)
  expect Device.bytes_read == bytes_read and (Device.read_count == 0) == (bytes_read == 0)
}

test "a walk gives the birds before a damaged block, and another can start after it" {
  index = build_birds()
  Device.bytes[75] ^= 1
  expect names_in(index, 0, 8) == (["owl", "heron"], 2)
  expect names_in(index, 3, 8) == (["swan"], none)
  expect names_in(index, 0, 1) == (["owl", "heron"], none)
}

test "a damaged block after the range fails the walk, if the last bird has a byte there" {
  index = build_birds()
  Device.bytes[170] ^= 1
  expect names_in(index, 0, 4) == (["owl", "heron", "tern", "wren", ""], 5)
  expect names_in(index, 6, 8) == ([], none)
}

data Startled { name: Text }

test "the visitor's own failure passes through, and ends the walk" {
  expect build_birds().walk((name, _) => fail Startled { name: name.utf8_lossy() }) fails Startled {
    name: "owl",
  }
}

test "a walk's visitor can look names up" {
  index = build_birds()
  var count = 0
  index.walk((name, value) => {
    expect index.get("swan") == copy "x".repeat(100).bytes and index.get(name) == copy value
    count += 1
    :go_on
  })

  expect count == 6
}

test "a failed read fails the walk, and isn't retried" {
  index = build_birds()
  Device.read.answer_next(:failed("unplugged"))
  expect names_in(index, 0, 8) fails DeviceError.failed("unplugged")
  expect Device.read.calls.size == 1
}

test "tasks walk one store at once, and a fault only ever fails a walk" {
  index = build_birds()
  expected: List<List<Text>> = [["owl", "heron"], ["tern"], ["wren", ""], ["swan"]]
  simulate(() => tasks.each_index(4, block => {
    given = names_in(index, block, block + 1) catch DeviceError(_) { return }
    expect given == (expected[block], none)
  }))
}

// An object, and the first and last blocks that have a byte of its record.
data Placed { name: List<u8>, value: List<u8>, first_block: Int, last_block: Int }

fn plain_places(objects: Objects, options: Options) -> List<Placed> {
  var places = List<Placed>(), position = 0
  for name in objects.keys().sorted_by(name => (xxh.xxh64(name, options.seed), name[..])) {
    value = objects.get(name) else panic("it's one of the keys")
    first_block = position / (options.block_size - 8)
    for size in [name.size, value.size] {
      position += max(u64(size).bit_width(), 1).ceil_div(7) + size
    }

    last_block = (position - 1) / (options.block_size - 8)
    places.push(Placed { name, value, first_block, last_block })
  }

  places
}

// Walks a range, and compares its objects, its failure and its reads with what `places` calls for.
fn check_walk(index: Index, places: [Placed], range: BlockRange, block_size: Size, damaged: Int?) {
  in_range = places.filter(one => range.start <= one.first_block < range.end)
  end = max(min(range.end, index.block_count()), (in_range.last()?.last_block else -1) + 1)
  expected_failure = if damaged is some(block) and range.start <= block < end {
    damaged
  } else {
    none
  }

  expected = in_range.filter(one => one.last_block < (expected_failure else end))

  start_offset = min(range.start * block_size, index.disk_size())
  var tape = Tape { bytes: Device.bytes, offset: start_offset }, count = 0, failure: Int? = none
  with Device = edit tape {
    index.walk_blocks(range, (name, value) => {
      expect count < expected.size
        and name == expected[count].name
        and value == expected[count].value
      count += 1
      :go_on
    }) catch DamagedBlock(found) {
      failure = found.block
    }
  }

  expect count == expected.size and failure == expected_failure
  end_offset = min(end * block_size, index.disk_size())
  expect tape.offset <= end_offset and (tape.offset == end_offset or failure is not none)
  if range.start == 0 and range.end >= index.block_count() {
    expect tape.read_count <= index.disk_size() / (1 << 20) + 1
  }
}

test "a walk of any range agrees with a plain list, whether or not a byte is damaged" (
  objects: Objects,
  block_size: SmallBlock,
  seed: u64,
  skipped: u16,
  count: u8,
  position: u16?,
) {
  options = Options { memory_budget: 1 << 20, block_size, seed }
  index = build_from(objects, options)
  var damaged: Int? = none
  if position is some(drawn) and index.disk_size() > 0 {
    Device.bytes[Int(drawn) % index.disk_size()] ^= 0x10
    damaged = Int(drawn) % index.disk_size() / block_size
  }

  places = plain_places(objects, options)
  start = Int(skipped) % (index.block_count() + 2)
  check_walk(index, places, BlockRange { start, end: start + count }, block_size, damaged)
  check_walk(index, places, BlockRange { start: 0, end: 1 << 56 }, block_size, damaged)
}

test "a walk of one block agrees with a plain list, when records' sizes are cut between blocks" {
  var objects = Objects()
  for i, size in [0, 1, 127, 128, 130, 300] {
    objects[List.filled(size, u8(i))] = List.filled(300 - size, u8(i))
  }

  options = Options { memory_budget: 4096, block_size: each(9, 10, 11) }
  index = build_from(objects, options)
  places = plain_places(objects, options)
  for one in places {
    for start in one.first_block..one.first_block + 3 {
      check_walk(index, places, BlockRange { start, end: start + 1 }, options.block_size, none)
    }
  }
}

// About 5 MB, with one object that takes several reads.
fn megabytes_of_objects() -> Objects {
  var rng = random.new(1), objects = Objects()
  for i in 0..200 { objects["{i}".into_bytes()] = rng.bytes(rng.below(20_000)) }
  objects[copy "film".bytes] = rng.bytes(3_000_000)
  objects
}

test "a walk of several reads agrees with a plain list, and a whole one reads once for each MiB" {
  objects = megabytes_of_objects()
  options = Options { memory_budget: 4096, block_size: each(4096, 700_001, 1_500_000, 1 << 32) }
  index = build_from(objects, options)
  places = plain_places(objects, options)
  whole = BlockRange { start: 0, end: index.block_count() }
  check_walk(index, places, whole, options.block_size, none)

  film = places.first_where(one => one.name == "film".bytes) else panic("it's stored")
  start = film.first_block
  check_walk(index, places, BlockRange { start, end: start + 1 }, options.block_size, none)

  Device.bytes[4_500_000] ^= 1
  check_walk(index, places, whole, options.block_size, 4_500_000 / options.block_size)
}

test "a read that fails partway through a walk fails it, and isn't retried" {
  index = build_from(megabytes_of_objects(), Options { memory_budget: 4096 })
  expect index.walk((_, _) => {
    Device.bytes.clear()
    :go_on
  }) fails DeviceError.failed(_)

  expect Device.read.calls.size == 2
}

test "a walk of a store that's cut short gives its first read's objects, and a range gives more" {
  index = build_large()
  all = walked(index).map(((name, _)) => name)
  _ = Device.bytes.pop()
  var names = List<Text>()
  expect index.walk((name, _) => {
    names.push(name.utf8_lossy())
    :go_on
  }) fails DeviceError.failed(_)

  expect names == all[..5060]
  (in_range, damaged) = names_in(index, 256, 302)
  expect in_range.size == 909 and damaged is none
}

test "each walk that starts in a stretch of damage gets one block further" {
  index = build_large()
  for block in 10..13 { Device.bytes[block * 4096 + 100] ^= 1 }
  cases: List<(Size, Size, Size?)> = [(0, 197, 10), (11, 0, 11), (12, 0, 12), (13, 5743, none)]
  for (start, count, expected_failure) in cases {
    (names, failure) = names_in(index, start, 304)
    expect names.size == count and failure == expected_failure
  }
}

test "a walk gives nothing from another store's disk" {
  index = with Device = SimulatedDisk {} { build_birds() }
  _ = build_other_birds()
  expect names_in(index, 0, 8) == ([], 0)
}

test "walks of two stores can be the source of a build on a third device" {
  var first = SimulatedDisk {}, second = SimulatedDisk {}, direct = SimulatedDisk {}
  bird_index = with Device = edit first { build_birds() }
  dodo_index = with Device = edit second {
    oneread.build(
      Options { memory_budget: 1024, seed: 7 },
      (edit builder) => builder.add("dodo", "gone"),
    )
  }

  options = Options { memory_budget: 1024, block_size: 32, passes: 3 }
  merged = oneread.build(options, (edit builder) => {
    with Device = edit first {
      bird_index.walk((name, value) => {
        if name != "wren".bytes { builder.add(name, value) }
        :go_on
      })
    }

    with Device = edit second {
      dodo_index.walk((name, value) => {
        builder.add(name, value)
        :go_on
      })
    }
  })

  expected = with Device = edit direct {
    oneread.build(options, (edit builder) => {
      for (name, value) in birds {
        if name != "wren" { builder.add(name, value) }
      }

      builder.add("dodo", "gone")
    })
  }

  expect Device.bytes == direct.bytes and merged.to_bytes() == expected.to_bytes()
  expect merged.object_count == 6
}
