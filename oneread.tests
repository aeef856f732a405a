import bytes
import random
import sim
import tasks
import xxh
import ./disk { Device, DeviceError, SimulatedDisk }
import ./helpers {
  FewPasses, Objects, SmallBlock, SourceBroke, bird_options, build_birds, build_from,
  colliding_names, is_right_in_one_read, least_budget_for, roomy, sample,
}
import ./plain { plain_disk }

with Device = SimulatedDisk {}

test "an index answers as a Map does" (
  objects: Objects,
  others: List<List<u8>>,
  block_size: SmallBlock,
  spare_memory: u8,
  seed: u64,
  passes: FewPasses,
) {
  memory_budget = least_budget_for(objects, block_size) + spare_memory
  index = build_from(objects, Options { memory_budget, block_size, seed, passes })
  expect index.object_count == objects.size and index.memory_size() <= memory_budget
  for name in objects.keys() + others { expect is_right_in_one_read(index, objects, name) }
}

test "thousands of objects come back, with small and large blocks and budgets" {
  objects = sample(2000)
  block_size = each(9, 64, 4096, 1 << 32)
  memory_budget = least_budget_for(objects, block_size) * each(1, 3)
  index = build_from(objects, Options { memory_budget, block_size })
  for name, _ in objects {
    expect is_right_in_one_read(index, objects, name)
    expect is_right_in_one_read(index, objects, concat([name, "?"]))
  }
}

test "an object that spans hundreds of blocks takes one read" {
  var objects = sample(1000), rng = random.new(2)
  objects[copy "film".bytes] = rng.bytes(1_000_000)
  index = build_from(objects, Options { memory_budget: 512 })
  expect index.get("film") == objects.get("film".bytes)
  expect Device.read_count == 1 and Device.bytes_read <= 247 * 4096
}

test "objects that end exactly where their blocks do come back in one read" {
  var objects = Objects()
  value = List.filled(each(28, 56, 112) - 5, u8(1))
  for i in 100..400 { objects["{i}".into_bytes()] = value }
  index = build_from(objects, roomy)
  for name, _ in objects { expect is_right_in_one_read(index, objects, name) }
}

test "an absent name gets nothing, even if a stored name has the same hash" {
  index = build(roomy, (edit builder) => {
    builder.add(colliding_names[0], "first")
    builder.add(colliding_names[1], "second")
  })

  expect index.get(colliding_names[0]) == copy "first".bytes
  expect index.get(colliding_names[1]) == copy "second".bytes
  expect index.get(colliding_names[2]) is none
}

test "an empty name and an empty value are stored like any other" {
  index = build(roomy, (edit builder) => builder.add("", ""))
  expect index.get("") == List<u8>() and index.get("a") is none
}

test "an index of no objects never reads" {
  index = build_from(Objects(), roomy)
  expect index.get("") is none and index.block_count() == 0
  expect Device.bytes.is_empty() and Device.read_count == 0
}

test "an index tells its block size and seed" {
  index = build_birds(Options { ..bird_options, seed: 7 })
  expect index.block_size() == 32 and index.seed == 7
}

test "the disk holds only names, values, their sizes and a header for each block" {
  objects = sample(500)
  index = build_from(objects, roomy)
  stream_size =
    objects.map((name, value) => 2 + Int(value.size > 127) + name.size + value.size).sum()
  expect index.block_count() == stream_size.ceil_div(56)
  expect Device.bytes.size == stream_size + 8 * index.block_count()
  expect Device.bytes.size == index.disk_size()
}

test "the runtime agrees that the index fits its budget" {
  objects = sample(each(0, 1, 3000))
  memory_budget = least_budget_for(objects, 16) + each(0, 1, 5000)
  index = build_from(objects, Options { memory_budget, block_size: 16 })
  expect bytes.memory_size(index) is some(measured) and measured <= index.memory_size()
  expect index.memory_size() <= memory_budget
}

test "a byte for each block keeps a miss near one block" {
  index = build_from(sample(10_000), Options { memory_budget: 1400, block_size: 512 })
  for i in 0..2000 { expect index.get("absent {i}") is none }
  expect index.block_count() > 1000 and Device.bytes_read < 2100 * 512
}

test "a build refuses a budget that's too small before it writes anything" {
  objects = sample(100)
  options = Options { ..roomy, memory_budget: least_budget_for(objects, roomy.block_size) - 1 }
  expect build_from(objects, options) fails BudgetTooSmall { .. }
  expect Device.bytes.is_empty()
}

test "a duplicate name fails the build" {
  expect build(roomy, (edit builder) => {
    for value in ["1", "2"] { builder.add("heron", value) }
  }) fails DuplicateName { .. }
}

test "a duplicate is found in whichever pass has it, even if its values are equal" {
  repeated_name = "{each(0..6)}"
  expect build(Options { ..roomy, passes: 3 }, (edit builder) => {
    for i in 0..6 { builder.add("{i}", "same") }
    builder.add(repeated_name, "same")
  }) fails DuplicateName { name } and name == repeated_name.bytes
}

test "a source's own failure passes through the build" {
  expect build(roomy, (edit _) => fail SourceBroke {}) fails SourceBroke {}
}

test "a second build can't spoil a disk that's in use" {
  objects = sample(20)
  index = build_from(objects, roomy)
  expect build_from(sample(30, seed: 2), roomy) fails DeviceError.failed(_)
  for name, _ in objects { expect is_right_in_one_read(index, objects, name) }
}

test "an index refuses another index's disk" {
  stale = with Device = SimulatedDisk {} { build_from(sample(5), roomy) }
  _ = build_from(sample(100), roomy)
  expect stale.get("object 1") fails DamagedBlock { .. }
}

test "a block is refused if it's from a store that differs only in its values" {
  options = Options { ..roomy, block_size: 16, passes: each(1, 2, 5) }
  var ours = SimulatedDisk {}, theirs = SimulatedDisk {}
  index = with Device = edit ours {
    build(options, (edit builder) => builder.add("k", "a".repeat(20)))
  }

  _ = with Device = edit theirs {
    build(options, (edit builder) => builder.add("k", "b".repeat(20)))
  }

  ours.bytes[16..32].copy_from(theirs.bytes[16..32])
  with Device = edit ours { expect index.get("k") fails DamagedBlock { block: 1 } }
}

test "one changed byte in a value of any size changes the salt, which the passes don't" {
  var objects = sample(20), value = List.filled(each(1, 100, 1_100_000), u8(0))
  options = Options { ..roomy, block_size: 4096, passes: each(2, 3) }
  name = "changed {each(0..3)}".into_bytes()
  objects[name] = value
  before = salt_of(objects, options)
  expect before == salt_of(objects, Options { ..options, passes: 1 })

  value[value.size - 1] = 1
  objects[name] = value
  expect salt_of(objects, options) != before
}

fn salt_of(objects: Objects, options: Options) -> u32 {
  with Device = SimulatedDisk {} { build_from(objects, options).layout.salt }
}

test "a damaged byte fails some lookups, and misleads none" (position: u16) {
  objects = sample(30)
  var simulated = SimulatedDisk {}, failures = 0
  index = with Device = edit simulated { build_from(objects, roomy) }
  simulated.bytes[Int(position) % simulated.bytes.size] ^= 0x10
  with Device = edit simulated {
    for name, value in objects {
      found = index.get(name) catch DamagedBlock(_) {
        failures += 1
        continue
      }

      expect found == value
    }
  }

  expect failures > 0
}

test "tasks share an index, and a fault never gives one a wrong answer" {
  objects = sample(6)
  simulate(() => {
    index = build_from(objects, roomy) catch DeviceError(_) { return }
    tasks.each_index(8, i => {
      name = "object {i}"
      found = index.get(name) catch DeviceError(_) { return }
      expect found == objects.get(name.bytes)
    })
  })
}

test "a failed read fails a lookup, and isn't repeated or taken for a miss" {
  index = build_from(sample(5), roomy)
  Device.read.answer_next(:failed("unplugged"))
  expect index.get("object 1") fails DeviceError.failed("unplugged")
  expect Device.read.calls.size == 1
}

test "the disk is the same, whatever the passes and the order of the objects" {
  objects = sample(1000)
  var in_one_pass = SimulatedDisk {}, names = objects.keys(), rng = random.new(3)
  _ = with Device = edit in_one_pass { build_from(objects, roomy) }
  index = build(Options { ..roomy, passes: each(1, 2, 7) }, (edit builder) => {
    rng.shuffle(edit names)
    for name in names {
      builder.add(name, objects.get(name) else panic("it's one of the keys"))
    }
  })

  expect Device.bytes == in_one_pass.bytes
  for name in names { expect is_right_in_one_read(index, objects, name) }
}

test "the disk has the bytes that a plain builder writes" (
  objects: Objects,
  block_size: SmallBlock,
  seed: u64,
) {
  _ = build_from(objects, Options { ..roomy, block_size, seed })
  expect Device.bytes == plain_disk(objects, block_size, seed)
}

test "thousands of objects get a plain builder's bytes, in small and large blocks" {
  objects = sample(3000)
  block_size = each(9, 64, 4096, 1 << 32)
  _ = build_from(objects, Options { ..roomy, block_size, passes: each(1, 3) })
  expect Device.bytes == plain_disk(objects, block_size, 0)
}

test "a source that changes between passes fails the build" {
  first: List<(Str, Str)> = [("a", "1"), ("b", "22")]
  later: List<List<(Str, Str)>> = [
    [("a", "1")],
    [("a", "1"), ("b", "22"), ("c", "")],
    [("a", "1"), ("c", "22")],
    [("a", "22"), ("b", "1")],
  ]

  second = later[each(0..4)]
  var is_first = true
  expect build(Options { ..roomy, passes: 2 }, (edit builder) => {
    for (name, value) in if is_first { first } else { second } { builder.add(name, value) }
    is_first = false
  }) fails SourceChanged {}
}

// The census has only the sum of each object's hash and size. These names hash to 2^63 - 1 and
// 2^64 - 1, and then to 2^63 and 2^64 - 2, so the first object moves to the second pass's share.
test "a source that changes fails the build, even if it's crafted to keep the same census" {
  passes: List<List<(u64, Str)>> = [
    [(0x845f_4a09_0fd2_fb35, "x"), (0xf873_1319_cf89_371e, "")],
    [(0x2e9e_2b79_67a5_d0d3, ""), (0x44c1_483c_1e93_b471, "x")],
  ]

  var pass = 0
  expect build(Options { ..roomy, passes: 2 }, (edit builder) => {
    for (name, value) in passes[pass] { builder.add(name.le_bytes(), value) }
    pass += 1
  }) fails SourceChanged {}
}

test "a value that changes before its pass fails the build, even if its size is the same" {
  var pass = 0
  expect build(Options { ..roomy, passes: 2 }, (edit builder) => {
    for i in 0..20 { builder.add("{i}", "{pass}") }
    pass += 1
  }) fails SourceChanged {}
}

test "a source that swaps in a builder from another pass or build fails the build" {
  var kept: Builder? = none
  _ = with Device = SimulatedDisk {} {
    build(Options { ..roomy, seed: each(0, 1), passes: 2 }, (edit builder) => {
      for i in 0..100 { builder.add("{i}", "") }
      kept = builder
    })
  }

  expect build(roomy, (edit builder) => {
    builder = copy kept else panic("it was kept")
  }) fails SourceChanged {}

  expect Device.bytes.is_empty()
}

fn plain_bin(name: [u8], bin_count: Size) -> Int { Int((i128(xxh.xxh64(name)) * bin_count) >> 64) }

test "a lookup reads just the blocks that a plain list of first bins calls for" {
  objects = sample(300)
  index = build_from(objects, Options { ..roomy, memory_budget: each(512, 4096) })

  // The model has the bin of every byte, and a block has 56 of those.
  var byte_bins = List<Int>()
  for name, value in objects {
    size = 2 + Int(value.size > 127) + name.size + value.size
    byte_bins.grow_by(size, plain_bin(name, index.bin_count()))
  }

  byte_bins.sort()
  first_bins = byte_bins.chunks(56).map(block => block[0])
  for i in 0..600 {
    name = "object {i}"
    bin = plain_bin(name, index.bin_count())
    start = first_bins.find_last_where(first => first < bin) else 0
    end = first_bins.count(first => first <= bin)
    expect index.locate(name) == BlockRange { start, end }

    bytes_before = Device.bytes_read
    _ = index.get(name)
    expect Device.bytes_read - bytes_before == min(end * 64, Device.bytes.size) - start * 64
  }
}

test "a failure's message says what to mend" {
  too_small = BudgetTooSmall { budget: 10, needed: 288 }
  expect "{too_small}" == "the index needs 288 bytes, but its memory budget is 10"
  expect "{DuplicateName { name: copy "heron".bytes }}" == `two objects are named "heron"`
  expect "{DamagedBlock { block: 3 }}" == "block 3 is damaged, or belongs to another index"
  expect "{DamagedStore {}}" == "these bytes aren't one whole store with that block size and seed"
  expect "{UnevenHashes { seed: 7, empty_ranges: 63 }}"
    == "with seed 7, 63 of 64 ranges of hashes have no name, so use another seed"
  expect "{DeviceError.failed("unplugged")}" == "the device failed: unplugged"
}
