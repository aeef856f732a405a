import crc
import ./disk { Device, DeviceError, SimulatedDisk }
import ./helpers { birds }
import ./oneread { BudgetTooSmall, DamagedStore, Index, Options, recover }

with Device = SimulatedDisk {}

const bird_options = Options { memory_budget: 1024, block_size: 32 }

fn build_birds(options: Options = bird_options) -> Index {
  oneread.build(options, (edit builder) => {
    for (name, value) in birds { builder.add(name, value) }
  })
}

test "the birds' index is recovered as a build with the same budget would give it" {
  _ = build_birds()
  options = Options { ..bird_options, memory_budget: each(1024, 272) }
  built = with Device = SimulatedDisk {} { build_birds(options) }
  index = recover(options, 248)
  expect Device.bytes_read == 248 and Device.read_count == 1
  expect index.to_bytes() == built.to_bytes()
  for (name, value) in birds { expect index.get(name) == copy value.bytes }
  expect Device.read_count == 7
}

test "an index tells its block size and seed" {
  index = build_birds(Options { ..bird_options, seed: 7 })
  expect index.block_size() == 32 and index.seed == 7
}

test "a budget that's too small is refused before anything is read" {
  _ = build_birds()
  expect recover(Options { ..bird_options, memory_budget: 271 }, 248) fails BudgetTooSmall {
    budget: 271,
    needed: 272,
  }

  expect Device.read never called
}

test "a size of 0 is the empty store" {
  options = Options { ..bird_options, seed: 7 }
  expect recover(options, 0).to_bytes() == oneread.build(options, (edit _) => {}).to_bytes()
  expect Device.read never called
}

test "a wrong seed, block size or size fails" {
  _ = build_birds()
  expect recover(Options { ..bird_options, seed: 1 }, 248) fails DamagedStore {}
  for block_size in [9, 31, 64, 4096] {
    expect recover(Options { ..bird_options, block_size }, 248) fails DamagedStore {}
  }

  for size in 1..248 { expect recover(bird_options, size) fails DamagedStore {} }
}

test "any changed byte fails, whether the store has one block or several" {
  options = Options { ..bird_options, block_size: each(32, 4096) }
  size = build_birds(options).disk_size()
  for bit in 0..8 * size {
    Device.bytes[bit / 8] ^= u8(1) << (bit % 8)
    expect recover(options, size) fails DamagedStore {}
    Device.bytes[bit / 8] ^= u8(1) << (bit % 8)
  }
}

test "a store that's cut short between objects fails" {
  options = Options { ..bird_options, block_size: 18 }
  built = build_birds(options)
  expect Device.bytes.size == 336 and Device.bytes[10..18] == "owlhoots".bytes
  expect recover(options, 336).to_bytes() == built.to_bytes()
  expect recover(options, 18) fails DamagedStore {}
}

test "a block from another store fails, even if the two differ only in a value" {
  var other = SimulatedDisk {}
  _ = with Device = edit other {
    oneread.build(bird_options, (edit builder) => {
      for (name, value) in birds { builder.add(name, value.replace("x", "y")) }
    })
  }

  _ = build_birds()
  start = 32 * each(0..8)
  Device.bytes[start..min(start + 32, 248)].copy_from(other.bytes[start..].first_items(32))
  expect recover(bird_options, 248) fails DamagedStore {}
}

test "a failed read fails a recovery, and isn't retried or taken for damage" {
  _ = build_birds()
  Device.read.answer_next(:failed("unplugged"))
  expect recover(bird_options, 248) fails DeviceError.failed("unplugged")
  expect Device.read.calls.size == 1
}

test "a size beyond the device's end is a failed read, even with the largest budget" {
  _ = build_birds()
  expect recover(
    Options { ..bird_options, memory_budget: 1 << 56 },
    each(249, 1 << 56),
  ) fails DeviceError.failed(_)
}

test "an index that an earlier version charged less for is refused, but can be recovered" {
  options = Options { memory_budget: 5376, block_size: 512 }
  value = "x".repeat(50)
  saved = oneread
    .build(options, (edit builder) => {
      for i in 0..20_000 { builder.add("{i}", value) }
    })
    .to_bytes()

  var earlier = copy saved[..saved.size - 4]
  earlier.store_le64(16, 4352)
  earlier.put_le32(crc.crc32c(0, earlier))
  expect Index.from_bytes(earlier) fails BudgetTooSmall { budget: 4352, needed: 5376 }

  index = recover(Options { ..options, memory_budget: 4352 }, 1_146_810)
  expect index.memory_size() == 2304
  reads_before = Device.read_count
  for i in 0..20_000 { expect index.get("{i}") == copy value.bytes }
  expect Device.read_count == reads_before + 20_000
}
