import random
import sim
import xxh
import ./disk { Device, DeviceError, SimulatedDisk }
import ./helpers {
  Objects, SmallBlock, Tape, bird_options, birds, build_birds, build_from, build_large,
  build_other_birds, colliding_names, finds_birds, large_options,
}
import ./oneread { BudgetTooSmall, DamagedStore, Index, Options, recover }
import ./plain { plain_blocks, plain_disk }

with Device = SimulatedDisk {}

test "the birds' index is recovered as a build with the same budget would give it" {
  _ = build_birds()
  options = Options { ..bird_options, memory_budget: each(1024, 272) }
  built = with Device = SimulatedDisk {} { build_birds(options) }
  index = recover(options, 248)
  expect Device.bytes_read == 248 and Device.read_count == 1
  expect index.to_bytes() == built.to_bytes()
  expect finds_birds(index)
  expect Device.read_count == 7
}

test "a recovery refuses a budget that's too small before it reads anything" {
  _ = build_birds()
  expect recover(Options { ..bird_options, memory_budget: 271 }, 248) fails BudgetTooSmall {
    budget: 271,
    needed: 272,
  }

  expect Device.read never called
}

test "a recovery takes a size of 0 as the empty store" {
  options = Options { ..bird_options, seed: 7 }
  expect recover(options, 0).to_bytes() == oneread.build(options, (edit _) => {}).to_bytes()
  expect Device.read never called
}

test "a wrong seed, block size or size fails a recovery" {
  _ = build_birds()
  expect recover(Options { ..bird_options, seed: 1 }, 248) fails DamagedStore {}
  for block_size in [9, 31, 64, 4096] {
    expect recover(Options { ..bird_options, block_size }, 248) fails DamagedStore {}
  }

  for size in 1..248 { expect recover(bird_options, size) fails DamagedStore {} }
}

test "any changed byte fails a recovery, whether the store has one block or several" {
  options = Options { ..bird_options, block_size: each(32, 4096) }
  size = build_birds(options).disk_size()
  for bit in 0..8 * size {
    Device.bytes[bit / 8] ^= u8(1) << (bit % 8)
    expect recover(options, size) fails DamagedStore {}
    Device.bytes[bit / 8] ^= u8(1) << (bit % 8)
  }
}

test "a store that's cut short between objects fails a recovery" {
  options = Options { ..bird_options, block_size: 18 }
  built = build_birds(options)
  expect Device.bytes.size == 336 and Device.bytes[10..18] == "owlhoots".bytes
  expect recover(options, 336).to_bytes() == built.to_bytes()
  expect recover(options, 18) fails DamagedStore {}
}

test "a block from another store fails a recovery, even if the two differ only in a value" {
  var other = SimulatedDisk {}
  _ = with Device = edit other { build_other_birds() }
  _ = build_birds()
  start = 32 * each(0..8)
  Device.bytes[start..min(start + 32, 248)].copy_from(other.bytes[start..].first_items(32))
  expect recover(bird_options, 248) fails DamagedStore {}
}

test "a failed read fails a recovery, and isn't retried or taken for damage" {
  _ = build_birds()
  Device.read.answer_next(:failed("unplugged"))
  expect recover(bird_options, 248) fails DeviceError.failed("unplugged")
  expect Device.read.calls.size == 1
}

test "recovering beyond the device's end is a failed read, even with the largest budget" {
  _ = build_birds()
  expect recover(
    Options { ..bird_options, memory_budget: 1 << 56 },
    each(249, 1 << 56),
  ) fails DeviceError.failed(_)
}

test "recovering far beyond a store of over a MiB is a failed read, however large the index" {
  expect build_large().disk_size() == 1_243_322
  (budget_bits, size_bits) = each((56, 45), (56, 46), (56, 56), (40, 48))
  options = Options { memory_budget: 1 << budget_bits }
  expect recover(options, 1 << size_bits) fails DeviceError.failed(_)
}

test "a recovery refuses a huge size unread if the budget is too small, and takes the true size" {
  size = build_large().disk_size()
  expect recover(Options { memory_budget: 1 << 30 }, 1 << 56) fails BudgetTooSmall { .. }
  expect Device.read never called

  index = recover(Options { memory_budget: 1 << 56 }, size)
  for i in 0..6000 { expect index.get("{i}") == "x".repeat(200).into_bytes() }
}

// A device that lists each read's offset and size, and may fail one of them, counting from 1.
data Logged { bytes: List<u8>, failing_read: Int? = none, reads: List<(Int, Int)> = [] }

Logged is Device {
  fn read(edit self, offset: Size, edit into: [u8]) -> Device.read {
    @reads.push((offset, into.size))
    if @failing_read == @reads.size { return :failed("unplugged") }
    into.copy_from(@bytes[offset..offset + into.size])
    :done
  }

  fn append(self, _offset: Size, _bytes: [u8]) -> Device.append { panic("it's only for reading") }
}

// The first MiB, the last block, and then all after the first MiB.
const large_reads: List<(Int, Int)> = [(0, 1_048_576), (1_241_088, 2234), (1_048_576, 194_746)]

test "a recovery looks at the last block after its first read, and at nothing after its size" {
  saved = build_large().to_bytes()
  with Device = Logged { bytes: Device.bytes + List.filled(5000, u8(0xff)) } {
    expect recover(large_options, 1_243_322).to_bytes() == saved
    expect Device.reads == large_reads
    expect recover(large_options, 1_243_323) fails DamagedStore {}
  }
}

test "a damaged last block ends a recovery at its second read" {
  _ = build_large()
  Device.bytes[1_243_321] ^= 1
  with Device = Logged { bytes: Device.bytes } {
    expect recover(large_options, 1_243_322) fails DamagedStore {}
    expect Device.reads == large_reads[..2]
  }
}

test "a failed read of the last block ends a recovery, with no further read" {
  _ = build_large()
  with Device = Logged { bytes: Device.bytes, failing_read: 2 } {
    expect recover(large_options, 1_243_322) fails DeviceError.failed("unplugged")
    expect Device.reads == large_reads[..2]
  }
}

test "a size that leaves out a large store's last block fails a recovery" {
  _ = build_large()
  expect recover(large_options, 1_241_088) fails DamagedStore {}
}

test "a recovery refuses a size that no store has before it looks at the budget" {
  _ = build_large()
  options = Options { memory_budget: 0 }
  expect recover(options, 1_241_096) fails DamagedStore {}
  expect recover(options, 1_241_097) fails BudgetTooSmall { budget: 0, needed: 384 }
  expect Device.read never called
}

// A device of any size, which has a store and then zeros.
data Padded { store: List<u8> }

Padded is Device {
  fn read(self, offset: Size, edit into: [u8]) -> Device.read {
    stored = @store[min(offset, @store.size)..].first_items(into.size)
    into.fill(0)
    into[..stored.size].copy_from(stored)
    :done
  }

  fn append(self, _offset: Size, _bytes: [u8]) -> Device.append { panic("it's only for reading") }
}

test "recovering too large a size never ends the program, even if the device has that many bytes" (
  extra_blocks: u32,
) {
  _ = build_large()
  options = Options { memory_budget: 1 << 56 }
  for shift in [0, 6, 11] {
    size = (304 + (Int(extra_blocks) << shift)) * 4096
    expect recover(options, size) fails DeviceError.failed(_)
    with Device = Padded { store: Device.bytes } {
      expect recover(options, size) fails DamagedStore {}
    }
  }
}

// Expects a recovery to refuse the budget or give the index just as a build does, in one walk.
fn check_recovery(objects: Objects, options: Options) {
  var tape = Tape { bytes: plain_disk(objects, options.block_size, options.seed) }
  size = tape.bytes.size
  if size > 1 << 20 { tape.peek_size = options.block_size }
  built = build_from(objects, options) catch BudgetTooSmall(refusal) {
    with Device = edit tape {
      expect recover(options, size) fails BudgetTooSmall(same) and same == refusal
    }

    expect tape.read_count == 0
    return
  }

  index = with Device = edit tape { recover(options, size) }
  expect tape.offset == size and tape.read_count <= size / (1 << 20) + 1
  expect index.to_bytes() == built.to_bytes() and index.memory_size() <= options.memory_budget
  for name, value in objects { expect index.get(name) == value }
  expect Device.read_count == objects.size
}

test "any store's index is recovered as a build gives it" (
  objects: Objects,
  block_size: SmallBlock,
  spare_memory: u8,
  seed: u64,
) {
  check_recovery(objects, Options { memory_budget: 270 + Int(spare_memory), block_size, seed })
}

test "a store of several reads, with names of the same hash, is recovered as a build gives it" {
  var rng = random.new(1), objects = Objects()
  for i in 0..100 { objects["{i}".into_bytes()] = rng.bytes(rng.below(20_000)) }
  for name in colliding_names { objects[copy name.bytes] = rng.bytes(700_000) }
  check_recovery(objects, Options {
    memory_budget: 4096,
    block_size: each(4096, 1_500_000, 1 << 32),
  })
}

test "a fault only ever fails a recovery" {
  saved = build_birds().to_bytes()
  simulate(() => {
    index = recover(bird_options, 248) catch DeviceError(_) { return }
    expect index.to_bytes() == saved
  })
}

// Returns a disk whose checksums and salt are right for these objects, in this order. Each name's
// size is padded with `padding` bytes, and `rest` follows the last record.
fn forged_disk(objects: [(Text, Text)], padding: Size = 0, rest: [u8] = []) -> List<u8> {
  var stream = List<u8>(), bounds: List<Int> = [0], digest: u64 = 0
  for (name, value) in objects {
    stream.push(u8(name.size))
    for _ in 0..padding {
      stream[stream.size - 1] |= 0x80
      stream.push(0)
    }

    stream.push(u8(value.size))
    stream.extend(name + value)
    bounds.push(stream.size)
    digest +%= xxh.xxh64(value, xxh.xxh64(name))
  }

  stream.extend(rest)
  bounds.push(stream.size)
  plain_blocks(stream, bounds, u32.wrap(digest), 32)
}

fn recover_from(bytes: [u8], options: Options = bird_options) -> Index {
  with Device = Tape { bytes } { recover(options, bytes.size) }
}

test "what no build would write fails a recovery, even if its checksums and its salt are right" {
  expect recover_from(forged_disk(birds)).to_bytes() == build_birds().to_bytes()
  expect recover_from(forged_disk(birds.reversed())) fails DamagedStore {}
  expect recover_from(forged_disk([("owl", "hoots"), ("owl", "hunts")])) fails DamagedStore {}
  tied = [(colliding_names[1], Text()), (colliding_names[0], Text())]
  expect recover_from(forged_disk(tied)) fails DamagedStore {}
  expect recover_from(forged_disk(birds, padding: 1)) fails DamagedStore {}
  expect recover_from(forged_disk(birds, rest: [3])) fails DamagedStore {}
}

test "junk fails a recovery, even in blocks with good checksums" (
  junk: List<u8>,
  block_size: SmallBlock,
  salt: u32,
) {
  mask: u8 = each(0x03, 0x83, 0xff)
  stream = junk.map(byte => byte & mask) + [u8(0)]
  options = Options { memory_budget: 1 << 56, block_size }
  expect recover_from(stream, options) fails DamagedStore {}
  expect recover_from(
    plain_blocks(stream, [0, stream.size], salt, block_size),
    options,
  ) fails DamagedStore {}
}
