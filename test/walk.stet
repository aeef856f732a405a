// Walks a store of 20 million objects and 2 GB, whole and in ranges, and recovers its index.

import oneread { BlockRange, Index, Options }
import random
import splitmix
import tasks
import oneread/disk { Device, SimulatedDisk }
import ./support { check }

const object_count = 20_000_000
const limits = tasks.Limits { memory: 32_000_000 }

// The values are slices of some noise, of 0 to 200 bytes.
fn value_of(number: u32, noise: [u8]) -> [u8] {
  bits = splitmix.mix(u64(number))
  noise[u8.wrap(bits)..][..Int(bits.mul_high(201))]
}

fn build(memory_budget: Size, noise: [u8]) -> Index {
  oneread.build(Options { memory_budget }, (edit builder) => {
    for number in 0..object_count {
      builder.add(u32(number).le_bytes(), value_of(u32(number), noise))
    }
  })
}

// Walks the store in some ranges, and checks that each object comes once, with its own value.
// Returns a digest of their order.
fn walk_in_ranges(index: Index, range_count: Size, noise: [u8]) -> u64 {
  var seen = List.filled(object_count, false), order: u64 = 0
  for k in 0..range_count {
    range = BlockRange {
      start: index.block_count() * k / range_count,
      end: index.block_count() * (k + 1) / range_count,
    }

    index.walk_blocks(range, (name, value) => {
      number = name.le32(0) else panic("each name has 4 bytes")
      check(
        name.size == 4 and value == value_of(number, noise),
        "each object is one that was stored",
      )
      check(not replace(edit seen[Int(number)], true), "no object comes twice")
      order = splitmix.mix(order +% u64(number))
      :go_on
    })
  }

  check(not seen.has(false), "every object comes")
  order
}

// A recovery has one look at the last block, on top of a walk's reads.
fn check_reads(edit disk: SimulatedDisk, looks: Size) {
  last_block_size = (disk.bytes.size - 1) % 4096 + 1
  check(disk.bytes_read - looks * last_block_size == disk.bytes.size, "each byte is read once")
  check(disk.read_count - looks <= disk.bytes.size / (1 << 20) + 1, "there's one read for each MiB")
  (disk.read_count, disk.bytes_read) = (0, 0)
}

fn main() {
  var rng = random.new(1), disk = SimulatedDisk {}
  noise = rng.bytes(256 + 200)
  expected = with Device = SimulatedDisk {} { build(1_000_000, noise).to_bytes() }
  index = with Device = edit disk { build(400_000, noise) }

  // This limit includes the 20 MB that note which objects have come.
  order = with Device = edit disk {
    tasks.isolated(limits: limits, () => walk_in_ranges(index, 1, noise))
  }

  check_reads(edit disk, 0)

  recovered = with Device = edit disk {
    tasks.isolated(limits: limits, () => {
      oneread.recover(Options { memory_budget: 1_000_000 }, index.disk_size()).to_bytes()
    })
  }

  check(recovered == expected, "the recovered index is the one that a build gives")
  check_reads(edit disk, 1)
  with Device = edit disk {
    check(walk_in_ranges(index, 7, noise) == order, "ranges keep the order")
  }
}
