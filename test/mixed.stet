// A store of 250 MB with objects of mixed sizes, which fills the stage many times and gives every
// core some batches. The unit tests run their parallel loops in order.

import crc
import oneread { BlockSize, Options, PassCount }
import random
import oneread/disk { Device, SimulatedDisk }
import ./support { check }

const object_count = 500_000

fn value_size(number: Size) -> Size {
  if number % 10_000 == 0 {
    7 * number
  } else if number % 500 == 0 {
    number / 4
  } else {
    number % 401
  }
}

// Returns a checksum of the disk and the saved index.
fn build_and_check(noise: [u8], block_size: BlockSize, passes: PassCount) -> u32 {
  var disk = SimulatedDisk {}
  saved = with Device = edit disk {
    index = oneread.build(
      Options { memory_budget: 1 << 21, block_size, passes },
      (edit builder) => {
        for i in 0..object_count { builder.add("files/{i}", noise[i..][..value_size(i)]) }
      },
    )

    for i in 0..object_count by 6250 {
      check(
        index.get("files/{i}") is some(value) and value == noise[i..][..value_size(i)],
        "each name gets its value",
      )
    }

    index.to_bytes()
  }

  crc.crc32(crc.crc32(0, disk.bytes), saved)
}

fn main() {
  var rng = random.new(1)
  noise = rng.bytes(8 * object_count)

  // The checksums change if the format does, or the number of bins that the budget buys.
  cases: List<(BlockSize, PassCount, u32)> = [
    (4096, 1, 2_031_524_570),
    (61, 3, 1_665_711_769),
    (30_000_000, 1, 3_435_015_933),
  ]
  for (block_size, passes, checksum) in cases {
    check(build_and_check(noise, block_size, passes) == checksum, "the bytes are as they were")
  }
}
