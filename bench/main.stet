// Times a build and its lookups on the simulated disk, and checks every answer.
//
//   bench OBJECTS LARGEST_VALUE PASSES
//
// Each object has a name of 4 bytes, and a value of anything from no bytes to LARGEST_VALUE.

import oneread { Index, Options, PassCount }
import random
import splitmix
import oneread/disk { Device, SimulatedDisk }

const lookup_count = 1_000_000
const bits_per_block = 6

// Half of the names of 4 bytes are left for the misses.
type ObjectCount = Int where 1 <= it <= 1 << 31

// The values are slices of some noise, so that none has to be kept.
type Workload { object_count: ObjectCount, largest_value: u32, noise: List<u8> }

fn name_of(number: Int) -> [u8; 4] { u32(number).le_bytes() }

fn Workload.value_of(self, number: Int) -> [u8] {
  bits = splitmix.mix(u64(number))
  @noise[u8.wrap(bits)..][..Int(bits.mul_high(u64(@largest_value) + 1))]
}

fn Workload.build(self, passes: PassCount) -> Index {
  expected_blocks = @object_count * (12 + Int(@largest_value)) / 2 / 4096
  memory_budget = 1024 + expected_blocks * bits_per_block / 8
  oneread.build(Options { memory_budget, passes }, (edit builder) => {
    for number in 0..@object_count { builder.add(name_of(number), @value_of(number)) }
  })
}

// Calls `check` on objects' numbers at random, and prints how long the average call took.
fn Workload.time<E>(self, label: Str, check: fn(Int) -> Bool fails E) fails E {
  var rng = random.new(Random.below(1 << 32))
  start = Clock.monotonic()
  for _ in 0..lookup_count {
    number = rng.below(@object_count)
    if not check(number) { panic("a lookup gave the wrong answer") }
  }

  Console.print("{label}: {(Clock.monotonic() - start).micros() * 1000 / lookup_count} ns")
}

fn Workload.run(self, passes: PassCount) {
  start = Clock.monotonic()
  index = @build(passes)
  Console.print("build: {Clock.monotonic() - start}")
  Console.print("disk: {index.disk_size().with_commas()} bytes")
  Console.print("index: {index.memory_size().with_commas()} bytes")
  Console.print("bits a block: {ratio(8 * index.memory_size(), index.block_count())}")
  Console.print("bins a block: {ratio(index.bin_count(), index.block_count())}")

  @time("locate", number => index.locate(name_of(number)).end > 0)
  @time("hit", number => index.get(name_of(number)) is some(value) and value == @value_of(number))
  @time("miss", number => index.get(name_of(@object_count + number)) is none)
}

fn ratio(part: Int, whole: Int) -> Text { (F64(part) / F64(whole)).to_fixed(2) }

fn parse_arguments() -> (Workload, PassCount)? {
  [objects, largest, passes] = Env.args() else return none
  object_count = try ObjectCount.of(try objects.to_int())
  largest_value = try u32.of(try largest.to_int())
  var rng = random.new(1)
  workload = Workload { object_count, largest_value, noise: rng.bytes(256 + Int(largest_value)) }
  (workload, try PassCount.of(try passes.to_int()))
}

fn main() -> u8 {
  (workload, passes) = parse_arguments() else {
    Log.line("usage: bench OBJECTS LARGEST_VALUE PASSES, with 1 to 2^31 objects")
    return 2
  }

  var disk = SimulatedDisk {}
  with Device = edit disk { workload.run(passes) }
  Console.print("reads a lookup: {ratio(disk.read_count, 2 * lookup_count)}")
  Console.print("blocks a lookup: {ratio(disk.bytes_read, 2 * lookup_count * 4096)}")
  0
}
