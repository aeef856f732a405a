// Times a store of files on the simulated disk, and checks every answer.
//
//   paths OBJECTS LOOKUPS
//
// The names are like paths, of 20 to 60 bytes. The values have 0 to 200 bytes, apart from one in a
// thousand that has 4 to 64 KB. The blocks have 4,096 bytes, and the budget is a byte for each.
// Lookups come in random order, and one in five is for a name that's absent.

import oneread { Index, Options }
import random
import splitmix
import oneread/disk { Device, SimulatedDisk }

const largest_value = 64 * 1024
const average_record = 177

// Each name begins with part of one of these, and ends with a slash and its number in 8 letters.
const folders: List<Text> = [
  "/srv/media/photos/2026/originals/full-size/unsorted",
  "/srv/media/photos/2027/thumbnails/small/square/jpeg",
  "/home/shared/projects/survey/results/by-site/birds1",
  "/var/lib/packages/cache/archives/stable/main/source",
]

// Names and values are made from an object's number, so that none has to be kept.
type Workload { object_count: u32, noise: List<u8> }

fn Workload.new(object_count: u32) -> Workload {
  var rng = random.new(1)
  Workload { object_count, noise: rng.bytes(256 + largest_value) }
}

fn write_name(number: Size, edit name: List<u8>) {
  bits = splitmix.mix(u64(number))
  name.clear()
  name.extend(folders[Int(bits & 3)].bytes[..11 + Int(bits.mul_high(41))])
  name.push('/')

  // Each letter stands for five bits of the number.
  var letters: u64 = 0x4040_4040_4040_4040
  for place in 0..8 {
    letters |= ((u64(number) >> (5 * place)) & 31) << (8 * place)
  }

  name.put_be64(letters)
}

fn Workload.value_of(self, number: Size) -> [u8] {
  bits = splitmix.mix(~u64(number))
  size = if number % 1000 == 999 { 4096 + bits.mul_high(61_441) } else { bits.mul_high(201) }
  @noise[u8.wrap(bits)..][..Int(size)]
}

fn Workload.build(self) -> Index {
  memory_budget = max(Int(@object_count) * average_record / 4096, 512)
  oneread.build(Options { memory_budget }, (edit builder) => {
    var name = List<u8>()
    for number in 0..Int(@object_count) {
      write_name(number, edit name)
      builder.add(name, @value_of(number))
    }
  })
}

// Returns how many of the names were found.
fn Workload.look_up(self, index: Index, lookup_count: u32) -> Int {
  var rng = random.new(2), name = List<u8>(), found_count = 0
  for _ in 0..lookup_count {
    number = rng.below(Int(@object_count) * 5 / 4 + 1)
    write_name(number, edit name)
    is_right = match index.get(name) {
      some(value) => number < @object_count and value == @value_of(number)
      none => number >= @object_count
    }

    if not is_right { panic("a lookup gave the wrong answer") }
    found_count += Int(number < @object_count)
  }

  found_count
}

fn parse_arguments() -> (u32, u32)? {
  [objects, lookups] = Env.args() else return none
  (try u32.of(try objects.to_int()), try u32.of(try lookups.to_int()))
}

fn main() -> u8 {
  (object_count, lookup_count) = parse_arguments() else {
    Log.line("usage: paths OBJECTS LOOKUPS")
    return 2
  }

  workload = Workload.new(object_count)
  var disk = SimulatedDisk {}
  with Device = edit disk {
    start = Clock.monotonic()
    index = workload.build()
    built = Clock.monotonic()
    found_count = workload.look_up(index, lookup_count)
    Log.line("build: {built - start}, lookups: {Clock.monotonic() - built}")
    Console.print("{index.block_count()} blocks, {index.memory_size()} bytes of index")
    Console.print("{found_count} names found")
  }

  Console.print("{disk.read_count} reads, of {disk.bytes_read} bytes")
  0
}
