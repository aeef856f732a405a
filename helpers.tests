// What the unit tests share. Those helpers that the scripts need too are in test/support.stet.

import codec
import crc
import random
import ./disk { Device, SimulatedDisk }
import ./oneread { BlockSize, Builder, Index, Options }
import ./test/support

with Device = SimulatedDisk {}

pub type Objects = Map<List<u8>, List<u8>>
pub type SmallBlock = Int where 9 <= it <= 80
pub type FewPasses = Int where 1 <= it <= 3

// A failure of a source's own.
pub data SourceBroke {}

fn add_all(edit builder: Builder, objects: Objects) {
  for name, value in objects { builder.add(name, value) }
}

pub fn build_from(objects: Objects, options: Options) -> Index {
  oneread.build(options, (edit builder) => add_all(edit builder, objects))
}

pub fn least_budget_for(objects: Objects, block_size: BlockSize) -> Size {
  options = Options { memory_budget: 0, block_size }
  support.least_budget(options, (edit builder) => add_all(edit builder, objects))
}

pub const roomy = Options { memory_budget: 1 << 20, block_size: 64 }

// Mostly small objects, with one in 50 that's far larger.
pub fn sample(count: Size, seed: Int = 1) -> Objects {
  var rng = random.new(seed), objects = Objects()
  for i in 0..count {
    size = rng.below(if i % 50 == 7 { 2000 } else { 40 })
    objects["object {i}".into_bytes()] = rng.bytes(size)
  }

  objects
}

pub fn is_right_in_one_read(index: Index, objects: Objects, name: [u8]) -> Bool {
  reads_before = Device.read_count
  index.get(name) == objects.get(name) and Device.read_count <= reads_before + 1
}

// Returns each name and value that a whole walk gives.
pub fn walked(index: Index) -> List<(Text, Text)> {
  var given = List<(Text, Text)>()
  index.walk((name, value) => {
    given.push((name.utf8_lossy(), value.utf8_lossy()))
    :go_on
  })

  given
}

// A saved index is a body and then its checksum.
pub fn body_of(saved: [u8]) -> List<u8> { saved[..saved.size - 4] }

pub fn with_checksum(body: [u8]) -> List<u8> { concat([body, crc.crc32c(0, body).le_bytes()]) }

pub fn with_saved_budget(saved: [u8], memory_budget: Size) -> List<u8> {
  var body = body_of(saved)
  body.store_le64(16, u64(memory_budget))
  with_checksum(body)
}

// These were constructed to have the same XXH64 hash, with the seed 0.
pub const colliding_names: List<Text> = ["00000000collides", "00116461rjY1adDw", "001487270bpWS96A"]

// In the disk's order with the seed 0. In blocks of 32 bytes, they take 248 bytes in 8 blocks.
pub const birds: List<(Text, Text)> = [
  ("owl", "hoots"),
  ("heron", "stands very still"),
  ("tern", "flies from pole to pole"),
  ("wren", ""),
  ("", "no name"),
  ("swan", "x".repeat(100)),
]

pub const bird_options = Options { memory_budget: 1024, block_size: 32 }

pub fn build_birds(options: Options = bird_options) -> Index {
  oneread.build(options, (edit builder) => {
    for (name, value) in birds { builder.add(name, value) }
  })
}

// This store differs from the birds' only in the swan's value.
pub fn build_other_birds() -> Index {
  oneread.build(bird_options, (edit builder) => {
    for (name, value) in birds { builder.add(name, value.replace("x", "y")) }
  })
}

pub fn finds_birds(index: Index) -> Bool {
  birds.all(((name, value)) => index.get(name) == copy value.bytes)
}

pub const survey = "birds, survey 12"

pub fn labeled(label: [u8], memory_budget: Size = 4096) -> Options {
  Options { memory_budget, block_size: 32, label }
}

pub fn build_elsewhere(options: Options) -> Index {
  with Device = SimulatedDisk {} { build_birds(options) }
}

// What the version before labels saved for the birds.
pub fn unlabeled_birds() -> List<u8> {
  codec.from_hex(
    "6f6e6572656164310600000000000000001000000000000000000000000000002000000000000000"
      + "b800000000000000602f206200000000f800000000000000010f00104080803c0000005c741a88"
  ) else panic("the test's hex is valid")
}

pub const large_options = Options { memory_budget: 4096 }

// This store takes 1,243,322 bytes in 304 blocks, so a walk of it takes two reads.
pub fn build_large() -> Index {
  oneread.build(large_options, (edit builder) => {
    for i in 0..6000 { builder.add("{i}", "x".repeat(200)) }
  })
}

// A device that can't be written to, and where each read has to start where the last one ended.
// It allows one read out of turn, of up to `peek_size` bytes, and doesn't count that.
pub data Tape { bytes: List<u8>, offset: Size = 0, read_count: Int = 0, peek_size: Size = 0 }

pub Tape is Device {
  fn read(edit self, offset: Size, edit into: [u8]) -> Device.read {
    is_peek = offset != @offset
    if into.is_empty() or (is_peek and into.size > @peek_size) {
      panic("a read is out of turn, or is for nothing")
    }

    if offset + into.size > @bytes.size { return :failed("the read goes past the tape's end") }
    into.copy_from(@bytes[offset..offset + into.size])
    if is_peek {
      @peek_size = 0
    } else {
      @offset += into.size
      @read_count += 1
    }

    :done
  }

  fn append(self, _offset: Size, _bytes: [u8]) -> Device.append { panic("a tape was written to") }
}
