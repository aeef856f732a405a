// Turns an index into bytes and back, so that a device can be used again without another build.
//
//   8 bytes   the format's name and version
//   56 bytes  seven little-endian numbers of 64 bits, in the order that `to_bytes` lists them
//   bytes     the Elias-Fano list's lows and highs
//   4 bytes   a CRC-32C of all that

part of oneread

const saved_format = "oneread1"
const saved_header_size = 64

// The bytes are damaged, or didn't come from `Index.to_bytes`.
pub data DamagedIndex {}

DamagedIndex is Shown {
  fn text(self) -> Text { "these bytes aren't a saved index, or they've been damaged" }
}

pub fn Index.to_bytes(self) -> List<u8> {
  numbers = [
    u64(@object_count),
    u64(@memory_budget),
    @seed,
    u64(@layout.block_size),
    u64(@layout.stream_size),
    u64(@layout.salt),
    u64(@bin_count()),
  ]

  var saved = copy saved_format.bytes
  for number in numbers { saved.put_le64(number) }
  saved.extend(@first_bins.encoded())
  saved.put_le32(crc.crc32c(0, saved))
  saved
}

pub fn Index.from_bytes(saved: [u8]) -> Index fails DamagedIndex {
  body = saved.slice(0, saved.size - 4) else fail DamagedIndex {}
  if saved.load_le32(body.size) != crc.crc32c(0, body) { fail DamagedIndex {} }
  parse_index(body) else fail DamagedIndex {}
}

fn parse_index(body: [u8]) -> Index? {
  if body.size < saved_header_size or not body.starts_with(saved_format) { return none }

  numbers = body[saved_format.size..saved_header_size].load_le64s(number => number)
  object_count = try Size.of(numbers[0])
  memory_budget = try Size.of(numbers[1])
  seed = numbers[2]
  layout = Layout {
    block_size: try BlockSize.of(numbers[3]),
    stream_size: try Size.of(numbers[4]),
    salt: try u32.of(numbers[5]),
  }

  bin_count = try Size.of(numbers[6])
  first_bins = try EliasFano.decode(body[saved_header_size..], layout.block_count(), bin_count)
  if Size.of(layout.disk_size()) is none { return none }
  if bins.memory_for(first_bins.allocated_bytes()) > memory_budget { return none }
  Index { object_count, memory_budget, seed, layout, first_bins }
}
