// A slow and obvious builder, which shares no code with the real one.

import crc
import leb128
import xxh

pub fn plain_disk(objects: Map<List<u8>, List<u8>>, block_size: Size, seed: u64) -> List<u8> {
  var stream = List<u8>(), bounds: List<Int> = [0], digest: u64 = 0
  for name in objects.keys().sorted_by(name => (xxh.xxh64(name, seed), name[..])) {
    value = objects.get(name) else panic("it's one of the keys")
    leb128.put(edit stream, u64(name.size))
    leb128.put(edit stream, u64(value.size))
    stream.extend(name + value)
    bounds.push(stream.size)
    digest +%= xxh.xxh64(value, xxh.xxh64(name, seed))
  }

  plain_blocks(stream, bounds, u32.wrap(digest), block_size)
}

// `bounds` has where each record starts, and then where the stream ends.
pub fn plain_blocks(stream: [u8], bounds: [Int], salt: u32, block_size: Size) -> List<u8> {
  var disk = List<u8>(), offset = 0, number: u32 = 0
  for payload in stream.chunks(block_size - 8) {
    next_record = bounds[bounds.partition_point(bound => bound < offset)]
    body = concat([u32(min(next_record - offset, payload.size)).le_bytes(), payload])
    disk.put_le32(crc.crc32c(salt ^ number, body))
    disk.extend(body)
    offset += payload.size
    number += 1
  }

  disk
}
