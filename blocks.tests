import crc
import ./partition { hash_of }
import ./record { Batch }

type TinyBlock = Int where 9 <= it <= 40

data Packed { layout: Layout, stream: List<u8>, disk: List<u8>, first_names: List<Text> }

// Packs an object of each size, named by its position, in batches of two that go three at a time.
fn pack_sizes(value_sizes: [u8], block_size: BlockSize) -> Packed {
  var stream = List<u8>(), bounds: List<u64> = [0]
  for i, size in value_sizes {
    record.append(edit stream, "{i}", "v".repeat(size))
    bounds.push(u64(stream.size))
  }

  batches = List.filled_by(value_sizes.size / 2 + 1, k => {
    end = min(2 * k + 2, value_sizes.size)
    Batch { records: stream, starts: bounds[2 * k..end], size: Size(bounds[end] - bounds[2 * k]) }
  })

  layout = Layout { block_size, stream_size: stream.size, salt: 7 }
  names = List.filled_by(value_sizes.size, i => "{i}")
  var packer = Packer.new(layout), disk = List<u8>(), first_names = List<Text>()
  for some_batches in batches.chunks(3) {
    for owner in packer.pack(some_batches, 0) {
      name = names.first_where(one => hash_of(one, 0) == owner.key) else panic("it's a name's hash")
      first_names.grow_by(owner.count, name)
    }

    (offset, completed) = packer.completed()
    expect offset == disk.size
    disk.extend(completed)
  }

  Packed { layout, stream, disk, first_names }
}

fn joined(layout: Layout, first: Size, take run: List<u8>) -> List<u8> {
  (start, end) = layout.join(first, edit run)
  run[start..end]
}

test "packed blocks have the format that was worked by hand" {
  packed = pack_sizes([3, 0], 12)
  bodies: List<List<u8>> = [
    [0, 0, 0, 0, 1, 3, '0', 'v'],
    [2, 0, 0, 0, 'v', 'v', 1, 0],
    [1, 0, 0, 0, '1'],
  ]

  var expected = List<u8>()
  for number, body in bodies {
    expected.put_le32(crc.crc32c(7 ^ u32(number), body))
    expected.extend(body)
  }

  expect packed.disk == expected
  expect packed.first_names == ["0", "0", "1"]
}

test "a run of blocks gives the records that begin in it" (
  value_sizes: List<u8>,
  block_size: TinyBlock,
  skipped: u8,
  extra: u8,
) {
  packed = pack_sizes(value_sizes, block_size)
  payload = block_size - 8
  count = packed.layout.block_count()
  expect packed.disk.size == packed.layout.disk_size()

  // The model is the number of the object that owns each byte of the stream.
  var owners = List<Int>()
  for i, size in value_sizes { owners.grow_by(2 + Int(size >= 128) + "{i}".size + size, i) }
  expect packed.first_names == List.filled_by(count, block => "{owners[block * payload]}")
  if count == 0 { return }

  first = Int(skipped) % count
  end = min((first + 1 + extra) * payload, owners.size)
  var start = first * payload
  while 0 < start < end and owners[start] == owners[start - 1] { start += 1 }
  run = packed.disk[first * block_size..].first_items((1 + Int(extra)) * block_size)
  expect joined(packed.layout, first, run) == packed.stream[start..end]
}

test "any flipped bit in a run of blocks is noticed, and its block is named" {
  packed = pack_sizes([5, 40, 0, 9], 24)
  for bit in 0..packed.disk.size * 8 {
    var disk = copy packed.disk
    disk[bit / 8] ^= u8(1) << (bit % 8)
    expect joined(packed.layout, 0, disk) fails DamagedBlock { block } and block == bit / 8 / 24
  }
}

test "a block from another place or another store is refused" {
  packed = pack_sizes([200], 24)
  expect joined(packed.layout, 2, packed.disk[24..48]) fails DamagedBlock { block: 2 }
  expect joined(Layout { ..packed.layout, salt: 8 }, 0, packed.disk) fails DamagedBlock { block: 0 }
}

test "a block that carries more than it holds is refused, even with a good checksum" {
  layout = Layout { block_size: 10, stream_size: 2, salt: 0 }
  var block: List<u8> = [0, 0, 0, 0, 3, 0, 0, 0, 0, 0]
  layout.seal(0, edit block)
  expect joined(layout, 0, block) fails DamagedBlock { block: 0 }
}

test "a layout is refused if its disk would have more than 2^56 bytes" {
  expect Layout.new(16, 1 << 55, 0) is some(layout) and layout.disk_size() == 1 << 56
  expect Layout.new(16, (1 << 55) + 1, 0) is none
}

// Returns the names of the records that begin in a range, and where the blocks that it took end.
fn unpacked(layout: Layout, disk: [u8], start: Size, end: Size) -> (List<Text>, Size) {
  var unpacker = Unpacker.new(layout, start, end), names = List<Text>()
  while unpacker.next_block < unpacker.needed_end() {
    var block = copy disk[unpacker.next_block * layout.block_size..].first_items(layout.block_size)
    unpacker.add(edit block)
    while unpacker.next() is some(found) { names.push(found.name(unpacker.records).utf8_lossy()) }
  }

  (names, unpacker.next_block)
}

test "an unpacker gives the records that begin in its range, and takes no needless block" (
  value_sizes: List<u8>,
  block_size: TinyBlock,
  skipped: u8,
  count: u8,
) {
  packed = pack_sizes(value_sizes, block_size)
  payload = block_size - 8
  start = Int(skipped) % (packed.layout.block_count() + 1)
  end = min(start + count, packed.layout.block_count())

  var names = List<Text>(), position = 0, needed_end = end
  for i, size in value_sizes {
    begins_in_range = start <= position / payload < end
    position += 2 + Int(size >= 128) + "{i}".size + size
    if begins_in_range {
      names.push("{i}")
      needed_end = max(end, position.ceil_div(payload))
    }
  }

  expect unpacked(packed.layout, packed.disk, start, end) == (names, needed_end)
}

test "an unpacker refuses a header that disagrees with the records, even with a good checksum" {
  packed = pack_sizes([1, 9, 0, 0, 2], 12)
  for number in 0..packed.layout.block_count() {
    for carried in 0..5 {
      var disk = copy packed.disk
      if disk[12 * number + 4] == carried { continue }
      disk[12 * number + 4] = u8(carried)
      packed.layout.seal(number, edit disk[12 * number..min(12 * number + 12, disk.size)])
      expect unpacked(packed.layout, disk, 0, 7) fails DamagedBlock { block } and block == number
    }
  }
}

test "an unpacker refuses a record that would end after the store, before it takes another block" {
  packed = pack_sizes([100], 40)
  var disk = copy packed.disk
  disk[8..40].copy_from(List.filled(32, u8(each(0x7f, 0xff))))
  packed.layout.seal(0, edit disk[..40])
  expect unpacked(packed.layout, disk, 0, 4) fails DamagedBlock { block: 0 }
}

test "a disk's size tells its layout, if any stream has that size" {
  layouts = List.filled_by(100, stream_size => Layout { block_size: 12, stream_size, salt: 0 })
  for disk_size in 0..200 {
    expect Layout.of_disk(12, disk_size) == layouts.first_where(one => one.disk_size() == disk_size)
  }

  expect Layout.of_disk(1 << 32, 1 << 56) is not none
}

test "the first block tells the salt" (salt: u32, body: List<u8>) {
  expect salt_of(concat([crc.crc32c(salt, body).le_bytes(), body])) == salt
}

test "a first block of 4 KiB or 4 MiB tells the salt" {
  body = List.filled(each(4092, (1 << 22) - 1), u8(7))
  expect salt_of(concat([crc.crc32c(0xdead_beef, body).le_bytes(), body])) == 0xdead_beef
}
