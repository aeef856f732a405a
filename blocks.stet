// Cuts a stream of records into blocks, and joins a run of blocks back into records. The cuts fall
// anywhere, even inside a record's sizes. Each block is:
//
//   4 bytes   a CRC-32C of the rest of the block
//   4 bytes   how much of the payload is carried over from a record that began in an earlier block
//   the rest  the payload, which is the next part of the stream
//
// Both numbers are little-endian. The last block isn't padded, so it may be short.

import crc
import ./record

const checksum_size = 4
pub const header_size = 8

// A block needs room for one byte of payload, and its header counts the payload in 32 bits.
pub type BlockSize = Int where header_size < it <= 1 << 32

pub data Layout {
  block_size: BlockSize,
  stream_size: Size,
  salt: u32,  // Goes into each checksum, so that another store's blocks are refused.
}

// A block doesn't hold what was written there. Either it was damaged, or this is the wrong disk.
pub data DamagedBlock { block: Size }

DamagedBlock is Shown {
  fn text(self) -> Text { "block {@block} is damaged, or belongs to another index" }
}

pub fn Layout.payload_size(self) -> Size { @block_size - header_size }

pub fn Layout.block_count(self) -> Size { @stream_size.ceil_div(@payload_size()) }

pub fn Layout.disk_size(self) -> Int { @stream_size + header_size * @block_count() }

// Returns the checksum that a block should have, and leaves its header spoiled. The block's number
// is mixed in to catch a read from the wrong place.
fn Layout.checksum(self, number: Size, edit block: [u8]) -> u32 {
  require block.size >= header_size

  // A CRC is faster over a multiple of 64 bytes, so this one takes in the whole block. That gives
  // the same answer, because a CRC's register only gets xored into the next 4 bytes, and an empty
  // register stays empty over zeros. crc32c inverts its first argument to get the register.
  register = ~(@salt ^ u32.wrap(number))
  block.store_le64(0, u64(block.load_le32(checksum_size) ^ register) << 32)
  crc.crc32c(u32.max_value(), block)
}

// Fills in the checksum of a block that's otherwise complete.
fn Layout.seal(self, number: Size, edit block: [u8]) {
  carried = block.load_le32(checksum_size)
  block.store_le32(0, @checksum(number, edit block))
  block.store_le32(checksum_size, carried)
}

// Checks a run of blocks whose first has the number `first`, and closes up their payloads in place.
// Returns where the records then start and end. The start is that of a whole record, but the end
// may be inside one.
pub fn Layout.join(self, first: Size, edit run: [u8]) -> (Size, Size) fails DamagedBlock {
  require run.size >= header_size
  claim if succeeds { result.0 <= result.1 <= run.size }

  var start: Size = header_size, end: Size = header_size
  for offset in 0..run.size by @block_size {
    invariant start <= end <= run.size and end <= offset + header_size

    number = first + offset / @block_size
    block_end = min(offset + @block_size, run.size)
    carried = @open(number, edit run[offset..block_end]) else fail DamagedBlock { block: number }
    payload_size = block_end - offset - header_size

    // Until a record has begun, what's carried over is the tail of one from before the run.
    if start == end { start += carried }
    if offset > 0 { run.copy_items(offset + header_size, end, payload_size) }
    end += payload_size
  }

  (start, end)
}

// Uses up a block's header, and returns how much is carried over, or none if the block is damaged.
fn Layout.open(self, number: Size, edit block: [u8]) -> Size? {
  claim if result is some(carried) { carried <= block.size - header_size }

  if block.size < header_size { return none }
  (stored, carried) = (block.load_le32(0), Int(block.load_le32(checksum_size)))
  if stored != @checksum(number, edit block) { return none }
  if carried <= block.size - header_size { carried } else { none }
}

// Takes the stream a piece at a time, and holds back the block that isn't complete yet.
pub type Packer { layout: Layout, packed_size: Size, open_block: List<u8> }

pub fn Packer.new(layout: Layout) -> Packer { Packer { layout, packed_size: 0, open_block: [] } }

// Packs some whole records, and appends each block that they complete to `output`. For each record
// that has the first byte of any blocks, `on_blocks` is given its name and how many they are.
pub fn Packer.pack(edit self, records: [u8], edit output: List<u8>, on_blocks: fn([u8], Size)) {
  require @packed_size + records.size <= @layout.stream_size, @open_block.size < @layout.block_size
  claim terminates

  payload_size = @layout.payload_size()
  var at: Size = 0, record_start: Size = 0
  while at < records.size {
    invariant @open_block.size < @layout.block_size
    decreases records.size - at

    if @open_block.is_empty() {
      record_start = start_of_record_at(records, record_start, at)
      first = record.parse_whole(records, record_start)
      carried = if record_start == at { 0 } else { min(first.end - at, payload_size) }
      @open_block.put_le32(0)
      @open_block.put_le32(u32(carried))
      if at - record_start < payload_size {
        on_blocks(first.name(records), (first.end - at).ceil_div(payload_size))
      }
    }

    size = min(@layout.block_size - @open_block.size, records.size - at)
    @open_block.extend(records[at..at + size])
    @packed_size += size
    at += size
    if @open_block.size == @layout.block_size or @packed_size == @layout.stream_size {
      @close_block(edit output)
    }
  }
}

fn Packer.close_block(edit self, edit output: List<u8>) {
  number = (@packed_size - 1) / @layout.payload_size()
  @layout.seal(number, edit @open_block)
  output.extend(@open_block)
  @open_block.clear()
}

// Walks on from the record that begins at `earlier`, to the one that has the byte at `position`.
fn start_of_record_at(records: [u8], earlier: Size, position: Size) -> Size {
  var start = earlier
  loop {
    decreases records.size - start

    end = record.parse_whole(records, start).end
    if end > position { return start }
    start = end
  }
}
