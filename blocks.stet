// Cuts a stream of records into blocks, and joins a run of blocks back into records. The cuts fall
// anywhere, even inside a record's sizes. Each block is:
//
//   4 bytes   a CRC-32C of the rest of the block
//   4 bytes   how much of the payload is carried over from a record that began in an earlier block
//   the rest  the payload, which is the next part of the stream
//
// Both numbers are little-endian. The last block isn't padded, so it may be short.

part packer, salt, unpacker, proofs/join, proofs/packing, proofs/packer, proofs/unpacker

import crc
import parallel
import ./model { Cell, Object, cells_of, owner_of, start_of, stream_of, total_size }
import ./partition { hash_of }
import ./record { Batch, Record, batched_objects, object_at }

const checksum_size = 4
pub const header_size = 8

// A block needs room for one byte of payload, and its header counts the payload in 32 bits.
pub type BlockSize = Int where header_size < it <= 1 << 32

pub data Layout {
  block_size: BlockSize,
  stream_size: Size,
  // A digest of every name and value. It goes into each checksum, so that another store's blocks
  // are refused.
  salt: u32,
} where disk_size_for(block_size, stream_size) <= 1 << 56

// Returns none if the disk would be too large to address.
pub fn Layout.new(block_size: BlockSize, stream_size: Size, salt: u32) -> Layout? {
  if disk_size_for(block_size, stream_size) > 1 << 56 { return none }
  Layout { block_size, stream_size, salt }
}

// Returns the layout of a disk with this many bytes, but for its salt, or none if its last block
// would have no payload.
pub fn Layout.of_disk(block_size: BlockSize, disk_size: Size) -> Layout? {
  claim if result is some(layout) {
    layout.block_size == block_size
      and layout.disk_size() == disk_size
      and layout.block_count() == disk_size.ceil_div(block_size)
  }

  if 0 < disk_size % block_size <= header_size { return none }
  Layout.new(block_size, disk_size - header_size * disk_size.ceil_div(block_size), 0)
}

fn disk_size_for(block_size: BlockSize, stream_size: Size) -> Int {
  stream_size + header_size * stream_size.ceil_div(block_size - header_size)
}

// A block doesn't hold what was written there. Either it was damaged, or this is the wrong disk.
pub data DamagedBlock { block: Size }

DamagedBlock is Shown {
  fn text(self) -> Text { "block {@block} is damaged, or belongs to another index" }
}

pub fn Layout.payload_size(self) -> Size { @block_size - header_size }

pub fn Layout.block_count(self) -> Size { @stream_size.ceil_div(@payload_size()) }

pub fn Layout.disk_size(self) -> Size { disk_size_for(@block_size, @stream_size) }

// Returns how many bytes the disk has, once this much of the stream is on it.
fn Layout.disk_size_at(self, position: Size) -> Int {
  claim result == @size_at(position)

  position + header_size * position.ceil_div(@payload_size())
}

// Returns how many of those are in complete blocks.
fn Layout.complete_size_at(self, position: Size) -> Int {
  claim result == @complete_at(position)

  if position == @stream_size { @disk_size() } else { position / @payload_size() * @block_size }
}

// Where a block ends on the disk.
fn Layout.block_end(self, number: Size) -> Int {
  proved require number < @block_count()
  claim result == @end_of(number)

  min((number + 1) * @block_size, @disk_size())
}

// The format, for claims. It has the stream's bytes in order, with a header before each block's.
// `bytes` is a piece of the disk that starts at `base`.
spec fn Layout.has_cell(self, bytes: [u8], base: Int, position: Int, cell: Cell) -> Bool {
  at = @offset_of(position) - base
  0 <= at < bytes.size
    and bytes[at] == cell.byte()
    and if @begins_block(position) {
      carried_in(bytes, at - header_size) == min(cell.tail(), @payload_size())
    }
}

pub spec fn Layout.block_of(self, position: Int) -> Int {
  opaque
  position / @payload_size()
}

spec fn Layout.begins_block(self, position: Int) -> Bool {
  opaque
  position % @payload_size() == 0
}

spec fn Layout.offset_of(self, position: Int) -> Int {
  position + header_size * (@block_of(position) + 1)
}

spec fn carried_in(bytes: [u8], header: Int) -> Int { le32_at(bytes, header + checksum_size) }

spec fn le32_at(bytes: [u8], at: Int) -> Int {
  if at < 0 or at + 4 > bytes.size { return -1 }
  Int(bytes[at]) + 0x100 * bytes[at + 1] + 0x1_0000 * bytes[at + 2] + 0x100_0000 * bytes[at + 3]
}

spec fn Layout.has_cells(self, bytes: [u8], base: Int, position: Int, cells: [Cell]) -> Bool {
  every i in 0..cells.size { @has_cell(bytes, base, position + i, cells[i]) }
}

// Apart from its checksums, the disk is these objects' records and the headers, and nothing else.
pub spec fn Layout.lays_out(self, disk: [u8], objects: [Object]) -> Bool {
  total_size(objects) == @stream_size
    and disk.size == @disk_size()
    and @has_cells(disk, 0, 0, cells_of(objects))
}

spec fn Layout.checksum_of(self, number: Int, body: [u8]) -> u32 {
  opaque
  crc.crc32c_of(@salt ^ u32(number.floor_mod(1 << 32)), body)
}

spec fn Layout.is_sealed(self, number: Int, block: [u8]) -> Bool {
  block.size >= header_size and le32_at(block, 0) == @checksum_of(number, block[checksum_size..])
}

spec fn Layout.is_intact(self, number: Int, block: [u8]) -> Bool {
  opaque
  @is_sealed(number, block) and carried_in(block, 0) <= block.size - header_size
}

pub spec fn Layout.is_disk_of(self, disk: [u8], objects: [Object]) -> Bool {
  @lays_out(disk, objects)
    and every number in 0..@block_count() { @is_sealed(number, @block_in(disk, number)) }
}

// Returns the checksum that a block should have, and leaves its header spoiled. The block's number
// is mixed in to catch a read from the wrong place.
fn Layout.checksum(self, number: Size, edit block: [u8]) -> u32 {
  require block.size >= header_size
  claim result == @checksum_of(number, (old block)[checksum_size..])
  claim block[header_size..] == (old block)[header_size..]

  // A CRC is faster over a multiple of 64 bytes, so this one takes in the whole block. That gives
  // the same answer, because a CRC's register only gets xored into the next 4 bytes, and an empty
  // register stays empty over zeros. crc32c inverts its first argument to get the register.
  register = ~(@salt ^ u32.wrap(number))
  block.store_le64(0, u64(block.load_le32(checksum_size) ^ register) << 32)
  proof register_can_lead(register, old block, block)
  crc.crc32c(u32.max_value(), block)
}

// Fills in the checksum of a block that's otherwise complete.
fn Layout.seal(self, number: Size, edit block: [u8]) {
  require block.size >= header_size
  claim @is_sealed(number, block) and block[checksum_size..] == (old block)[checksum_size..]

  carried = block.load_le32(checksum_size)
  block.store_le32(0, @checksum(number, edit block))
  block.store_le32(checksum_size, carried)
}

// Seals one block of a piece of the disk that starts at `base`.
fn Layout.seal_in(self, edit bytes: [u8], base: Size, number: Size) {
  proved require number < @block_count() and @is_within(number, base, base + bytes.size)
  claim @agree_but_for_checksums(old bytes, bytes, base)
  claim @has_sealed(bytes, base, number) and @keeps_seals(old bytes, bytes, base)

  (start, end) = (number * @block_size - base, @block_end(number) - base)
  @seal(number, edit bytes[start..end])
  proof @sealing_spares_the_rest(old bytes, bytes, base, number)
}

// Checks a run of blocks whose first has the number `first`, and closes up their payloads in place.
// Returns where the records then start and end. The start is that of a whole record, but the end
// may be inside one.
pub fn Layout.join(self, first: Size, edit run: [u8]) -> (Size, Size) fails DamagedBlock {
  require run.size >= header_size
  require first + run.size <= 1 << 56
  claim if succeeds { result.0 <= result.1 <= run.size }
  claim succeeds == @is_intact_run(first, old run)
  claim if succeeds { run[result.0..result.1] == @records_in(old run) }
  claim never panics
  claim terminates

  var start: Size = header_size, end: Size = header_size, offset = 0, number: Int = first
  while offset < run.size {
    invariant header_size <= start <= end <= run.size and end <= max(offset, header_size)
    invariant number >= first and offset == (number - first) * @block_size
    invariant number == first or offset - @block_size < run.size
    invariant offset >= run.size or run[offset..] == (old run)[offset..]
    invariant run[header_size..end] == @payloads(old run, number - first)
    invariant start == header_size + @skipped(old run, number - first)
    invariant every k in 0..number - first { @is_intact(first + k, @block_in(old run, k)) }
    decreases max(run.size - offset, 0)

    block_end = min(offset + @block_size, run.size)
    carried = @open(number, edit run[offset..block_end]) else fail DamagedBlock { block: number }
    payload_size = block_end - offset - header_size

    // Until a record has begun, what's carried over is the tail of one from before the run.
    if start == end { start += carried }
    if offset > 0 { run.copy_items(offset + header_size, end, payload_size) }
    end += payload_size
    offset += @block_size
    number += 1
  }

  proof @counts_blocks(run.size, number - first)
  proof @counts_blocks(run.size, number - first - 1)
  (start, end)
}

// Uses up a block's header, and returns how much is carried over, or none if the block is damaged.
pub fn Layout.open(self, number: Size, edit block: [u8]) -> Size? {
  claim if result is some(carried) { carried <= block.size - header_size }
  claim (result is not none) == @is_intact(number, old block)
  claim if result is some(carried) {
    carried == carried_in(old block, 0) and block[header_size..] == (old block)[header_size..]
  }

  if block.size < header_size { return none }
  (stored, carried) = (block.load_le32(0), Int(block.load_le32(checksum_size)))
  if stored != @checksum(number, edit block) { return none }
  if carried <= block.size - header_size { carried } else { none }
}
