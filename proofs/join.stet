// What `join` makes of any run of blocks, and what that is for a run from a disk that's laid out.

part of blocks

spec fn Layout.blocks_in(self, size: Int) -> Int {
  opaque
  size.ceil_div(@block_size)
}

spec fn Layout.block_in(self, run: [u8], k: Int) -> [u8] {
  start = k * @block_size
  if 0 <= start <= run.size { run[start..min(start + @block_size, run.size)] } else { [] }
}

pub spec fn Layout.is_intact_run(self, first: Int, run: [u8]) -> Bool {
  every k in 0..@blocks_in(run.size) { @is_intact(first + k, @block_in(run, k)) }
}

// The payloads of the run's first `count` blocks.
spec fn Layout.payloads(self, run: [u8], count: Int) -> List<u8> {
  decreases max(count, 0)

  if count <= 0 { return [] }
  block = @block_in(run, count - 1)
  @payloads(run, count - 1) + block[min(header_size, block.size)..]
}

// How much of those their headers say is carried over from before the run.
spec fn Layout.skipped(self, run: [u8], count: Int) -> Int {
  decreases max(count, 0)

  if count <= 0 { return 0 }
  before = @skipped(run, count - 1)
  if before < @payloads(run, count - 1).size { return before }
  before + carried_in(@block_in(run, count - 1), 0)
}

pub spec fn Layout.records_in(self, run: [u8]) -> List<u8> {
  all = @payloads(run, @blocks_in(run.size))
  all[@skipped(run, @blocks_in(run.size)).clamp(0, all.size)..]
}

proof fn Layout.counts_blocks(self, size: Int, k: Int) {
  claim (k < @blocks_in(size)) == (k * @block_size < size)
}

proof fn Layout.places_byte(self, number: Int, index: Int) {
  require number >= 0, 0 <= index < @payload_size()
  claim @block_of(number * @payload_size() + index) == number
  claim @begins_block(number * @payload_size() + index) == (index == 0)
}

// Where a block starts in the stream, or where the stream ends.
pub spec fn Layout.position_of(self, number: Int) -> Int {
  min(number * @payload_size(), @stream_size)
}

pub proof fn Layout.places_block(self, number: Int) {
  require 0 <= number <= @block_count()
  claim (number < @block_count()) == (number * @payload_size() < @stream_size)
  claim min(number * @block_size, @disk_size()) == @position_of(number) + header_size * number
  claim if number < @block_count() { number * @block_size + header_size < @disk_size() }
}

proof fn Layout.block_has_stream(self, disk: [u8], objects: [Object], number: Int) {
  spec block = @block_in(disk, number)
  spec start = number * @payload_size()
  spec end = @position_of(number + 1)

  require @lays_out(disk, objects), 0 <= number < @block_count()

  claim start < end and block.size == header_size + end - start
  claim block[header_size..] == stream_of(objects)[start..end]
  claim carried_in(block, 0) == min(cells_of(objects)[start].tail(), end - start)

  @places_block(number + 1)
  prove every i in 0..end - start { block[header_size + i] == stream_of(objects)[start + i] } by {
    @places_byte(number, i)
    model.cell_is_its_owners(objects, start + i)
  }

  @places_byte(number, 0)
  model.cell_is_its_owners(objects, start)
  prove @has_cell(disk, 0, start, cells_of(objects)[start])
}

// The blocks from `first` up to `end`.
pub spec fn Layout.run_of(self, disk: [u8], first: Int, end: Int) -> [u8] {
  (from, to) = (first * @block_size, min(end * @block_size, disk.size))
  if 0 <= from <= to { disk[from..to] } else { [] }
}

proof fn Layout.run_has_block(self, disk: [u8], first: Int, end: Int, k: Int) {
  require disk.size == @disk_size(), 0 <= first <= first + k < end <= @block_count()
  claim @block_in(@run_of(disk, first, end), k) == @block_in(disk, first + k)
  claim @blocks_in(@run_of(disk, first, end).size) == end - first

  @places_block(first + k)
  mul_monotonic(first + k + 1, end, @block_size)
}

proof fn Layout.run_has_stream(
  self,
  disk: [u8],
  objects: [Object],
  first: Int,
  end: Int,
  count: Int,
) {
  spec run = @run_of(disk, first, end)
  spec from = first * @payload_size()
  spec to = @position_of(first + count)

  require @lays_out(disk, objects), 0 <= first < end <= @block_count(), 0 <= count <= end - first

  claim 0 <= from <= to and from < @stream_size
  claim @payloads(run, count) == stream_of(objects)[from..to]
  claim @skipped(run, count) == min(cells_of(objects)[from].tail(), to - from)

  decreases count

  model.cell_is_its_owners(objects, from)
  if count > 0 {
    spec middle = (first + count - 1) * @payload_size()
    @run_has_stream(disk, objects, first, end, count - 1)
    @run_has_block(disk, first, end, count - 1)
    @block_has_stream(disk, objects, first + count - 1)
    model.tail_shrinks(objects, from, middle)
  }
}

// A run from a good disk passes its checks, and gives the stream from the first record that begins
// in it.
pub proof fn Layout.run_has_records(self, disk: [u8], objects: [Object], first: Int, end: Int) {
  spec run = @run_of(disk, first, end)
  spec from = start_of(objects, model.first_from(objects, @position_of(first)))
  spec to = @position_of(end)

  require @is_disk_of(disk, objects), 0 <= first < end <= @block_count()

  claim @is_intact_run(first, run)
  claim @records_in(run) == stream_of(objects)[min(from, to)..to]

  @run_has_block(disk, first, end, 0)
  @run_has_stream(disk, objects, first, end, end - first)
  model.tail_shrinks(objects, @position_of(first), @position_of(first))
  prove every k in 0..end - first { @is_intact(first + k, @block_in(run, k)) } by {
    @run_has_block(disk, first, end, k)
    @block_has_stream(disk, objects, first + k)
  }
}

spec fn register_after(register: u32, data: [u8], count: Int) -> u32 {
  require count <= data.size

  crc.Crc.register_after(register, crc32c_polynomial, data, count)
}

// A CRC's first 4 bytes are just xored into its register.
proof fn first_word_joins_register(register: u32, data: [u8], word: u32, count: Int) {
  require 0 <= count <= 4 <= data.size, every k in 0..4 { data[k] == u8.wrap(word >> (8 * k)) }
  claim register_after(register, data, count) ^ u32.wrap(u64(word) >> (8 * count))
    == crc.Crc.shift_bits(register ^ word, crc32c_polynomial, 8 * count)
  decreases count

  if count > 0 {
    spec before = register_after(register, data, count - 1)
    spec rest = u32.wrap(u64(word) >> (8 * (count - 1)))
    first_word_joins_register(register, data, word, count - 1)
    crc.shift_bits_add(register ^ word, crc32c_polynomial, 8 * (count - 1), 8)
    crc.shift_byte_splits(rest, crc32c_polynomial)
    crc.shift_bits_xor(before ^ u32(data[count - 1]), rest & 0xffff_ff00, crc32c_polynomial, 8)
    prove (before ^ u32(data[count - 1])) ^ (rest & 0xffff_ff00) == before ^ rest
    prove rest >> 8 == u32.wrap(u64(word) >> (8 * count))
  }
}

proof fn skips_first_word(register: u32, data: [u8], word: u32) {
  require data.size >= 4, every k in 0..4 { data[k] == u8.wrap(word >> (8 * k)) }
  claim register_after(register, data, data.size) == register_after(
    crc.Crc.shift_bits(register ^ word, crc32c_polynomial, 32),
    data[4..],
    data.size - 4,
  )

  first_word_joins_register(register, data, word, 4)
  crc.register_after_split(register, crc32c_polynomial, data, 4, data.size - 4)
}

proof fn register_can_lead(register: u32, block: [u8], spoiled: [u8]) {
  require header_size <= block.size == spoiled.size, block[header_size..] == spoiled[header_size..]
  require spoiled.load_le64(0) == u64(block.load_le32(checksum_size) ^ register) << 32
  claim crc.crc32c_of(u32.max_value(), spoiled) == crc.crc32c_of(~register, block[checksum_size..])

  spec carried = block.load_le32(checksum_size)
  skips_first_word(0, spoiled, 0)
  skips_first_word(0, spoiled[4..], carried ^ register)
  skips_first_word(register, block[4..], carried)
}
