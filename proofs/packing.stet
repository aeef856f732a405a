// Why a batch's part of the disk has the format, with its whole blocks sealed.

part of blocks

// How many blocks have begun once this much of the stream is on the disk.
spec fn Layout.blocks_before(self, position: Int) -> Int {
  opaque

  claim if position >= 0 { result >= 0 }

  position.ceil_div(@payload_size())
}

spec fn Layout.size_at(self, position: Int) -> Int {
  position + header_size * @blocks_before(position)
}

spec fn Layout.room_at(self, position: Int) -> Int {
  opaque

  claim 0 <= result < @payload_size()

  @blocks_before(position) * @payload_size() - position
}

spec fn Layout.start_of(self, number: Int) -> Int {
  opaque
  number * @block_size
}

spec fn Layout.end_of(self, number: Int) -> Int {
  min(@start_of(number) + @block_size, @disk_size())
}

spec fn Layout.is_checksum(self, offset: Int) -> Bool {
  opaque
  offset % @block_size < checksum_size
}

spec fn Layout.agree_but_for_checksums(self, a: [u8], b: [u8], base: Int) -> Bool {
  a.size == b.size and every i in 0..a.size { a[i] == b[i] or @is_checksum(base + i) }
}

spec fn Layout.has_sealed(self, bytes: [u8], base: Int, number: Int) -> Bool {
  opaque
  (start, end) = (@start_of(number) - base, @end_of(number) - base)
  0 <= start <= end <= bytes.size and @is_sealed(number, bytes[start..end])
}

spec fn Layout.keeps_seals(self, before: [u8], after: [u8], base: Int) -> Bool {
  every number: Size {
    if @has_sealed(before, base, number) { @has_sealed(after, base, number) }
  }
}

spec fn Layout.is_within(self, number: Int, start: Int, end: Int) -> Bool {
  start <= @start_of(number) and @end_of(number) <= end
}

spec fn Layout.has_all_sealed(self, bytes: [u8], base: Int) -> Bool {
  every number in 0..@block_count() {
    if @is_within(number, base, base + bytes.size) { @has_sealed(bytes, base, number) }
  }
}

// The part is all of the disk that these objects take, if they go at `position` in the stream.
spec fn Layout.is_packed(self, part: [u8], position: Int, objects: [Object]) -> Bool {
  opaque
  base = @size_at(position)
  part.size == @size_at(position + total_size(objects)) - base
    and @has_cells(part, base, position, cells_of(objects))
    and @has_all_sealed(part, base)
}

pub spec fn repeated(key: u64, count: Int) -> List<u64> {
  claim result.size == max(count, 0) and every item in result { item == key }
  decreases max(count, 0)

  if count <= 0 { [] } else { repeated(key, count - 1) + [key] }
}

// A key for each block.
pub spec fn keys_of(owners: [BlockOwner]) -> List<u64> {
  last = owners.last() else return []
  keys_of(owners[..owners.size - 1]) + repeated(last.key, last.count)
}

// For each block that begins among the cells, the hash of the object that has its first byte.
pub spec fn Layout.first_hashes(self, cells: [Cell], position: Int, seed: u64) -> List<u64> {
  last = cells.last() else return []
  before = @first_hashes(cells[..cells.size - 1], position, seed)
  if @begins_block(position + cells.size - 1) { before + [last.object.hash(seed)] } else { before }
}

proof fn Layout.steps_one_byte(self, position: Int) {
  require position >= 0
  claim @blocks_before(position + 1) == @blocks_before(position) + Int(@begins_block(position))
  claim @offset_of(position) + 1 == @size_at(position + 1)
  claim not @is_checksum(@offset_of(position))
  claim if @begins_block(position) {
    every k in 1..5 { not @is_checksum(@offset_of(position) - k) }
  }
}

proof fn Layout.sizes_rise(self, earlier: Int, later: Int) {
  claim if earlier <= later { @blocks_before(earlier) <= @blocks_before(later) }
}

proof fn Layout.counts_blocks_begun(self, position: Int, size: Int) {
  spec room = @room_at(position)

  require size >= 0

  claim @blocks_before(position + size)
    == @blocks_before(position)
      + if size > room { (size - room).ceil_div(@payload_size()) } else { 0 }
}

// Cells don't depend on the bytes around them, on the checksums, or on where a piece was cut.
proof fn Layout.cells_move(
  self,
  a: [u8],
  a_base: Int,
  b: [u8],
  b_base: Int,
  position: Int,
  cells: [Cell],
) {
  spec start = @size_at(position)
  spec end = @size_at(position + cells.size)

  require position >= 0, @has_cells(a, a_base, position, cells)
  require max(a_base, b_base) <= start, end <= min(a_base + a.size, b_base + b.size)
  require every offset in start..end {
    a[offset - a_base] == b[offset - b_base] or @is_checksum(offset)
  }

  claim @has_cells(b, b_base, position, cells)

  prove every i in 0..cells.size { @has_cell(b, b_base, position + i, cells[i]) } by {
    @steps_one_byte(position + i)
    @sizes_rise(position + i + 1, position + cells.size)
  }
}

pub proof fn Layout.hashes_join(self, a: [Cell], b: [Cell], position: Int, seed: u64) {
  claim @first_hashes(a + b, position, seed)
    == @first_hashes(a, position, seed) + @first_hashes(b, position + a.size, seed)
  decreases b.size

  if b.size > 0 { @hashes_join(a, b[..b.size - 1], position, seed) }
}

pub proof fn Layout.object_has_one_hash(
  self,
  cells: [Cell],
  position: Int,
  object: Object,
  seed: u64,
) {
  require position >= 0, every cell in cells { cell.object == object }
  claim @first_hashes(cells, position, seed)
    == repeated(object.hash(seed), @blocks_before(position + cells.size) - @blocks_before(position))
  decreases cells.size

  if cells.size > 0 {
    @object_has_one_hash(cells[..cells.size - 1], position, object, seed)
    @steps_one_byte(position + cells.size - 1)
  }
}

// `copied` bytes of the object's record are in the part, as are the headers of the first `begun`
// blocks. The next byte goes at `at`, in a block that has `room` for more.
spec fn Layout.is_pen_at(
  self,
  part: [u8],
  base: Int,
  position: Int,
  object: Object,
  copied: Int,
  begun: Int,
  at: Int,
  room: Int,
) -> Bool {
  opaque
  position >= 0
    and 0 <= copied < object.size()
    and 0 <= room <= @payload_size()
    and room == begun * @payload_size() - position - copied
    and at == position + copied + header_size * begun - base
    and base <= @size_at(position)
    and @has_cells(part, base, position, object.cells()[..copied])
    and if room == @payload_size() {
      carried_in(part, at - header_size) == min(object.cells()[copied].tail(), room)
    }
}

proof fn Layout.pen_stays_in_record(
  self,
  part: [u8],
  base: Int,
  position: Int,
  object: Object,
  copied: Int,
  begun: Int,
  at: Int,
  room: Int,
) {
  spec left = object.size() - copied

  require @is_pen_at(part, base, position, object, copied, begun, at, room)

  claim room >= 0
    and base + at + left + (if left > room { header_size } else { 0 })
      <= @size_at(position + object.size())
}

proof fn Layout.pen_copies(
  self,
  before: [u8],
  after: [u8],
  base: Int,
  position: Int,
  object: Object,
  copied: Int,
  begun: Int,
  at: Int,
  room: Int,
  count: Int,
) {
  require @is_pen_at(before, base, position, object, copied, begun, at, room)
  require 0 <= count <= room,
    copied + count <= object.size(),
    0 <= at,
    at + count <= after.size == before.size
  require after[..at] == before[..at],
    after[at..at + count] == object.record()[copied..copied + count]
  claim @has_cells(after, base, position, object.cells()[..copied + count])
}

proof fn Layout.pen_fills_block(
  self,
  before: [u8],
  after: [u8],
  base: Int,
  position: Int,
  object: Object,
  copied: Int,
  begun: Int,
  at: Int,
  room: Int,
) {
  require @is_pen_at(before, base, position, object, copied, begun, at, room)
  require 0 <= copied,
    0 <= room,
    copied + room < object.size(),
    0 <= at,
    at + room <= after.size == before.size
  require after[..at] == before[..at],
    after[at..at + room] == object.record()[copied..copied + room]
  require carried_in(after, at + room)
    == if copied + room > 0 { min(object.size() - copied - room, @payload_size()) } else { 0 }
  claim @is_pen_at(
    after,
    base,
    position,
    object,
    copied + room,
    begun + 1,
    at + room + header_size,
    @payload_size(),
  )

  @pen_copies(before, after, base, position, object, copied, begun, at, room, room)
}

proof fn Layout.pen_ends_record(
  self,
  before: [u8],
  after: [u8],
  base: Int,
  position: Int,
  object: Object,
  copied: Int,
  begun: Int,
  at: Int,
  room: Int,
) {
  spec count = object.size() - copied

  require @is_pen_at(before, base, position, object, copied, begun, at, room)
  require 0 <= copied, 0 < count <= room, 0 <= at, at + count <= after.size == before.size
  require after[..at] == before[..at], after[at..at + count] == object.record()[copied..]

  claim @has_cells(after, base, position, object.cells())
  claim @size_at(position + object.size()) == base + at + count
    and @room_at(position + object.size()) == room - count

  @pen_copies(before, after, base, position, object, copied, begun, at, room, count)
}

proof fn Layout.part_gains_object(
  self,
  before: [u8],
  after: [u8],
  position: Int,
  objects: [Object],
  object: Object,
  seed: u64,
) {
  spec base = @size_at(position)
  spec here = position + total_size(objects)
  spec at = @size_at(here) - base

  require position >= 0, 0 <= at <= after.size == before.size, after[..at] == before[..at]
  require @has_cells(before, base, position, cells_of(objects)),
    @has_cells(after, base, here, object.cells())

  claim total_size(objects + [object]) == total_size(objects) + object.size()
  claim @has_cells(after, base, position, cells_of(objects + [object]))
  claim @first_hashes(cells_of(objects + [object]), position, seed)
    == @first_hashes(cells_of(objects), position, seed)
      + repeated(object.hash(seed), @blocks_before(here + object.size()) - @blocks_before(here))

  @cells_move(before, base, after, base, position, cells_of(objects))
  @hashes_join(cells_of(objects), object.cells(), position, seed)
  @object_has_one_hash(object.cells(), here, object, seed)
}

proof fn Layout.seal_moves(self, a: [u8], a_base: Int, b: [u8], b_base: Int, number: Int) {
  spec start = @start_of(number)
  spec end = @end_of(number)

  require @has_sealed(a, a_base, number),
    max(a_base, b_base) <= start <= end <= min(a_base + a.size, b_base + b.size)
  require a[start - a_base..end - a_base] == b[start - b_base..end - b_base]

  claim @has_sealed(b, b_base, number)
}

proof fn Layout.sealing_spares_the_rest(self, before: [u8], after: [u8], base: Int, number: Int) {
  spec start = @start_of(number) - base
  spec end = @end_of(number) - base

  require number >= 0, 0 <= start, start + header_size <= end <= after.size == before.size
  require after[..start] == before[..start],
    after[start + checksum_size..] == before[start + checksum_size..]
  require @is_sealed(number, after[start..end])

  claim @agree_but_for_checksums(before, after, base)
  claim @has_sealed(after, base, number) and @keeps_seals(before, after, base)
}

proof fn Layout.sealing_completes_part(
  self,
  unsealed: [u8],
  part: [u8],
  position: Int,
  objects: [Object],
  first: Int,
  end: Int,
) {
  spec base = @size_at(position)
  spec last = position + total_size(objects)

  require position >= 0, part.size == @size_at(last) - base
  require first == position.ceil_div(@payload_size()), end == last.ceil_div(@payload_size())
  require @has_cells(unsealed, base, position, cells_of(objects)),
    @agree_but_for_checksums(unsealed, part, base)
  require every number in first..end {
    if @end_of(number) <= base + part.size { @has_sealed(part, base, number) }
  }

  claim @is_packed(part, position, objects)

  @cells_move(unsealed, base, part, base, position, cells_of(objects))
}
