// Why the batches' parts, and the pieces from each call of `pack`, add up to a disk.

part of blocks

spec fn Layout.complete_at(self, position: Int) -> Int {
  opaque
  if position == @stream_size { @disk_size() } else { @start_of(@block_of(position)) }
}

spec fn are_positions(positions: [Size], first: Int, batches: [Batch]) -> Bool {
  positions.size == batches.size + 1
    and positions[0] == first
    and positions[batches.size] == first + batches.sum(batch => batch.size)
    and every k in 0..batches.size {
      positions[k + 1] == positions[k] + batches[k].size <= positions[batches.size]
    }
}

spec fn Layout.has_batch(self, part: [u8], position: Int, batch: Batch) -> Bool {
  opaque
  objects = batch.objects()
  total_size(objects) == batch.size and @is_packed(part, position, objects)
}

spec fn Layout.are_owners(
  self,
  owners: [BlockOwner],
  position: Int,
  batch: Batch,
  seed: u64,
) -> Bool {
  keys_of(owners) == @first_hashes(cells_of(batch.objects()), position, seed)
}

// The piece has gained the objects, after the bytes that it held, and its whole blocks are sealed.
spec fn Layout.is_piece(self, before: [u8], piece: [u8], position: Int, objects: [Object]) -> Bool {
  base = @complete_at(position)
  held_size = @size_at(position) - base
  0 <= held_size <= piece.size == before.size
    and @agree_but_for_checksums(before[..held_size], piece[..held_size], base)
    and @has_cells(piece, base, position, cells_of(objects))
    and @has_all_sealed(piece, base)
}

spec fn Layout.has_sealed_up_to(self, bytes: [u8], base: Int, end: Int) -> Bool {
  every number in 0..@block_count() {
    if @is_within(number, base, end) { @has_sealed(bytes, base, number) }
  }
}

proof fn Layout.locates(self, position: Int) {
  spec number = @block_of(position)
  spec index = position % @payload_size()

  require 0 <= position <= @stream_size

  claim number >= 0 and @start_of(number) >= 0 and number == position / @payload_size()
  claim @size_at(position) == @start_of(number) + if index == 0 { 0 } else { header_size + index }
  claim @size_at(position) + @stream_size - position <= @disk_size() == @size_at(@stream_size)
}

// Every block is either complete, or ends after this position.
proof fn Layout.held_block_is_open(self, position: Int) {
  spec base = @complete_at(position)

  require 0 <= position <= @stream_size

  claim 0 <= base <= @size_at(position)
  claim every number in 0..@block_count() {
    @start_of(number) < @end_of(number)
      and if @start_of(number) < base {
        @end_of(number) <= base
      } else {
        @end_of(number) > @size_at(position)
      }
  }
}

proof fn Layout.shared_block_is_in_piece(self, first: Int, position: Int) {
  spec number = position / @payload_size()

  require 0 <= first <= position <= @stream_size

  claim if position % @payload_size() != 0 {
    number < @block_count()
      and (@end_of(number) <= @size_at(position) or @complete_at(first) <= @start_of(number))
  }
}

proof fn Layout.nothing_is_packed(self) {
  claim @complete_at(0) == 0 and @size_at(0) == 0 and @is_packed([], 0, [])
}

proof fn Layout.bounds_rise(
  self,
  positions: [Size],
  bounds: [Int],
  position: Int,
  batches: [Batch],
) {
  require are_positions(positions, position, batches), positions[batches.size] <= @stream_size
  require bounds.size == positions.size
  require every k in 0..bounds.size { bounds[k] == @size_at(positions[k]) - @complete_at(position) }
  claim every k in 0..positions.size { position <= positions[k] }
  claim every j in 0..bounds.size {
    every i in 0..j + 1 { 0 <= bounds[i] <= bounds[j] <= bounds[batches.size] }
  } by {
    @held_block_is_open(position)
    prove every later in i..bounds.size { positions[i] <= positions[later] }
    @sizes_rise(positions[i], positions[j])
    @sizes_rise(positions[j], positions[batches.size])
  }
}

pub proof fn keys_join(a: [BlockOwner], b: [BlockOwner]) {
  claim keys_of(a + b) == keys_of(a) + keys_of(b)
  decreases b.size

  if b.size > 0 { keys_join(a, b[..b.size - 1]) }
}

proof fn Layout.piece_gains_batch(
  self,
  piece: [u8],
  base: Int,
  position: Int,
  batches: [Batch],
  k: Int,
  seed: u64,
) {
  spec done = batched_objects(batches[..k])
  spec more = batches[k].objects()
  spec both = batched_objects(batches[..k + 1])
  spec here = position + total_size(done)
  spec start = @size_at(here) - base
  spec end = @size_at(here + total_size(more)) - base

  require 0 <= k < batches.size, position >= 0, 0 <= start <= end <= piece.size
  require @has_cells(piece, base, position, cells_of(done)),
    @is_packed(piece[start..end], here, more)

  claim total_size(both) == total_size(done) + total_size(more)
  claim @has_cells(piece, base, position, cells_of(both))
  claim @first_hashes(cells_of(both), position, seed)
    == @first_hashes(cells_of(done), position, seed) + @first_hashes(cells_of(more), here, seed)

  model.streams_join(done, more)
  @cells_move(piece[start..end], base + start, piece, base, here, cells_of(more))
  @hashes_join(cells_of(done), cells_of(more), position, seed)
}

proof fn Layout.seals_reach_next_bound(
  self,
  packed: [u8],
  before: [u8],
  after: [u8],
  base: Int,
  position: Int,
  objects: [Object],
) {
  spec start = @size_at(position)
  spec end = @size_at(position + total_size(objects))
  spec shared = position / @payload_size()

  require 0 <= position <= @stream_size, base <= start <= end <= base + packed.size
  require @is_packed(packed[start - base..end - base], position, objects)
  require @keeps_seals(packed, before, base), @keeps_seals(before, after, base)
  require @has_sealed_up_to(before, base, start)
  require if position % @payload_size() != 0 and start < @end_of(shared) <= end {
    @has_sealed(after, base, shared)
  }

  claim @has_sealed_up_to(after, base, end)

  prove every number in 0..@block_count() {
    if @is_within(number, base, end) { @has_sealed(after, base, number) }
  } by {
    if @start_of(number) >= start {
      @seal_moves(packed[start - base..end - base], start, packed, base, number)
    }
  }
}

proof fn Layout.disk_gains_piece(
  self,
  output: [u8],
  held: [u8],
  piece: [u8],
  objects: [Object],
  more: [Object],
) {
  spec position = total_size(objects)
  spec base = @complete_at(position)
  spec end = position + total_size(more)

  require end <= @stream_size, output.size == base, @is_packed(output + held, 0, objects)
  require held.size <= piece.size == @size_at(end) - base
  require @agree_but_for_checksums(held, piece[..held.size], base)
  require @has_cells(piece, base, position, cells_of(more)), @has_all_sealed(piece, base)

  claim total_size(objects + more) == end and @is_packed(output + piece, 0, objects + more)
  claim base <= @complete_at(end) <= @size_at(end)

  model.streams_join(objects, more)
  @nothing_is_packed()
  @held_block_is_open(position)
  @locates(end)

  @cells_move(output + held, 0, output + piece, 0, 0, cells_of(objects))
  @cells_move(piece, base, output + piece, 0, position, cells_of(more))
}

proof fn Layout.packing_makes_disk(self, disk: [u8], objects: [Object]) {
  require total_size(objects) == @stream_size, @is_packed(disk, 0, objects)
  claim @is_disk_of(disk, objects)

  unfold @is_packed(disk, 0, objects)
  @locates(@stream_size)
}

proof fn Layout.has_hash_for_block(self, cells: [Cell], seed: u64, number: Int) {
  spec hashes = @first_hashes(cells, 0, seed)

  claim hashes.size == @blocks_before(cells.size)
  claim if 0 <= number < hashes.size {
    cells.get(number * @payload_size()) is some(cell) and hashes[number] == cell.object.hash(seed)
  }

  decreases cells.size

  if cells.size > 0 { @has_hash_for_block(cells[..cells.size - 1], seed, number) }
}

pub proof fn Layout.has_hash_for_each_block(self, cells: [Cell], seed: u64) {
  spec hashes = @first_hashes(cells, 0, seed)

  require cells.size == @stream_size

  claim hashes.size == @block_count()
  claim every number in 0..hashes.size {
    cells.get(number * @payload_size()) is some(cell) and hashes[number] == cell.object.hash(seed)
  } by {
    @has_hash_for_block(cells, seed, number)
  }

  @has_hash_for_block(cells, seed, 0)
}

pub proof fn Layout.first_hashes_never_fall(self, objects: [Object], seed: u64) {
  spec hashes = @first_hashes(cells_of(objects), 0, seed)

  require model.hashes_never_fall(objects, seed)

  claim hashes.size == total_size(objects).ceil_div(@payload_size())
  claim if objects.last() is some(last) {
    every hash in hashes { hash <= last.hash(seed) }
  }

  claim every j in 0..hashes.size {
    every i in 0..j { hashes[i] <= hashes[j] }
  }

  decreases objects.size

  @has_hash_for_block(cells_of(objects), seed, 0)
  if objects.last() is some(last) {
    spec rest = objects[..objects.size - 1]
    @first_hashes_never_fall(rest, seed)
    @hashes_join(cells_of(rest), last.cells(), 0, seed)
    @object_has_one_hash(last.cells(), total_size(rest), last, seed)
  }
}
