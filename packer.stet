// Packs sorted records into blocks, some batches at a time, with a core for each batch.

part of blocks

const prefetch_distance = 8

// The next `count` blocks each begin with a byte of the record that has this key.
pub data BlockOwner { key: u64, count: Size }

// Takes the stream some batches at a time, and holds back the block that isn't complete yet.
pub type Packer {
  pub readonly layout: Layout,
  packed_size: Size,  // Of the stream.
  buffer: List<u8>,
  buffer_start: Size,  // Where on the disk the buffer's first byte goes.
  complete_size: Size,  // The buffer begins with this many bytes of complete blocks.
  pub readonly objects: ProofOnly<List<Object>>,  // All that were packed.
  pub readonly output: ProofOnly<List<u8>>,  // All the complete blocks so far.
}
  claim @packed_size == total_size(@objects) <= @layout.stream_size
  claim @output.size == @buffer_start + @complete_size == @layout.complete_at(@packed_size)
  claim @complete_size <= @layout.size_at(@packed_size) - @buffer_start <= @buffer.size
    and @output[@buffer_start..] == @buffer[..@complete_size]
    and @layout.is_packed(
      @output + @buffer[@complete_size..@layout.size_at(@packed_size) - @buffer_start],
      0,
      @objects,
    )

pub fn Packer.new(layout: Layout) -> Packer {
  claim result.layout == layout and result.objects == [] and result.output == []

  Packer {
    layout,
    packed_size: 0,
    buffer: [],
    buffer_start: 0,
    complete_size: 0,
    objects: proof_only([]),
    output: proof_only([]),
  }
}

// Returns the blocks that the last call of `pack` completed, and where on the disk they go.
pub fn Packer.completed(self) -> (Size, [u8]) { (@buffer_start, @buffer[..@complete_size]) }

// Returns whether the whole stream has been packed.
pub fn Packer.is_finished(self) -> Bool {
  claim if result { @layout.is_disk_of(@output, @objects) }

  proof if @packed_size == @layout.stream_size { @layout.packing_makes_disk(@output, @objects) }
  @packed_size == @layout.stream_size
}

pub fn Packer.has_room_for(self, batches: [Batch]) -> Bool {
  claim result == (total_size(@objects) + batches.sum(batch => batch.size) <= @layout.stream_size)

  batches.sum(batch => i128(batch.size)) <= @layout.stream_size - @packed_size
}

// Adds the batches to the stream. Returns the records that have the first byte of any blocks, by
// the hashes of their names.
pub fn Packer.pack(edit self, batches: [Batch], seed: u64) -> List<BlockOwner> {
  spec batched = batched_objects(batches)

  proved require record.are_whole(batches)
  proved require total_size(@objects) + batches.sum(batch => batch.size) <= @layout.stream_size
  claim @layout == old @layout and @objects == old @objects + batched
  claim @completed().0 == (old @output).size and @output == old @output + @completed().1
  claim keys_of(result) == @layout.first_hashes(cells_of(batched), total_size(old @objects), seed)
  claim terminates

  (layout, position) = (@layout, @packed_size)
  base = @buffer_start + @complete_size
  held_size = layout.disk_size_at(position) - base
  spec held = @buffer[@complete_size..@complete_size + held_size]
  if @complete_size > 0 { @buffer.copy_items(@complete_size, 0, held_size) }

  @packed_size = position + batches.sum(batch => batch.size)
  proof layout.locates(@packed_size)
  end = layout.disk_size_at(@packed_size) - base
  @buffer.grow_to(end, 0)
  owners = layout.pack_batches(batches, position, edit @buffer[..end], seed)
  proof layout.disk_gains_piece(@output, held, @buffer[..end], @objects, batched)

  (@buffer_start, @complete_size) = (base, layout.complete_size_at(@packed_size) - base)
  @objects = proof_only(@objects + batched)
  @output = proof_only(@output + @buffer[..@complete_size])
  owners
}

// Packs each batch on a core of its own. They go at `position` in the stream, and `piece` is the
// disk from the start of that block to their end.
fn Layout.pack_batches(
  self,
  batches: [Batch],
  position: Size,
  edit piece: [u8],
  seed: u64,
) -> List<BlockOwner> {
  spec objects = batched_objects(batches)
  spec size = batches.sum(batch => batch.size)

  proved require record.are_whole(batches) and position + size <= @stream_size
  proved require piece.size == @size_at(position + size) - @complete_at(position)
  claim total_size(objects) == size and @is_piece(old piece, piece, position, objects)
  claim keys_of(result) == @first_hashes(cells_of(objects), position, seed)

  // Each batch's place is known in advance, both in the stream and in the piece.
  proof @held_block_is_open(position)
  base = @complete_size_at(position)
  var positions: List<Size> = [position]
  for k, batch in batches {
    invariant positions.size == k + 1 and are_positions(positions, position, batches[..k])

    positions.push(positions[k] + batch.size)
  }

  bounds = positions.map(start => @disk_size_at(start) - base)
  proof @bounds_rise(positions, bounds, position, batches)
  owner_lists = @pack_parts(batches, positions, bounds, edit piece, seed)

  // A block that's shared by several batches is sealed for the one that has its last byte.
  spec packed = piece
  var owners = List<BlockOwner>()
  for k, list in owner_lists {
    spec done = batched_objects(batches[..k])

    invariant position + total_size(done) == positions[k]
    invariant keys_of(owners) == @first_hashes(cells_of(done), position, seed)
    invariant @has_cells(packed, base, position, cells_of(done))
    invariant @agree_but_for_checksums(packed, piece, base) and @keeps_seals(packed, piece, base)
    invariant @has_sealed_up_to(piece, base, base + bounds[k])

    prove @has_batch(packed[bounds[k]..bounds[k + 1]], positions[k], batches[k])
    proof @piece_gains_batch(packed, base, position, batches, k, seed)
    proof keys_join(owners, list)
    owners.extend(list)

    spec before = piece
    shared = positions[k] / @payload_size()
    proof @shared_block_is_in_piece(position, positions[k])
    if positions[k] % @payload_size() != 0
        and base + bounds[k] < @block_end(shared) <= base + bounds[k + 1] {
      @seal_in(edit piece, base, shared)
    }

    proof @seals_reach_next_bound(packed, before, piece, base, positions[k], batches[k].objects())
  }

  proof @cells_move(packed, base, piece, base, position, cells_of(objects))
  owners
}

fn Layout.pack_parts(
  self,
  batches: [Batch],
  positions: [Size],
  bounds: [Int],
  edit piece: [u8],
  seed: u64,
) -> List<List<BlockOwner>> {
  proved require record.are_whole(batches) and positions.size == bounds.size == batches.size + 1
  proved require every j in 0..bounds.size {
    every i in 0..j + 1 { 0 <= bounds[i] <= bounds[j] <= piece.size }
  }

  proved require every k in 0..batches.size {
    bounds[k + 1] - bounds[k] == @size_at(positions[k] + batches[k].size) - @size_at(positions[k])
      and positions[k] + batches[k].size <= @stream_size
  }

  claim result.size == batches.size and piece[..bounds[0]] == (old piece)[..bounds[0]]
  claim every k in 0..batches.size {
    @has_batch(piece[bounds[k]..bounds[k + 1]], positions[k], batches[k])
  }

  claim every k in 0..batches.size { @are_owners(result[k], positions[k], batches[k], seed) }

  claim never panics
  claim terminates

  parallel.map_parts(edit piece, bounds, (k, edit part) => {
    @pack_batch(batches[k], positions[k], edit part, seed)
  })
}

// Fills `part` with the batch's records, which go at `position` in the stream, and with the
// headers of the blocks that begin among them. It seals the blocks that are wholly inside it.
fn Layout.pack_batch(
  self,
  batch: Batch,
  position: Size,
  edit part: [u8],
  seed: u64,
) -> List<BlockOwner> {
  spec objects = batch.objects()

  proved require batch.is_whole()
  proved require part.size == @size_at(position + batch.size) - @size_at(position)
  proved require position + batch.size <= @stream_size
  claim @has_batch(part, position, batch) and @are_owners(result, position, batch, seed)
  claim terminates

  owners = @put_records(batch, position, edit part, seed)
  base = @disk_size_at(position)
  spec unsealed = part
  first = position.ceil_div(@payload_size())
  end = (position + batch.size).ceil_div(@payload_size())
  prove first == @blocks_before(position) and end == @blocks_before(position + batch.size)
  for number in first..end {
    if @block_end(number) <= base + part.size { @seal_in(edit part, base, number) }
  }

  proof @sealing_completes_part(unsealed, part, position, objects, first, end)
  owners
}

inline fn Layout.put_records(
  self,
  batch: Batch,
  position: Size,
  edit part: [u8],
  seed: u64,
) -> List<BlockOwner> {
  spec objects = batch.objects()

  proved require batch.is_whole()
  proved require part.size == @size_at(position + batch.size) - @size_at(position)
  claim @has_cells(part, @size_at(position), position, cells_of(objects))
  claim keys_of(result) == @first_hashes(cells_of(objects), position, seed)
  claim terminates

  (records, payload_size) = (batch.records, @payload_size())

  // A record's size isn't known until it arrives, so as much is fetched as an average one spans.
  lines = min(part.size / max(batch.starts.size, 1) / 64 + 2, 8)

  // `room` is what remains of the current block, and `left` of the batch.
  var owners = List<BlockOwner>(), at: Size = 0, left = batch.size
  var room = position.ceil_div(payload_size) * payload_size - position
  spec base = @size_at(position)
  prove room == @room_at(position)
  for i, start in batch.starts {
    spec done = objects[..i]
    spec here = position + total_size(done)

    invariant left == batch.size - total_size(done) and at <= part.size
    invariant at == @size_at(here) - base and room == @room_at(here)
    invariant @has_cells(part, base, position, cells_of(done))
    invariant keys_of(owners) == @first_hashes(cells_of(done), position, seed)

    if batch.starts.get(i + prefetch_distance) is some(later) {
      for line in 0..lines { records.prefetch(Int(later) + 64 * line) }
    }

    record.prefetch_room(part, at)
    spec (object, earlier, from, before, owners_before) =
      (objects[i], objects[..i], position + total_size(objects[..i]), part, owners)
    prove object == object_at(records, start) and objects[..i + 1] == earlier + [object]
    proof model.streams_join(objects[..i + 1], objects[i + 1..])
    proof model.streams_gain_object(earlier, object)
    prove objects[..i + 1] + objects[i + 1..] == objects
    found = record.parse_whole(records, Size(start))
    bytes = records[Int(start)..found.end]
    if bytes.size > left { panic("a batch's records are larger than its size") }
    left -= bytes.size
    proof @counts_blocks_begun(from, bytes.size)
    proof @sizes_rise(from + bytes.size, position + batch.size)
    if bytes.size > room {
      owners.push(BlockOwner {
        key: hash_of(found.name(records), seed),
        count: (bytes.size - room).ceil_div(payload_size),
      })

      prove owners[..owners.size - 1] == owners_before
    }

    prove keys_of(owners)
      == keys_of(owners_before)
        + repeated(object.hash(seed), @blocks_before(from + bytes.size) - @blocks_before(from))
    (at, room) = @put_record(edit part, at, room, bytes, proof_only(object), proof_only(from))
    proof @part_gains_object(before, part, position, earlier, object, seed)
  }

  prove objects[..batch.starts.size] == objects
  if left > 0 { panic("a batch's records are smaller than its size") }
  owners
}

// Copies a record to `part`, from `start` on, with a header for each block that begins inside it.
// Returns where it ends, and the room that's then left in its last block.
inline fn Layout.put_record(
  self,
  edit part: [u8],
  start: Size,
  first_room: Size,
  bytes: [u8],
  object: ProofOnly<Object>,
  position: ProofOnly<Int>,
) -> (Size, Size) {
  spec base = @size_at(position) - start

  proved require bytes == object.record()
    and position >= 0
    and first_room == @room_at(position)
    and @size_at(position + bytes.size) - base <= part.size
  claim result.0 == @size_at(position + bytes.size) - base and result.0 <= part.size
  claim result.1 == @room_at(position + bytes.size)
  claim part[..start] == (old part)[..start] and @has_cells(part, base, position, object.cells())
  claim terminates

  payload_size = @payload_size()
  var at = start, room = first_room, rest = bytes
  spec var begun = @blocks_before(position)
  while rest.size > room {
    // What has been copied so far has the format, and so does the header of the current block.
    invariant @is_pen_at(part, base, position, object, bytes.size - rest.size, begun, at, room)
    decreases 2 * rest.size + Int(room == 0)

    spec (before, from, copied) = (part, at, bytes.size - rest.size)
    proof @pen_stays_in_record(part, base, position, object, copied, begun, at, room)
    part[at..at + room].copy_from(rest[..room])
    (at, rest) = (at + room, rest[room..])
    carried = if rest.size < bytes.size { min(rest.size, payload_size) } else { 0 }
    part.store_le32(at + checksum_size, u32(carried))
    proof @pen_fills_block(before, part, base, position, object, copied, begun, from, room)
    (at, room) = (at + header_size, payload_size)
    spec begun += 1
  }

  spec before = part
  part[at..at + rest.size].copy_from(rest)
  proof @pen_ends_record(
    before,
    part,
    base,
    position,
    object,
    bytes.size - rest.size,
    begun,
    at,
    room,
  )
  (at + rest.size, room - rest.size)
}
