// The index that stays in memory, which is the first bin of each block, and lookups through it.

part of oneread

// Most lookups read one block, and one of the default size needs no memory from the heap.
const stack_buffer_size = 4096

pub type Index {
  pub readonly object_count: Size,
  pub readonly memory_budget: Size,
  pub readonly seed: u64,
  pub readonly label: List<u8>,
  layout: Layout,
  first_bins: EliasFano,
}
  claim bins.memory_with_label(@first_bins.allocated_bytes(), @label.size) <= @memory_budget
  claim @first_bins.capacity == @layout.block_count()

// Some objects, in the order that they're stored, and the bytes of a disk.
internal spec data Store { objects: List<Object>, disk: List<u8> }

// The disk has just the store's objects, and this index has the first bin of each of its blocks.
// `build` proves this of what it writes, and `get` relies on it.
internal spec fn Index.is_for(self, store: Store) -> Bool {
  opaque
  @layout.is_disk_of(store.disk, store.objects)
    and model.is_in_order(store.objects, @seed)
    and @first_bins.size == @layout.block_count()
    and @has_first_bins(cells_of(store.objects))
}

spec fn Index.has_first_bins(self, cells: [model.Cell]) -> Bool {
  every block in 0..@first_bins.size {
    cells.get(block * @layout.payload_size()) is some(cell)
      and @first_bins.values[block] == @bin_of_hash(cell.object.hash(@seed))
  }
}

spec fn Index.bin_of_hash(self, hash: u64) -> Int { bins.scaled(hash, @bin_count()) }

// A stored name gets its own value, and any other name gets none.
internal spec fn is_answer(objects: [Object], name: [u8], answer: List<u8>?) -> Bool {
  is_stored = any object in objects { object.name == name }
  (answer is not none) == is_stored and every object in objects {
    if object.name == name { answer == object.value }
  }
}

// The bins fit the budget beside the label, and one more wouldn't, unless there's one for each byte
// of the disk.
spec fn Index.has_most_bins(self) -> Bool {
  are_most_bins(@bin_count(), @layout, @memory_budget, @label.size)
}

spec fn are_most_bins(count: Size, layout: Layout, budget: Size, label_size: Size) -> Bool {
  opaque
  layout.block_count() <= count <= layout.disk_size()
    and bins.index_bytes(layout, count, label_size) <= budget
    and (count == layout.disk_size() or bins.index_bytes(layout, count + 1, label_size) > budget)
}

// What an index is made with. Filling it never changes any of this.
spec data Setup { seed: u64, memory_budget: Size, label: List<u8>, layout: Layout }

spec fn Index.setup(self) -> Setup {
  Setup { seed: @seed, memory_budget: @memory_budget, label: @label, layout: @layout }
}

spec fn Options.setup(self, layout: Layout) -> Setup {
  Setup { seed: @seed, memory_budget: @memory_budget, label: @label, layout }
}

// Returns an index that's waiting to be told of each of the layout's blocks.
fn Index.new(layout: Layout, object_count: Size, options: Options) -> Index fails BudgetTooSmall {
  claim if succeeds { result.has_most_bins() }

  bin_count = bins.choose_count(layout, options.memory_budget, options.label.size)
  Index {
    object_count,
    memory_budget: options.memory_budget,
    seed: options.seed,
    label: copy options.label,  // Without `copy`, it could be moved here with its spare room.
    layout,
    first_bins: EliasFano.new(layout.block_count(), bin_count),
  }
}

// The index has a block for each of these hashes, whose first bin is that hash's.
spec fn Index.has_bins_of(self, hashes: [u64]) -> Bool {
  @first_bins.size == hashes.size
    and every i in 0..hashes.size { @first_bins.values[i] == @bin_of_hash(hashes[i]) }
}

// The index could have a block for each of these hashes.
spec fn Index.has_room_for(self, hashes: [u64]) -> Bool {
  hashes.size <= @layout.block_count() <= @bin_count() and every j in 0..hashes.size {
    every i in 0..j { hashes[i] <= hashes[j] }
  }
}

// Gives each of the blocks that come next a first bin, which is that of its owner's hash. `earlier`
// has the hashes for the blocks so far. This is how both a build and a recovery fill an index.
// It's inline because a recovery of small blocks calls it for almost every object.
inline fn Index.add_blocks(edit self, owners: [BlockOwner], earlier: ProofOnly<List<u64>>) {
  spec hashes = earlier + keys_of(owners)

  proved require @has_bins_of(earlier) and @has_room_for(hashes)
  claim @has_bins_of(hashes) and @bin_count() == (old self).bin_count()

  for i, owner in owners {
    invariant @has_bins_of(earlier + keys_of(owners[..i]))
      and @bin_count() == (old self).bin_count()

    bin = bins.bin_of(owner.key, @bin_count())
    for count in 0..owner.count {
      spec done = earlier + keys_of(owners[..i]) + repeated(owner.key, count)

      invariant @has_bins_of(done) and @bin_count() == (old self).bin_count()

      proof blocks.keys_join(owners[..i + 1], owners[i + 1..])
      prove owners[..i + 1] + owners[i + 1..] == owners
      prove done.size < hashes.size and hashes[..done.size + 1] == done + [owner.key]
      proof if done.last() is some(last) {
        bins.bins_keep_hashes_in_order(last, owner.key, @bin_count())
      }

      @first_bins.push(bin)
    }
  }
}

// The bytes of memory that the index keeps, with its label.
pub fn Index.memory_size(self) -> Int {
  claim @first_bins.allocated_bytes() + @label.size + 256 <= result <= @memory_budget

  bins.memory_with_label(@first_bins.allocated_bytes(), @label.size)
}

pub fn Index.bin_count(self) -> Size { @first_bins.limit }

pub fn Index.block_size(self) -> BlockSize { @layout.block_size }

pub fn Index.block_count(self) -> Size { @layout.block_count() }

// The bytes that the objects take on the device.
pub fn Index.disk_size(self) -> Size { @layout.disk_size() }

// Returns the value that was stored under this name, or none if there wasn't one.
pub fn Index.get(self, name: [u8]) -> List<u8>? fails DeviceError | DamagedBlock uses Device {
  claim Device.read.calls.size <= 1
  claim Device.append never called
  claim never panics except [disk.SimulatedDisk.read]  // Its counts could overflow.

  // It reads just the blocks that `locate` gives.
  claim before Device.read(offset, into) {
    range = @locate(name)
    offset == range.start * @layout.block_size
      and offset + into.size == min(range.end * @layout.block_size, @disk_size())
  }

  // Whatever the device holds, an answer is never made from a failed read or an unchecked block.
  claim if succeeds {
    every Device.read(_, into) returned answer {
      answer is :done and @layout.is_intact_run(@locate(name).start, into)
    }
  }

  // On a device that holds its store, the answer is right, and only a failed read can prevent one.
  claim every store: Store {
    if @is_for(store) and device_holds(store.disk) {
      if succeeds {
        is_answer(store.objects, name, result)
      } else {
        Device.read called and not Device.read returned :done
      }
    }
  }

  // The buffer is cleared while the index's memory is on its way.
  bin = @bin_of(name)
  @first_bins.prefetch(bin)
  var on_stack = [u8(0); stack_buffer_size], on_heap = List<u8>()
  range = @blocks_of(bin)
  proof @range_serves_every_store(name, range)
  if range.start == range.end { return none }

  offset = range.start * @layout.block_size
  size = min(range.end * @layout.block_size, @disk_size()) - offset
  if size > stack_buffer_size { on_heap = List.filled(size, u8(0)) }
  edit run = if size > stack_buffer_size { on_heap[..] } else { on_stack[..size] }
  disk.read(offset, edit run)
  spec fetched = run
  (start, end) = @layout.join(range.start, edit run)

  // A record that the run cuts short is the next block's first, so it's in a later bin.
  records = run[start..end]
  proof @search_serves_every_store(name, range, fetched, records)
  found = try record.find(records, name)
  found.value(records)
}

// Returns the blocks that `get` would read for this name, without using the device. If there are
// none, the name is absent.
pub fn Index.locate(self, name: [u8]) -> BlockRange {
  claim @is_range_of(result, @bin_of_hash(model.hash_of_name(name, @seed)))
  claim every store: Store {
    if @is_for(store) { @covers(result, store.objects, name) }
  } by {
    @range_serves_every_store(name, result)
  }

  claim never allocates

  bin = @bin_of(name)
  @first_bins.prefetch(bin)
  @blocks_of(bin)
}

// A block holds the bins from its own first bin to the next block's. The range has every block that
// may hold the bin, and no other.
spec fn Index.is_range_of(self, range: BlockRange, bin: Int) -> Bool {
  firsts = @first_bins.values
  range.end <= firsts.size
    and (range.start == 0 or (range.start < range.end and firsts[range.start] < bin))
    and (range.end == firsts.size or bin < firsts[range.end])
    and every block in 0..firsts.size {
      (range.start <= block < range.end)
        == (firsts[block] <= bin and (block == firsts.size - 1 or bin <= firsts[block + 1]))
    }
}

// If an object has this name, its whole record is in the range's blocks.
spec fn Index.covers(self, range: BlockRange, objects: [Object], name: [u8]) -> Bool {
  every i in 0..objects.size {
    if objects[i].name == name {
      @layout.position_of(range.start) <= start_of(objects, i)
        and start_of(objects, i + 1) <= @layout.position_of(range.end)
    }
  }
}

fn Index.blocks_of(self, bin: Size) -> BlockRange {
  claim @is_range_of(result, bin)

  (below, up_to) = @first_bins.ranks(bin)
  bins.block_range(below, up_to)
}

fn Index.bin_of(self, name: [u8]) -> Size {
  claim result == @bin_of_hash(model.hash_of_name(name, @seed))

  bins.bin_of(partition.hash_of(name, @seed), @bin_count())
}
