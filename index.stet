// The index that stays in memory, which is the first bin of each block, and lookups through it.

part of oneread

// Most lookups read one block, and one of the default size needs no memory from the heap.
const stack_buffer_size = 4096

pub type Index {
  pub readonly object_count: Size,
  pub readonly memory_budget: Size,
  seed: u64,
  layout: Layout,
  first_bins: EliasFano,
}
  claim bins.memory_for(@first_bins.allocated_bytes()) <= @memory_budget

// Returns an index that's waiting to be told of each of the layout's blocks.
fn Index.new(layout: Layout, object_count: Size, memory_budget: Size, seed: u64) -> Index
    fails BudgetTooSmall {
  first_bins = EliasFano.new(layout.block_count(), bins.choose_count(layout, memory_budget))
  Index { object_count, memory_budget, seed, layout, first_bins }
}

// Records that the next `count` blocks each begin with a byte of the object that has this hash.
fn Index.add_blocks(edit self, hash: u64, count: Size) {
  bin = bins.bin_of(hash, @bin_count())
  for _ in 0..count { @first_bins.push(bin) }
}

// The bytes of memory that the index keeps.
pub fn Index.memory_size(self) -> Int {
  claim result <= @memory_budget

  bins.memory_for(@first_bins.allocated_bytes())
}

pub fn Index.bin_count(self) -> Size { @first_bins.limit }

pub fn Index.block_count(self) -> Size { @layout.block_count() }

// The bytes that the objects take on the device.
pub fn Index.disk_size(self) -> Size { @layout.disk_size() }

// Returns the value that was stored under this name, or none if there wasn't one.
pub fn Index.get(self, name: [u8]) -> List<u8>? fails DeviceError | DamagedBlock uses Device {
  claim Device.read.calls.size <= 1
  claim Device.append never called

  // The buffer is cleared while the index's memory is on its way.
  bin = @bin_of(name)
  @first_bins.prefetch(bin)
  var on_stack = [u8(0); stack_buffer_size], on_heap = List<u8>()
  range = @blocks_of(bin)
  if range.start == range.end { return none }

  offset = range.start * @layout.block_size
  size = min(range.end * @layout.block_size, @disk_size()) - offset
  if size > stack_buffer_size { on_heap = List.filled(size, u8(0)) }
  edit run = if size > stack_buffer_size { on_heap[..] } else { on_stack[..size] }
  disk.read(offset, edit run)
  (start, end) = @layout.join(range.start, edit run)

  // A record that the run cuts short is the next block's first, so it's in a later bin.
  records = run[start..end]
  found = try record.find(records, name)
  found.value(records)
}

// Returns the blocks that `get` would read for this name, without using the device. If there are
// none, the name is absent.
pub fn Index.locate(self, name: [u8]) -> BlockRange {
  claim never allocates

  bin = @bin_of(name)
  @first_bins.prefetch(bin)
  @blocks_of(bin)
}

fn Index.blocks_of(self, bin: Size) -> BlockRange {
  (below, up_to) = @first_bins.ranks(bin)
  bins.block_range(below, up_to)
}

fn Index.bin_of(self, name: [u8]) -> Size {
  bins.bin_of(partition.hash_of(name, @seed), @bin_count())
}
