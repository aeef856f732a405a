// The arithmetic of bins: how many a budget affords, which one a hash falls in, and which blocks
// may hold it.

import ./allocator
import ./blocks { Layout }
import ./elias_fano

// The budget can't hold an index with its label and one bin for each block, or the index that was
// saved with it. One of `needed` bytes would.
pub data BudgetTooSmall { budget: Size, needed: Int }

BudgetTooSmall is Shown {
  fn text(self) -> Text {
    "the index needs {@needed} bytes, but its memory budget is {@budget}"
  }
}

// Returns the most memory that an index takes, if its Elias-Fano list has this many bytes. A label
// is a second list, unless it's empty.
pub fn memory_with_label(list_bytes: Size, label_size: Size) -> Int {
  claim result >= list_bytes + label_size + allocator.fixed_charge

  label_charge = if label_size == 0 { 0 } else { allocator.charge_for(label_size) }
  allocator.charge_for(list_bytes) + label_charge
}

pub fn index_bytes(layout: Layout, bin_count: Size, label_size: Size) -> Int {
  memory_with_label(elias_fano.bytes_needed(layout.block_count(), bin_count), label_size)
}

// Returns the most bins that fit the budget beside a label. It stops at one for each byte of the
// disk, since more would take memory and save less than a byte of the average read.
pub fn choose_count(layout: Layout, budget: Size, label_size: Size) -> Size fails BudgetTooSmall {
  claim fails == (index_bytes(layout, layout.block_count(), label_size) > budget)
  claim if succeeds { index_bytes(layout, result, label_size) <= budget }
  claim if succeeds { layout.block_count() <= result <= layout.disk_size() }
  claim if succeeds and result < layout.disk_size() {
    index_bytes(layout, result + 1, label_size) > budget
  }

  // Fewer bins than blocks would save about a bit a block, and could make a lookup read the whole
  // disk.
  needed = index_bytes(layout, layout.block_count(), label_size)
  if needed > budget { fail BudgetTooSmall { budget, needed } }

  var low = layout.block_count(), high = layout.disk_size()
  while low < high {
    invariant layout.block_count() <= low <= high <= layout.disk_size()

    // `low` always fits, and one more than `high` never does.
    invariant index_bytes(layout, low, label_size) <= budget
    invariant high == layout.disk_size() or index_bytes(layout, high + 1, label_size) > budget

    middle = (low + high + 1) / 2
    if index_bytes(layout, middle, label_size) <= budget { low = middle } else { high = middle - 1 }
  }

  low
}

// Scales a hash to a bin. Unlike a remainder, this keeps hashes in order, so objects that are
// sorted by hash are sorted by bin, however many bins there are.
pub fn bin_of(hash: u64, bin_count: Size) -> Size {
  claim result < max(bin_count, 1)
  claim result == scaled(hash, bin_count)

  Size(hash.mul_high(u64(bin_count)))
}

pub spec fn scaled(hash: u64, count: Size) -> Int {
  opaque

  claim 0 <= result < max(count, 1)

  Int(hash) * count / (1 << 64)
}

pub proof fn bins_keep_hashes_in_order(smaller: u64, larger: u64, bin_count: Size) {
  require smaller <= larger

  claim bin_of(smaller, bin_count) <= bin_of(larger, bin_count)
  claim scaled(smaller, bin_count) <= scaled(larger, bin_count)
}

// The blocks from `start` up to, but not including, `end`.
pub data BlockRange { start: Size, end: Size } where start <= end

// Returns the blocks that may hold part of a bin, given how many blocks begin with an earlier bin,
// and how many with that bin or an earlier one. The bin may start inside the last of the former.
pub fn block_range(below: Size, up_to: Size) -> BlockRange {
  require below <= up_to

  BlockRange { start: max(below - 1, 0), end: up_to }
}
