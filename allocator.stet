// A model of Stet's allocator: the most memory that it takes to keep a list of bytes.
//
// The allocator promises none of this, so slow/memory.sh measures it, and allocator.tests has some
// of those measurements. They were made on Linux for x86-64. README.md lists the bands for users.

const kib = 1 << 10
const mib = 1 << 20

const page_size = 4 * kib
const huge_page_size = 2 * mib

// Each list is charged this for the allocator's bookkeeping and its smallest size, and for the
// fields of the record that owns the list.
pub const fixed_charge = 256

// Covers the header of 64 KiB that a large list has, and the little more that was measured with it.
const header_charge = 128 * kib

// Returns the most memory that a list of this many bytes takes. That's all of the block that the
// allocator gives it, since any of a reused block may be resident.
pub fn charge_for(size: Size) -> Int {
  claim result >= size + fixed_charge

  fixed_charge + charge_in_band(size)
}

// Each band of sizes starts where the one above it ends.
fn charge_in_band(size: Size) -> Int {
  // At worst, a small list is rounded up to a power of two.
  if size <= 2 * kib { return size.round_up(power_of_two_for(size)) }

  // A larger one also wastes part of the slab that its block is cut from. Whole pages and a quarter
  // more cover both the block and that waste.
  if size <= 64 * kib {
    pages = size.round_up(page_size)
    return pages + pages / 4
  }

  // The blocks' sizes are now too far apart for that, so the waste is added to the block's own.
  if size <= 1 * mib { return block_for(size) + max(block_for(size) / 8, 16 * kib) }

  // A large list has a header, instead of a share of a slab.
  if size <= 4 * mib { return block_for(size) + header_charge }

  // Its block is now in huge pages, each of which is resident as a whole.
  if size <= 32 * mib {
    return block_for(size).round_up(huge_page_size) + header_charge
  }

  // The allocator has no set sizes of block this large, so only the huge pages round the list up.
  size.round_up(huge_page_size) + header_charge
}

// The allocator has four sizes of block between each power of two and the next.
fn block_for(size: Size) -> Int {
  require size > 64 * kib

  size.round_up(power_of_two_for(size) / 8)
}

// Returns the least power of two that's at least `size`.
fn power_of_two_for(size: Size) -> Int { 1 << u64(max(size - 1, 0)).bit_width() }
