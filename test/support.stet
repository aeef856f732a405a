// What the scripts in this folder share. A script can't import a .tests file, so the helpers that
// the unit tests need too are here, and the rest of theirs are in helpers.tests.

import crc
import oneread { BlockSize, BudgetTooSmall, Builder, Options }

pub fn check(holds: Bool, rule: Str) {
  if not holds { panic("it isn't so that {rule}") }
}

// Returns the least budget for a build, whatever budget the options have.
pub fn least_budget(options: Options, source: fn(edit Builder)) -> Size {
  too_small = Options { ..options, memory_budget: options.label.size }
  _ = oneread.build(too_small, source) catch BudgetTooSmall(refusal) { return refusal.needed }
  panic("a budget left no room for the index, and wasn't refused")
}

// Gives each of a disk's blocks the checksum that it would have with this salt.
pub fn change_salt(edit disk: [u8], block_size: BlockSize, salt: u32) {
  for start in 0..disk.size by block_size {
    body = disk[start..].first_items(block_size)[4..]
    disk.store_le32(start, crc.crc32c(salt ^ u32(start / block_size), body))
  }
}
