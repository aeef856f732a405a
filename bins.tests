import ./blocks { Layout }

fn layout_of(block_count: Size) -> Layout {
  Layout { block_size: 4096, stream_size: block_count * 4088, salt: 0 }
}

test bin_of {
  0, 10                     => 0
  0x7fff_ffff_ffff_ffff, 10 => 4
  0x8000_0000_0000_0000, 10 => 5
  0xffff_ffff_ffff_ffff, 10 => 9
}

test "a byte for each block and 16 KiB buy over 56 bins a block, for a billion or a trillion" {
  block_count = each(1_000_000_000, 1_000_000_000_000)
  bin_count = choose_count(layout_of(block_count), block_count + (16 << 10), 0)
  expect 56 * block_count < bin_count < 64 * block_count
}

test "a byte for each block and 16 KiB buy 18 bins a block for a million, where steps are coarse" {
  expect choose_count(layout_of(1_000_000), 1_000_000 + (16 << 10), 0) == 18_366_463
}

test "the budget that README.md advises buys at least 7 bins a block, whatever the store's size" {
  var block_count = 1
  while block_count < 1 << 30 {
    expect choose_count(layout_of(block_count), block_count + 4000, 0) >= 7 * block_count
    block_count += block_count / 100 + 1
  }
}

test "the budget that a refusal asks for is the least that works" {
  layout = layout_of(each(0, 1, 1000))
  label_size = each(0, 1, 5000)
  needed = choose_count(layout, 0, label_size) catch refusal { refusal.needed }
  expect choose_count(layout, needed, label_size) >= layout.block_count()
  expect choose_count(layout, needed - 1, label_size) fails BudgetTooSmall { .. }
}

test "no count of bins above the chosen one fits the budget" (spare: u8) {
  layout = Layout { block_size: 12, stream_size: 800, salt: 0 }
  label_size = each(0, 100)
  budget = index_bytes(layout, 200, label_size) + spare
  chosen = choose_count(layout, budget, label_size)
  expect index_bytes(layout, chosen, label_size) <= budget
  for larger in chosen + 1..=layout.disk_size() by 7 {
    expect index_bytes(layout, larger, label_size) > budget
  }
}

test "a huge budget buys only one bin for each byte of the disk" {
  expect choose_count(layout_of(1000), 1 << 56, 0) == 4_096_000
}
