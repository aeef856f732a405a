import bytes
import ./blocks { Layout }

fn layout_of(block_count: Size) -> Layout {
  Layout { block_size: 4096, stream_size: block_count * 4088, salt: 0 }
}

test bin_of {
  0, 10                     => 0
  0x7fff_ffff_ffff_ffff, 10 => 4
  0x8000_0000_0000_0000, 10 => 5
  0xffff_ffff_ffff_ffff, 10 => 9
}

test "a byte for each block and 16 KiB buy over 56 bins a block, for a billion or a trillion" {
  block_count = each(1_000_000_000, 1_000_000_000_000)
  bin_count = choose_count(layout_of(block_count), block_count + 4 * page_size, 0)
  expect 56 * block_count < bin_count < 64 * block_count
}

test "a byte for each block and 16 KiB buy 18 bins a block for a million, where steps are coarse" {
  expect choose_count(layout_of(1_000_000), 1_000_000 + 4 * page_size, 0) == 18_366_463
}

test "the budget that README.md advises buys at least 7 bins a block, whatever the store's size" {
  var block_count = 1
  while block_count < 1 << 30 {
    expect choose_count(layout_of(block_count), block_count + 4000, 0) >= 7 * block_count
    block_count += block_count / 100 + 1
  }
}

test "the budget that a refusal asks for is the least that works" {
  layout = layout_of(each(0, 1, 1000))
  label_size = each(0, 1, 5000)
  needed = choose_count(layout, 0, label_size) catch refusal { refusal.needed }
  expect choose_count(layout, needed, label_size) >= layout.block_count()
  expect choose_count(layout, needed - 1, label_size) fails BudgetTooSmall { .. }
}

test "no count of bins above the chosen one fits the budget" (spare: u8) {
  layout = Layout { block_size: 12, stream_size: 800, salt: 0 }
  label_size = each(0, 100)
  budget = index_bytes(layout, 200, label_size) + spare
  chosen = choose_count(layout, budget, label_size)
  expect index_bytes(layout, chosen, label_size) <= budget
  for larger in chosen + 1..=layout.disk_size() by 7 {
    expect index_bytes(layout, larger, label_size) > budget
  }
}

// The search for the most bins relies on this.
test "a longer list is never charged less" {
  for size in 0..40 << 20 by 512 { expect memory_for(size) <= memory_for(size + 1) }
}

test "a huge budget buys only one bin for each byte of the disk" {
  expect choose_count(layout_of(1000), 1 << 56, 0) == 4_096_000
}

test "the charge for a list covers the runtime's estimate of it" {
  for size in 0..70_000 by 7 {
    // This leaves 200 of the fixed bytes for the index's other fields.
    expect bytes.memory_size(List.filled(size, u8(0))) is some(measured)
      and measured + 200 <= memory_for(size)
  }
}

// These are from slow/memory.sh, for each way that the allocator keeps a list.
test "the charge for a list covers the memory that its index was measured to take" {
  (list_bytes, measured) = each(
    (2048, 2274),
    (4096, 4529),
    (8192, 8937),
    (12_288, 13_268),
    (61_440, 61_745),
    (77_824, 82_287),
    (2_097_152, 2_103_588),
    (3_624_960, 3_633_152),
    (5_496_832, 6_361_088),
    (6_291_456, 6_361_088),
    (7_520_256, 8_458_240),
  )

  expect memory_for(list_bytes) >= measured
}

// These indexes were copies, or were made after their programs had freed other memory.
test "the charge for a list covers the most that its index was measured to take" {
  (list_bytes, measured) = each(
    (118_784, 135_576),
    (135_168, 167_485),
    (266_240, 330_888),
    (524_288, 558_026),
    (536_576, 701_374),
    (786_432, 840_756),
    (1_060_864, 1_114_112),
    (3_788_800, 4_259_880),
    (3_800_000, 4_260_126),
    (17_436_914, 21_037_738),
    (29_500_000, 33_624_064),
  )

  expect memory_for(list_bytes) >= measured
}
