import bytes

test "each band's charge ends at its last size, and the next band's begins a byte later" {
  (last_size, charge, next_charge) = each(
    (2 * kib, 2 * kib, 5 * kib),
    (64 * kib, 80 * kib, 96 * kib),
    (1 * mib, 1152 * kib, 1408 * kib),
    (4 * mib, 4 * mib + 128 * kib, 6 * mib + 128 * kib),
    (32 * mib, 32 * mib + 128 * kib, 34 * mib + 128 * kib),
  )

  expect charge_for(last_size) == 256 + charge and charge_for(last_size + 1) == 256 + next_charge
}

// The search for the most bins relies on this.
test "a longer list is never charged less" {
  for size in 0..40 << 20 by 512 { expect charge_for(size) <= charge_for(size + 1) }
}

test "the charge for a list covers the runtime's estimate of it" {
  for size in 0..70_000 by 7 {
    // This leaves 200 bytes of the fixed charge for the index's other fields.
    expect bytes.memory_size(List.filled(size, u8(0))) is some(measured)
      and measured + 200 <= charge_for(size)
  }
}

// These are from slow/memory.sh.
test "the charge for a list covers the memory that its index was measured to take" {
  (list_bytes, measured) = each(
    // These were loaded into fresh memory, for each way that the allocator keeps a list.
    (2048, 2274),
    (4096, 4529),
    (8192, 8937),
    (12_288, 13_268),
    (61_440, 61_745),
    (77_824, 82_287),
    (2_097_152, 2_103_588),
    (3_624_960, 3_633_152),
    (5_496_832, 6_361_088),
    (6_291_456, 6_361_088),
    (7_520_256, 8_458_240),
    // These were copies, or were made after their programs had freed other memory.
    (118_784, 135_576),
    (135_168, 167_485),
    (266_240, 330_888),
    (524_288, 558_026),
    (536_576, 701_374),
    (786_432, 840_756),
    (1_060_864, 1_114_112),
    (3_788_800, 4_259_880),
    (3_800_000, 4_260_126),
    (17_436_914, 21_037_738),
    (29_500_000, 33_624_064),
  )

  expect charge_for(list_bytes) >= measured
}
