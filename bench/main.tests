import oneread/disk { Device, SimulatedDisk }

test "the workload's values come back" with Device = SimulatedDisk {} {
  workload = Workload { object_count: 500, largest_value: 99, noise: List.filled_by(355, u8.wrap) }
  index = workload.build(2)
  for number in 0..500 {
    expect index.get(name_of(number)) is some(value) and value == workload.value_of(number)
  }
}
