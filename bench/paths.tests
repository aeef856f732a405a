import oneread/disk { Device, SimulatedDisk }

test "the names are distinct, and have 20 to 60 bytes" {
  var names = Set<List<u8>>(), name = List<u8>()
  for number in 0..2000 {
    write_name(number, edit name)
    names.add(name)
  }

  sizes = names.map(each_name => each_name.size)
  expect names.size == 2000 and sizes.min() == 20 and sizes.max() == 60
}

test "four lookups in five find their value" with Device = SimulatedDisk {} {
  workload = Workload.new(2000)
  expect 750 < workload.look_up(workload.build(), 1000) < 850
}
