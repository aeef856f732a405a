// Copies a store to another disk with larger blocks, and checks the copy against the original.

import oneread { Index, Options }
import oneread/disk { Device, SimulatedDisk }

fn main() {
  var old_disk = SimulatedDisk {}, new_disk = SimulatedDisk {}
  original = with Device = edit old_disk {
    oneread.build(Options { memory_budget: 1024, block_size: 512 }, (edit builder) => {
      for i in 0..1000 {
        builder.add("caption/{i}", "A heron, seen on day {i} of the survey")
      }
    })
  }

  with Device = edit new_disk {
    copied = oneread.build(Options { memory_budget: 1024 }, (edit builder) => {
      // The walk reads the old disk, while the build writes the new one.
      with Device = edit old_disk {
        original.walk((name, value) => {
          builder.add(name, value)
          :go_on
        })
      }
    })

    Console.print("{original.block_count()} blocks were copied into {copied.block_count()}")
    Console.print("A walk of the copy found {count_found(copied)} objects by their names")
  }
}

fn count_found(index: Index) -> Int {
  var count = 0
  index.walk((name, value) => {
    if index.get(name) is some(found) and found == value { count += 1 }
    :go_on
  })

  count
}
