// Keeps the objects in a real file, and their index in another. The first run builds birds.objects
// and birds.index in the current folder, and later runs only look things up.

import file_changes
import io
import oneread { Index, Options }
import oneread/disk { Device }

type FileDevice { file: io.File }

FileDevice is Device {
  fn read(self, offset: Size, edit into: [u8]) -> Device.read {
    size = @file.read_at(offset, edit into) catch e { return :failed("{e}") }
    if size == into.size { :done } else { :failed("the file is too short") }
  }

  fn append(self, offset: Size, bytes: [u8]) -> Device.append {
    size = @file.size() catch e { return :failed("{e}") }
    if size != offset { return :failed("the file has {size} bytes, not {offset}") }
    @file.write_at(offset, bytes) catch e { return :failed("{e}") }
    :done
  }
}

fn build_files() {
  device = FileDevice { file: file_changes.create("birds.objects") }
  index = with Device = device {
    oneread.build(Options { memory_budget: 1024 }, (edit builder) => {
      builder.add("heron", "stands very still")
      builder.add("tern", "flies from pole to pole")
    })
  }

  // The index is saved last, so that a crash can't leave one without its objects.
  device.file.sync()
  io.save("birds.index", index.to_bytes())
}

fn main() {
  if not io.exists("birds.index") { build_files() }

  index = Index.from_bytes(io.read("birds.index"))
  with Device = FileDevice { file: io.open("birds.objects") } {
    for name in ["tern", "dodo"] {
      Console.print("{name}: {index.get(name)?.utf8_lossy() else "absent"}")
    }
  }
}
