// Recovers the index of the store on standard input, and lists its objects. The store has to have
// the default block size and seed, as the birds.objects that demo/on_file.stet writes does.

// This is what proves that no bytes make a recovery or a walk hang.
must terminate

import io
import oneread { Options }
import oneread/disk { Device }

type ReadOnlyDisk { bytes: List<u8> }

ReadOnlyDisk is Device {
  fn read(self, offset: Size, edit into: [u8]) -> Device.read {
    if offset + into.size > @bytes.size { return :failed("the read goes past the disk's end") }
    into.copy_from(@bytes[offset..offset + into.size])
    :done
  }

  fn append(self, _offset: Size, _bytes: [u8]) -> Device.append { :failed("the disk is read-only") }
}

fn main() {
  bytes = io.read_stdin()
  size = bytes.size
  with Device = ReadOnlyDisk { bytes } {
    oneread.recover(Options { memory_budget: 1024 }, size).walk((name, value) => {
      Console.print("{name.utf8_lossy()}: {value.size} bytes")
      :go_on
    })
  }
}
