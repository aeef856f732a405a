// Measures the memory that an index really takes, on Linux. slow/memory.sh runs it.
//
//   memory save BUDGET FILE    saves an index that has all the bins that the budget buys
//   memory label SIZE FILE     saves one that has few bins, and a label of that size
//   memory load FILE           loads it many times, and fails if a copy takes more than it says
//
// They're separate runs so that the copies can't reuse memory that the build has freed.

import io
import oneread { Index, Options }
import oneread/disk { Device, SimulatedDisk }

// Past 32 MB, the whole heap grows by huge pages, which would blur the measurement.
const loaded_bytes = 16 << 20

type Budget = Int where 400 <= it <= 1 << 30

fn save(memory_budget: Budget, file: Path) {
  // A block of 9 bytes holds one of a record's, and this many get 2 to 6 bits each. With records
  // of 50 bytes, every page of the index is written to.
  block_count = (memory_budget - 256) * 7 / 5
  index = with Device = SimulatedDisk {} {
    oneread.build(Options { memory_budget, block_size: 9 }, (edit builder) => {
      for i in 0..block_count / 50 { builder.add(u32(i).le_bytes(), [u8(0); 44]) }
    })
  }

  io.save(file, index.to_bytes())
}

fn save_labeled(size: Size, file: Path) {
  options = Options { memory_budget: 1 << 30, label: List.filled(size, u8(1)) }
  index = with Device = SimulatedDisk {} {
    oneread.build(options, (edit _) => {})
  }

  io.save(file, index.to_bytes())
}

fn resident_bytes() -> Int {
  totals = io.read("/proc/self/smaps_rollup").utf8_lossy()
  line = totals.lines().first_where(one => one.starts_with("Anonymous:"))
  1024 * (line?.words().get(1)?.to_int() else panic("Linux lists anonymous memory in kB"))
}

fn load(file: Path) -> Bool {
  saved = io.read(file)
  index = Index.from_bytes(saved)
  count = max(loaded_bytes / index.memory_size(), 4)
  var copies = List<Index>()
  copies.reserve_exact(count)
  before = resident_bytes()
  for _ in 0..count { copies.push(Index.from_bytes(saved)) }
  taken = (resident_bytes() - before) / copies.size
  title = "budget {index.memory_budget}, label {index.label.size}"
  Console.print("{title}: says {index.memory_size()}, takes {taken}")
  taken <= index.memory_size()
}

fn main() -> u8 {
  match Env.args() {
    ["save", budget, file] if budget.to_int() is some(n) and Budget.of(n) is some(valid) => {
      save(valid, "{file}")
      0
    }
    ["label", size, file] if size.to_int() is some(n) and Size.of(n) is some(valid) => {
      save_labeled(valid, "{file}")
      0
    }
    ["load", file] => if load("{file}") { 0 } else { 1 }
    else => {
      Log.line("usage: memory save BUDGET FILE, memory label SIZE FILE, or memory load FILE")
      2
    }
  }
}
