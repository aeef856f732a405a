// Measures the memory that an index really takes, on Linux, and fails if that's more than it says.
// slow/memory.sh runs it.
//
//   memory WAY PAGES COUNT BUFFER OBJECTS BLOCK_SIZE BUDGET LABEL
//
// It stores OBJECTS values of 200 bytes, with a label of LABEL bytes. A BUDGET that's too small is
// raised to the least that will do. It then keeps COUNT more of that index in each of three rounds,
// and uses and drops a buffer of BUFFER bytes before each. WAY is loaded, copied, built or
// recovered, and PAGES is small or huge.

import cores
import io
import oneread { BlockSize, BudgetTooSmall, Index, Options }
import tasks
import oneread/disk { Device, SimulatedDisk }

// The allocator has given freed memory back by then.
const idle_time = 13s

type Way = loaded | copied | built | recovered
type Pages = small | huge

data Trial { way: Way, pages: Pages, count: Size, buffer: Size, objects: Size, options: Options }

fn build(objects: Size, options: Options) -> Index {
  value = "x".repeat(200)
  oneread.build(options, (edit builder) => {
    for i in 0..objects { builder.add("{i}", value) }
  })
}

fn settled_bytes() -> Int {
  _ = tasks.sleep(idle_time)
  totals = io.read("/proc/self/smaps_rollup").utf8_lossy()
  line = totals.lines().first_where(one => one.starts_with("Anonymous:"))
  1024 * (line?.words().get(1)?.to_int() else panic("Linux lists anonymous memory in kB"))
}

fn use_buffer(size: Size) {
  if List.filled(size, u8(1)).count(byte => byte == 1) != size { panic("a buffer has changed") }
}

// Returns how much the program grows for each further index that it keeps.
fn Trial.measure(self, index: Index) -> Int {
  saved = index.to_bytes()
  options = Options { ..@options, memory_budget: index.memory_budget }
  var kept = List<Index>(), totals = List<Int>()
  kept.reserve_exact(3 * @count)

  // Some growth comes only once, and isn't any index's: the allocator's own in the first round,
  // and a few huge pages in any. What an index takes comes in every round.
  for _ in 0..3 {
    for _ in 0..@count {
      use_buffer(@buffer)
      kept.push(match @way {
        :loaded => Index.from_bytes(saved)
        :copied => index
        :built => with Device = SimulatedDisk {} { build(@objects, options) }
        :recovered => oneread.recover(options, index.disk_size())
      })
    }

    totals.push(settled_bytes())
  }

  if kept.any(one => one != index) or saved != index.to_bytes() { panic("an index has changed") }
  min(totals[1] - totals[0], totals[2] - totals[1]) / @count
}

fn parse_arguments() -> Trial? {
  [way, pages, ..] = Env.args() else return none
  [count, buffer, objects, block_size, memory_budget, label_size] =
    Env.args()[2..].filter_map(argument => Size.of(try argument.to_int())) else return none
  if count == 0 { return none }
  Trial {
    way: try Way.from_name("{way}"),
    pages: try Pages.from_name("{pages}"),
    count,
    buffer,
    objects,
    options: Options {
      memory_budget,
      block_size: try BlockSize.of(block_size),
      label: List.filled(label_size, u8(1)),
    },
  }
}

fn main() -> u8 {
  trial = parse_arguments() else {
    Log.line("usage: memory WAY PAGES COUNT BUFFER OBJECTS BLOCK_SIZE BUDGET LABEL")
    return 2
  }

  with Device = SimulatedDisk {} {
    index = build(trial.objects, trial.options) catch BudgetTooSmall(refusal) {
      build(trial.objects, Options { ..trial.options, memory_budget: refusal.needed })
    }

    // Any sooner, and Linux would fill in the build's leftover pages while this is measuring.
    if trial.pages is :huge { cores.use_huge_pages() }
    taken = trial.measure(index)
    fits = taken <= index.memory_size()
    title = Env.args().map(argument => "{argument}").join(" ")
    verdict = if fits { "" } else { ", which is too much" }
    Console.print("{title}: says {index.memory_size()}, takes {taken}{verdict}")
    if fits { 0 } else { 1 }
  }
}
