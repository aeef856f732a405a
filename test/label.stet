// A label that's too large for the unit tests, through a build, a load and a recovery.

import oneread { BudgetTooSmall, Index, Options }
import random
import oneread/disk { Device, SimulatedDisk }

fn check(holds: Bool) {
  if not holds { panic("a label broke one of the rules") }
}

fn build_owl(options: Options) -> Index {
  oneread.build(options, (edit builder) => builder.add("owl", "hoots"))
}

fn least_budget(label: [u8]) -> Size {
  _ = build_owl(Options { memory_budget: label.size, label }) catch BudgetTooSmall(refusal) {
    return refusal.needed
  }

  panic("a label left no room for its index, and wasn't refused")
}

fn main() {
  var rng = random.new(1)
  label = rng.bytes(100_000_000)
  with Device = SimulatedDisk {} {
    options = Options { memory_budget: least_budget(label), label }
    built = build_owl(options)
    loaded = Index.from_bytes(built.to_bytes())
    recovered = oneread.recover(options, built.disk_size())
    for index in [built, loaded, recovered] {
      check(index.label == label and index.disk_size() == 18)
      check(label.size < index.memory_size() <= options.memory_budget)
      check(index.get("owl") is some(value) and value == "hoots".bytes)
    }
  }
}
