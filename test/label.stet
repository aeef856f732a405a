// A label that's too large for the unit tests, through a build, a load and a recovery.

import oneread { Builder, Index, Options }
import random
import oneread/disk { Device, SimulatedDisk }
import ./support { check, least_budget }

fn add_owl(edit builder: Builder) { builder.add("owl", "hoots") }

fn main() {
  var rng = random.new(1)
  label = rng.bytes(100_000_000)
  with Device = SimulatedDisk {} {
    var options = Options { memory_budget: 0, label }
    options.memory_budget = least_budget(options, add_owl)
    built = oneread.build(options, add_owl)
    loaded = Index.from_bytes(built.to_bytes())
    recovered = oneread.recover(options, built.disk_size())
    for index in [built, loaded, recovered] {
      check(index.label == label, "the label comes back")
      check(index.disk_size() == 18, "the label isn't on the disk")
      check(label.size < index.memory_size() <= options.memory_budget, "the budget pays for it")
      check(index.get("owl") is some(value) and value == "hoots".bytes, "a name gets its value")
    }
  }
}
