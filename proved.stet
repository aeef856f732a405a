// Laws about several calls. This file is only here for its proofs, and users can't import it.

import ./device_calls { appended, device_holds }
import ./disk { Device }
import ./model { Object }
import ./oneread { Builder, Index, Options }
import ./record

// A record reads back exactly, whatever lies before and after it.
pub fn record_reads_back(before: [u8], name: [u8], value: [u8], after: [u8]) -> Bool {
  claim result

  var records = copy before
  record.append(edit records, name, value)
  end = records.size
  records.extend(after)

  found = record.parse(records, before.size) else return false
  found.name(records) == name and found.value(records) == value and found.end == end
}

// The whole trip. After a build, each stored name gets its own value and any other name gets none,
// as long as the device reads back what it was given.
pub fn build_and_get<E>(options: Options, source: fn(edit Builder) fails E, name: [u8]) -> List<u8>?
    uses Device {
  claim every objects: List<Object> {
    if succeeds and oneread.source_added(objects) and device_holds(appended()) {
      oneread.is_answer(objects, name, result)
    }
  }

  index = oneread.build(options, source)
  answer = index.get(name)
  proof answer_ignores_order(name, answer)
  answer
}

proof fn answer_ignores_order(name: [u8], answer: List<u8>?) {
  claim every store: oneread.Store {
    every objects: List<Object> {
      if oneread.has_same_objects(store.objects, objects)
          and oneread.is_answer(store.objects, name, answer) {
        oneread.is_answer(objects, name, answer)
      }
    }
  }
}

// An index that's recovered from a built one's store, with any budget and label, gives the same
// answers.
pub fn recover_and_get(built: Index, memory_budget: Size, label: [u8], name: [u8]) -> List<u8>?
    uses Device {
  claim every store: oneread.Store {
    if succeeds and built.is_for(store) and device_holds(store.disk) {
      oneread.is_answer(store.objects, name, result)
    }
  }

  options = Options { memory_budget, block_size: built.block_size(), seed: built.seed, label }
  index = oneread.recover(options, built.disk_size())
  proof built.shares_shape_with(index)
  index.get(name)
}

// A saved index always loads, and is then for the same store and has the same label.
pub fn save_and_load(index: Index) -> Index {
  claim every store: oneread.Store {
    if index.is_for(store) {
      succeeds and result.is_for(store) and result.label == index.label
    }
  }

  Index.from_bytes(index.to_bytes())
}

// Whatever budget an index was saved with, one that's large enough opens its store.
pub fn load_with_budget(saved: [u8], memory_budget: Size) -> Index {
  claim every index: Index {
    every store: oneread.Store {
      if index.is_saved_as(saved) and index.is_for(store) and index.memory_size() <= memory_budget {
        succeeds and result.is_for(store) and result.label == index.label
      }
    }
  }

  Index.from_bytes(saved, memory_budget)
}
