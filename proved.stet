// Laws about several calls. This file is only here for its proofs, and users can't import it.

import leb128
import ./record

// A record reads back exactly, whatever lies before and after it.
pub fn record_reads_back(before: [u8], name: [u8], value: [u8], after: [u8]) -> Bool {
  claim result

  var records = copy before
  record.append(edit records, name, value)
  end = records.size
  records.extend(after)

  proof leb128.reads_back(records[before.size..], u64(name.size))
  proof leb128.reads_back(records[before.size + leb128.encoding(name.size).size..], u64(value.size))
  found = record.parse(records, before.size) else return false
  found.name(records) == name and found.value(records) == value and found.end == end
}
