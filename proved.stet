// Laws about several calls. This file is only here for its proofs, and users can't import it.

import ./record

// A record reads back exactly, whatever lies before and after it.
pub fn record_reads_back(before: [u8], name: [u8], value: [u8], after: [u8]) -> Bool {
  claim result

  var records = copy before
  record.append(edit records, name, value)
  end = records.size
  records.extend(after)

  found = record.parse(records, before.size) else return false
  found.name(records) == name and found.value(records) == value and found.end == end
}
