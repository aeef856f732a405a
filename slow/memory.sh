#!/bin/sh
# Checks that an index takes no more memory than it says, for budgets from 400 bytes to 20 MB,
# and for labels from 1 byte to 20 MB.
# The answer depends on the machine, so the gate doesn't run this. Run it from the project's top
# after a change to the index's fields or to `memory_for`, and with each new version of Stet.

stet build bench/memory.stet -o tmp/memory || exit 1
status=0
budget=400
while [ $budget -le 20000000 ]; do
  tmp/memory save $budget tmp/memory.index || exit 1
  tmp/memory load tmp/memory.index || { echo "  which is too much"; status=1; }
  budget=$((budget * 6 / 5))
done

size=1
while [ $size -le 20000000 ]; do
  tmp/memory label $size tmp/memory.index || exit 1
  tmp/memory load tmp/memory.index || { echo "  which is too much"; status=1; }
  size=$((size * 6 / 5 + 1))
done

exit $status
