#!/bin/sh
# Checks that no index takes more memory than it says, however it was made and whatever its program
# did before. It tries budgets from 400 bytes to 20 MB, and labels from 1 byte to 80 MB.
# The answer depends on the machine, so the gate doesn't run this. Run it from the project's top
# after a change to the index's fields or to allocator.stet, and with each new version of Stet. It
# takes about 20 minutes, mostly idle, and up to 16 GB.

# Each line of trials is the arguments of one run, which bench/memory.stet describes.
reported_trials() {
  echo loaded small 2000 500000 5000000 4096 285000 0
  for way in loaded built recovered; do
    echo $way small 300 500000 600000 512 285000 0
    echo $way small 300 250000 600000 512 155000 0
    echo $way small 100 2000000 600000 128 1080000 0
  done

  for budget in 3800000 3900000 4250000; do echo copied small 100 0 1000000 64 $budget 0; done
  echo copied small 100 0 0 4096 0 3800000
}

# Takes about the index's size, and then its store. Each trial keeps enough to outweigh the noise
# of a few huge pages.
trials_of_size() {
  count=$(($1 < 5376 ? 100000 : 130000000 / $1 + 1))
  echo loaded small $count 0 $2
  echo loaded small $count $(($1 * 6 / 5)) $2
  echo copied small $count 0 $2
  echo copied huge $count $(($1 * 2)) $2
}

swept_trials() {
  budget=400
  while [ $budget -le 20000000 ]; do
    # A block of 9 bytes holds one of a record's, and this many get 2 to 6 bits each.
    trials_of_size $budget "$(((budget - 256) * 7 / 5 / 208 + 1)) 9 $budget 0"
    budget=$((budget * 6 / 5))
  done

  size=1
  while [ $size -le 80000000 ]; do
    trials_of_size $size "0 4096 0 $size"
    size=$((size * 6 / 5 + 1))
  done
}

stet build bench/memory.stet -o tmp/memory || exit 1
status=0
reported_trials | xargs -L 1 -P 7 tmp/memory || status=1
swept_trials | xargs -L 1 -P 28 tmp/memory || status=1
exit $status
