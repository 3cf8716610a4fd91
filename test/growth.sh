#!/bin/sh
# Checks that a skin's work grows only in proportion to its cells, for drawn shapes, patterns, steps
# and limits. Each chunk is skinned again with 36 times the cells, which may take up to twice that
# much more work. The work is counted and not timed, so a busy machine makes no difference.
set -eu
seeds=300

stet eval tests/workloads.tests --cost --json --for 10m \
  "skin_a_chunk(each(0..$seeds), each(3, 18))" |
  grep -o '"ending":"finished","work":[0-9]*' | cut -d : -f 3 | paste - - |
  awk -v seeds=$seeds '
    $2 > 2 * 36 * $1 { printf "seed %d took %d times the work\n", NR - 1, $2 / $1; failed = 1 }
    END {
      if (NR != seeds || NF != 2) { print "some skins did not finish"; failed = 1 }
      exit failed
    }'
