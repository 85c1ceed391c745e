#!/bin/sh
# Runs $PROGRAM on records that are large in two ways at once. Each run takes about a second, and
# would take minutes if its work grew as the product of the two.
set -eu

header='JobID|User|State|Start|End|NodeList'

# Three users' jobs fail on a whole partition, and many small jobs complete elsewhere.
awk -v header="$header" 'BEGIN {
  print header
  for (job = 1; job <= 200000; job++) printf "%d|u%d|COMPLETED|0|9|cn%d\n", job, job % 50, job % 99
  for (user = 0; user < 3; user++) printf "%d|u%d|NODE_FAIL|0|9|gpu[1-100000]\n", job++, user
}' > partition

# One wide job runs many steps, each on one of its nodes.
awk -v header="$header" 'BEGIN {
  print header
  print "1|ann|COMPLETED|0|9|cn[0-99999]"
  for (step = 0; step < 400000; step++) printf "1.%d||COMPLETED|1|2|cn%d\n", step, step % 100000
}' > farm

timeout 30 "$PROGRAM" suspects --list partition > suspects
test "$(cat suspects)" = 'gpu[1-100000]'

timeout 30 "$PROGRAM" timeline farm > timeline
test "$(grep -c 'ann  *4$' timeline)" -eq 100000
