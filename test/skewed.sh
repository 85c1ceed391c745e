#!/bin/sh
# Runs each command of $PROGRAM on records that are large in two ways at once. A run takes about a
# second, and would take minutes if its work grew as the product of the two.
set -eu

header='JobID|User|State|Start|End|NodeList'

# Three users' jobs fail on a whole partition, and many small jobs complete elsewhere.
awk -v header="$header" 'BEGIN {
  print header
  for (job = 1; job <= 200000; job++) printf "%d|u%d|COMPLETED|0|9|cn%d\n", job, job % 50, job % 99
  for (user = 0; user < 3; user++) printf "%d|u%d|NODE_FAIL|0|9|gpu[1-100000]\n", job++, user
}' > partition

# One wide job runs many steps, each on one of its nodes.
awk -v header="$header" 'BEGIN {
  print header
  print "1|ann|COMPLETED|0|9|cn[0-99999]"
  for (step = 0; step < 400000; step++) printf "1.%d||COMPLETED|1|2|cn%d\n", step, step % 100000
}' > farm

# One job is restarted again and again, with a step each time.
awk -v header="$header" 'BEGIN {
  print header
  for (at = 0; at < 200000; at++) {
    printf "1|ann|NODE_FAIL|%d|%d|cn%d\n", at * 60, at * 60 + 9, at % 9
    printf "1.0||NODE_FAIL|%d|%d|cn%d\n", at * 60, at * 60 + 9, at % 9
  }
}' > restarts

# Many users share one node at the same time, and each has another node too.
awk -v header="$header" 'BEGIN {
  print header
  for (job = 1; job <= 200000; job++) printf "%d|u%d|FAILED|0|%d|login,cn%d\n", job, job, job, job
}' > crowd

# One run is given to many numbers, and to many names.
awk -v header="$header" 'BEGIN {
  print header
  for (at = 0; at < 100000; at++) printf "1|%d|COMPLETED|0|9|cn1\n1|u%d|COMPLETED|0|9|cn1\n", at, at
}' > aliases

for records in partition farm restarts crowd aliases; do
  for command in report 'usage --by node' timeline jobs; do
    timeout 30 "$PROGRAM" $command $records > "$records.${command%% *}" || {
      echo "$command $records: exit code $?, where 124 means too slow" >&2
      exit 1
    }
  done
done

grep -q ' 1  *0.00  weak .* gpu\[1-100000\]$' partition.report
test "$(grep -c 'ann  *4$' farm.timeline)" -eq 100000
test "$(wc -l < restarts.jobs)" -eq 400001
grep -q 'strong .* login$' crowd.report
test "$(wc -l < aliases.jobs)" -eq 100001

# A log has 10,000 outages on the node that every job shares, and each of them meets most jobs.
awk 'BEGIN {
  print "Event|Start|End|NodeList"
  for (at = 1; at <= 10000; at++) printf "outage|%d|%d|login,cn%d\n", at + 100, at + 200000, at
}' > outages

timeout 30 "$PROGRAM" report --events outages crowd > outages.report 2> told
grep -q 'set aside 199,900 attempts' told
timeout 30 "$PROGRAM" timeline --events outages crowd > outages.timeline
test "$(grep -c outage outages.timeline)" -eq 20000
