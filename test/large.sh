#!/bin/sh
# Runs each command of $PROGRAM on 200,000 jobs with 400,000 steps, on 2,000 nodes. A tenth of the
# jobs fail by chance, one user always fails on cn0007, and cn0999 and cn1500 kill every job.
set -eu

awk 'function draw(n) { seed = seed * 16807 % 2147483647; return seed % n }
BEGIN {
  seed = 1
  print "JobID|User|State|Start|End|NodeList"
  for (job = 1; job <= 200000; job++) {
    user = draw(100)
    first = user ? draw(1993) : 7
    last = user ? first + draw(8) : 7
    killed = (first <= 999 && 999 <= last) || (first <= 1500 && 1500 <= last)
    state = (!user || killed || !draw(10)) ? "FAILED" : "COMPLETED"
    start = 1800000000 + job * 10
    nodes = sprintf("cn[%04d-%04d]", first, last)
    printf "%d|u%d|%s|%d|%d|%s\n", job, user, state, start, start + 3600, nodes
    printf "%d.batch||%s|%d|%d|cn%04d\n", job, state, start, start + 3660, first
    printf "%d.0||%s|%d|%d|%s\n", job, state, start, start + 3600, nodes
    hours += last - first + 1
  }
  printf "%d.00\n", hours > "hours"
}' > records

"$PROGRAM" report records > report
awk '$1 == "(total)" { print $5 }' report | cmp - hours
test "$("$PROGRAM" suspects --weak 0 --list < records)" = 'cn[0999,1500]'

# The second copy of each line adds nothing.
"$PROGRAM" usage --by node records records > by_node
test "$(awk 'NR > 1 { print $4 }' by_node | "$PROGRAM" compress)" = 'cn[0000-1999]'
"$PROGRAM" usage --by node records | cmp - by_node

# Nor does a copy that has numbers in place of names.
sed 's/|u/|/' records | "$PROGRAM" report - records | cmp - report

test "$("$PROGRAM" jobs records | wc -l)" -eq 600001
test "$("$PROGRAM" timeline records | grep -c -e FAILED -e COMPLETED).00" = "$(cat hours)"

# A log of 10,000 lines. cn0999 is mended halfway through, and still fails. cn1500 is mended after
# the last job, and nearly every node before the first. Each outage is over before the first job.
awk 'BEGIN {
  print "Event|Start|End|NodeList"
  print "repair|1801000000|1801000000|cn0999"
  print "repair|1803000000|1803000000|cn1500"
  for (node = 0; node < 1998; node++) printf "repair|0|9|cn%04d\n", node
  for (at = 0; at < 4000; at++) printf "outage|%d|Unknown|*\noutage|%d|%d|*\n", at, at, at + 1
}' > log

"$PROGRAM" repairs --events log records > repairs 2> told
grep -q '^sifter: set aside [0-9,]* attempts$' told
grep -q ' strong  *cn0999$' repairs
grep -q ' 0  *0  unproven  cn1500$' repairs
test "$("$PROGRAM" suspects --weak 0 --list --events log records)" = cn0999
test "$("$PROGRAM" timeline --nodes cn1500 --events log records | grep -c outage)" -eq 4000

# Ten nodes are mended after those jobs, and three more fail on each. On five, they're one user's.
awk 'BEGIN {
  print "JobID|User|State|Start|End|NodeList"
  for (at = 1; at <= 3; at++) {
    printf "%d|u%d|FAILED|1803000000|1803000009|cn[0100-0104]\n", 300000 + at, at
    printf "%d|u0|FAILED|1803000000|1803000009|cn[0105-0109]\n", 400000 + at
  }
}' > later
echo 'repair|1803000000|1803000000|cn[0100-0109]' >> log

test "$("$PROGRAM" suspects --weak 0 --list --events log records later)" = 'cn[0100-0104,0999]'
"$PROGRAM" report --events log records later > report
grep -q '^Relapsed: cn\[0100-0104\]$' report
grep -q ' 3  *0  relapsed  cn\[0100-0104\]$' report
grep -q ' 3  *0  unproven  cn\[0105-0109\]$' report

# 500,000 users run two jobs each. A tenth fail on 20 sound nodes, and four more nodes kill most of
# the queue.
awk 'function draw(n) { seed = seed * 16807 % 2147483647; return seed % n }
BEGIN {
  seed = 1
  print "JobID|User|State|Start|End|NodeList"
  for (job = 1; job <= 1000000; job++) {
    killed = draw(10) < 7
    state = (killed || !draw(10)) ? "FAILED" : "COMPLETED"
    node = killed ? "bad" draw(4) : "cn" draw(20)
    printf "%d|u%d|%s|%d|%d|%s\n", job, job % 500000, state, job, job + 9, node
  }
}' > class

test "$(timeout 60 "$PROGRAM" suspects --weak 0 --list class)" = 'bad[0-3]'
test -z "$(grep -v bad class | timeout 60 "$PROGRAM" suspects --weak 0 --list)"
