#!/bin/sh
# Tests the built program, $PROGRAM. It runs in an empty folder.
set -eu

"$PROGRAM" expand 'cn[000001-200000]' > names
seq -f 'cn%06g' 1 200000 | cmp - names
test "$(sort -r names | "$PROGRAM" compress)" = 'cn[000001-200000]'

# The limit of a million names is on each list that's read, and not on their total.
"$PROGRAM" expand 'cn[1-1000000]' cn1000001 > names
seq -f 'cn%.0f' 1 1000001 | cmp - names
test "$("$PROGRAM" compress < names)" = 'cn[1-1000001]'
printf '%s\n' 'JobID|User|State|Start|End|NodeList' '1|ann|FAILED|0|9|cn[1-1000000]' \
  '2|ann|FAILED|0|9|cn0' > records
"$PROGRAM" usage --by node records | grep -q ' cn\[0-1000000\]$'

"$PROGRAM" --help | grep -q usage
