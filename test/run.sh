#!/bin/sh
# Tests the built program, $PROGRAM. It runs in an empty folder.
set -eu

"$PROGRAM" expand 'cn[000001-200000]' > names
seq -f 'cn%06g' 1 200000 | cmp - names
test "$(sort -r names | "$PROGRAM" compress)" = 'cn[000001-200000]'

"$PROGRAM" --help | grep -q usage
