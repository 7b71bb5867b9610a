#!/bin/sh
# Stops the built program in mid-stream, and checks that what it sent has no hole in it.
set -eu

options="--sensors 2 --summary 7"

# An endless recording, through a link that takes nothing until after the signal.
mkfifo recording link
awk 'BEGIN { for (time = 0; ; time++) print time, 1, 2 }' > recording &
(sleep 2; cat) < link > out &
"$PROGRAM" $options < recording > link &
filter=$!
sleep 1
kill -TERM "$filter"
code=0
wait "$filter" || code=$?
wait
[ "$code" = 143 ] || { echo "expected to end by SIGTERM, but got exit code $code"; exit 1; }

# The output is what a recording that simply ended there would have given.
last=$(tail -n 1 out | cut -d ' ' -f 3)
[ "$last" -ge 1000 ]
awk -v last="$last" 'BEGIN { for (time = 0; time <= last; time++) print time, 1, 2 }' \
  | "$PROGRAM" $options | cmp - out
