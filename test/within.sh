#!/bin/sh
# Runs half a million votes of one sensor through the built program, at the longest --within.
set -eu

# The first sensor jumps in every fourth row. The second only moves in the last row.
awk 'BEGIN {
  for (time = 0; time < 2000000; time++) print time, int(time / 4) % 2 * 1000, 0, 0
  print time, 1000, 1000, 0
}' > recording

filter() {
  "$PROGRAM" --sensors 3 --agree "$1" --within 9223372036854775807 --short 1 --long 3 --lead 0 \
    --summary 3000000 recording
}

# Alone, its votes start nothing. With the second sensor's, they're enough for --agree 2.
cat > expected <<END
quiet 0 1999999 0..1000/2000000 0..0/2000000 0..0/2000000
event 2000000 sensors 1 2
2000000 1000 1000 0
END
filter 2 | diff expected -

echo 'quiet 0 2000000 0..1000/2000001 0..1000/2000001 0..0/2000001' > expected
filter 3 | diff expected -
