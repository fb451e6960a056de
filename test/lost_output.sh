#!/bin/sh
# A report that can't be written exits with 3, so that nobody takes a cut-off file for the answer.
if [ ! -c /dev/full ]; then
  echo "there's no /dev/full" > "$SKIP_FILE"
  exit 0
fi

printf 'type,channels,target\nvoice,1,1%%\n' > types.csv
printf 'type,start,duration\nvoice,2027-01-04T09:00:00Z,60\n' > calls.csv
"$PROGRAM" types.csv calls.csv > /dev/full 2> errors
[ $? -eq 3 ] && grep -q '^blocking: output was lost' errors
