#!/bin/sh
# Runs the built program, $PROGRAM, on real files in an empty folder.
set -eu

"$PROGRAM" announce Syaaban-1448 2027-01-09 > out
"$PROGRAM" history | grep -q 'Syaaban 1448  starts Sat 2027-01-09'

code=0
"$PROGRAM" announce Ramadan-1448 2027-02-09 2> err || code=$?
[ "$code" = 1 ]
grep -q 'allow only Sun 2027-02-07 or Mon 2027-02-08' err

mkdir elsewhere
"$PROGRAM" --book elsewhere/book.json announce Rejab-1448 2026-12-10 > out
"$PROGRAM" --book elsewhere/book.json history | grep -q 'Rejab 1448'

# If the notices can't be printed, she's told so, and the announcement is still kept.
if [ -w /dev/full ]; then
  code=0
  "$PROGRAM" announce Ramadan-1448 2027-02-08 > /dev/full 2> err || code=$?
  [ "$code" = 3 ]
  grep -q 'any change was saved, but the output was lost' err
  "$PROGRAM" history | grep -q 'Ramadan 1448  starts Mon 2027-02-08'
fi
