#!/bin/sh
# Runs the built program, $PROGRAM, on real files in an empty folder.
set -eu

# Where there's no book, a word leaves nothing behind, even through a link that leads nowhere.
mkdir empty
ln -s empty/book.json link.json
for book in empty/book.json link.json; do
  code=0
  "$PROGRAM" --book "$book" announce Ramadan-1448 seen 2> err || code=$?
  [ "$code" = 2 ]
  grep -q "no book was found at $book" err
done
rmdir empty

"$PROGRAM" announce Syaaban-1448 2027-01-09 > out
"$PROGRAM" history | grep -q 'Syaaban 1448  starts Sat 2027-01-09'

code=0
"$PROGRAM" announce Ramadan-1448 2027-02-09 2> err || code=$?
[ "$code" = 1 ]
grep -q 'allow only Sun 2027-02-07 or Mon 2027-02-08' err

mkdir elsewhere
"$PROGRAM" --book elsewhere/book.json announce Rejab-1448 2026-12-10 > out
"$PROGRAM" --book elsewhere/book.json history | grep -q 'Rejab 1448'

# If the notices can't be printed, she's told so, and the announcement is still kept.
if [ -w /dev/full ]; then
  code=0
  "$PROGRAM" announce Ramadan-1448 2027-02-08 > /dev/full 2> err || code=$?
  [ "$code" = 3 ]
  grep -q 'any change was saved, but the output was lost' err
  "$PROGRAM" history | grep -q 'Ramadan 1448  starts Mon 2027-02-08'
fi

# Each command that saves then names `changes`, which gives the notices that were lost.
lose_output() {
  code=0
  "$PROGRAM" "$@" > /dev/full 2> err || code=$?
  [ "$code" = 3 ]
}

recover() {
  heading=$1
  shift
  cp crescent.json twin.json
  { printf '%s\n\n' "$heading"; "$PROGRAM" --book twin.json "$@" | sed '/^$/,$d'; } > expected
  lose_output "$@"
  grep -q 'output was lost: .*\. Run `changes` for the latest changed notices$' err
  "$PROGRAM" changes | cmp - expected
}

if [ -w /dev/full ]; then
  printf 'name,date,time,preparation_days\nOpen house,1 Syawal 1448,daytime,0\n' > events.csv
  printf 'month,first_day\nSyawal 1448,2027-03-10\n' > projection.csv
  recover 'From the events sheet.' events events.csv
  recover 'From the projection.' project projection.csv
  recover 'From the announcement of Syawal 1448.' announce Syawal-1448 2027-03-10
  recover 'From the withdrawal of Syawal 1448.' withdraw Syawal-1448 --reason mistyped

  # A command that only reads can simply be run again.
  for command in status changes months history; do
    lose_output "$command"
    grep -q 'output was lost: "standard output": the disk is full$' err
  done
fi
