#!/bin/sh
# Runs each command on a projection of every month there is, 20,000 events and a 100-year history.
set -eu

python3 - <<'PYTHON'
import datetime, json

def month(index): return f"{index // 12 + 1}-{index % 12 + 1}"
def first_day(index): return str(datetime.date(1, 1, 1) + datetime.timedelta(index * 59 // 2))

with open("projection.csv", "w") as sheet:
    print("month,first_day", file=sheet)
    for index in reversed(range(9999 * 12)): print(f"{month(index)},{first_day(index)}", file=sheet)

with open("later.csv", "w") as sheet:
    print("month,first_day,source", file=sheet)
    for index in range(9999 * 12):
        day = datetime.date.fromisoformat(first_day(index)) + datetime.timedelta(1)
        print(f'{month(index)},{day},"Almanac,\npage 2"', file=sheet)

with open("events.csv", "w") as sheet:
    print("name,date,time,preparation_days", file=sheet)
    for index in range(20000): print(f"Event {index},15 {month(index)},evening,9", file=sheet)

for day, name in ((15, "Talk"), (16, "Ta\u200blk\u00a0")):
    with open(f"talks{day}.csv", "w", encoding="utf-8") as sheet:
        print("name,date,time,preparation_days", file=sheet)
        for index in range(20000): print(f"{name},{day} {month(index)},evening,9", file=sheet)

for name, day in (("runs.csv", 1), ("shorter.csv", 2)):
    with open(name, "w") as sheet:
        print("name,date,time,preparation_days", file=sheet)
        for index in range(20000):
            print(f"Run {index},{day} {month(index)} to last 9999-12,daytime,9", file=sheet)

history = [
    {"entered_on": "2027-01-09", "action": {"announced": {"month": month(index), "first_day": first_day(index)}}}
    for index in range(1200)
]
json.dump({"history": history, "events": [], "projection": []}, open("crescent.json", "w"))
open("next_start", "w").write(first_day(1200))
open("last_start", "w").write(first_day(9999 * 12 - 1))
PYTHON

crescent() { "$PROGRAM" --today 0001-01-01 "$@" > out; }

crescent project projection.csv
crescent events events.csv
[ "$(grep -c '^  Final' out)" = 1200 ]
[ "$(grep -c '^  Hold' out)" = 18800 ]
crescent announce 9999-12 "$(cat last_start)"
crescent status
[ "$(grep -c '^  Not final' out)" = 18800 ]
crescent withdraw 9999-12 --reason 'too early'
crescent months
[ "$(wc -l < out)" -eq 119989 ]
crescent history
[ "$(wc -l < out)" -eq 1203 ]

# A word for the month after the last announcement narrows every later event, as its date does.
cp crescent.json by_date.json
cp crescent.json by_word.json
crescent --book by_date.json announce 101-01 "$(cat next_start)"
mv out expected
crescent --book by_word.json announce 101-01 not-seen
[ "$(grep -c '^  Release' out)" = 18800 ]
cmp out expected

# Every event is renamed, and then 20,000 with one name are moved by a day, as that name gains
# characters that can't be seen. The first 1,200 release their final dates, and 28 more their
# earliest. After that, the month before's talk needs that date.
crescent events talks15.csv
[ "$(grep -c '^  Removed' out)" = 20000 ]
[ "$(grep -c '^  Release' out)" = 0 ]
crescent events talks16.csv
[ "$(grep -c '^  Removed' out)" = 20000 ]
[ "$(grep -c '^  Release' out)" = 1228 ]
{ printf 'From the events sheet.\n\n'; sed '/^$/,$d' out; } > expected
crescent changes
cmp out expected

# 20,000 runs go on to the end of the calendar. Each then loses its first day, and releases one date.
crescent events runs.csv
[ "$(grep -c '^  Needed in any case' out)" = 20000 ]
crescent events shorter.csv
[ "$(grep -c '^  Release ... ....-..-..\.$' out)" = 20000 ]
crescent announce 9999-12 "$(cat last_start)"
crescent status
[ "$(grep -c '^  First' out)" = 20000 ]

# A projection with a cell of two lines in every row is a day later than all 1,201 announcements.
crescent project later.csv
[ "$(grep -c '^  The projection had' out)" = 1201 ]
