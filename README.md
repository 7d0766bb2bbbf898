# Dates Awaiting the Crescent

`crescent` keeps a lunar calendar from a sighting committee's announcements. It gives the earliest
and latest civil date of each event, the next observation evening, the notices that have changed,
and the bookings that must still hold two or more dates. It never rules on a sighting.

## Running it

Build it with `stet build`, which writes tmp/main. The dates in example/ are not official ones.

    cp tmp/main tmp/crescent && PATH="$PWD/tmp:$PATH"
    crescent project example/projection.csv
    crescent events example/events.csv
    crescent announce Syaaban-1448 2027-01-09
    crescent announce Ramadan-1448 2027-02-08 --source "Keeper of the Rulers' Seal" --today 2027-02-06

The last of those prints this, among other things:

    Changed notices:
    - Start of Ramadan 1448
      Final: Mon 2027-02-08, beginning at sunset on Sun 2027-02-07.
    - First tarawih (evening of 1 Ramadan 1448)
      Final: the evening of Sun 2027-02-07.
      Prepare from Sun 2027-01-31.
      Release Sat 2027-02-06.

    Next observation: the evening of Mon 2027-03-08, for Syawal 1448.

    Bookings that must hold two or more dates:
    - Raya open house (1 Syawal 1448)
      Hold 2 days: Tue 2027-03-09 and Wed 2027-03-10.

| Command | What it does |
|-|-|
| `project FILE` | Replaces the projected calendar, which is shown as a guide and narrows no range. |
| `events FILE` | Replaces the events. |
| `announce MONTH FIRST-DAY [--source TEXT]` | Records a decision. FIRST-DAY is the date of the month's first **daytime**, and not of the observation. |
| `withdraw MONTH --reason TEXT` | Takes back an announcement that was entered wrongly. |
| `status` | Prints every event's notice, the next observation, due preparations and open bookings. |
| `months` | Lists each month's start or range, beside its projected start. |
| `history` | Lists every announcement and withdrawal. |

Everything is kept in crescent.json, or in the file that `--book` names. `--today DATE` reports as
of another day. The exit code is 1 for a refused entry or sheet, 2 for a wrong command line or a
file that can't be read or saved, and 3 if the output was lost.

Both sheets are CSV in UTF-8. A projection has the columns `month` and `first_day`. Events have:

- `name`
- `date`, such as `27 Rejab 1448` or `last Ramadan 1448`
- `time`, which is `daytime` or `evening`. The evening is the one that opens the lunar day (malam),
  so it's on the civil day before that day's daytime.
- `preparation_days`, which may be 0

A month is written as `Ramadan 1448`, `Ramadan-1448` or `1448-09`. The names are Muharam, Safar,
Rabiulawal, Rabiulakhir, Jamadilawal, Jamadilakhir, Rejab, Syaaban, Ramadan, Syawal, Zulkaedah and
Zulhijah. Muharram, Ramadhan and Zulhijjah are accepted too.

## What's proved

These are about the dates that the program works out, before they're turned into text.

- A month's start is final just when the history has an announcement of it that hasn't been
  withdrawn. An event is final just when the starts that decide it are.
- An announcement is accepted just when months of 29 or 30 days can join it to every other one that
  stands. A refusal changes nothing, and neither announcing nor withdrawing alters an earlier entry.
- However the remaining months turn out, an event that's held falls within its range. That includes
  evening events, which are one civil day before the same date's daytime.
- A new announcement never adds a date to a range, and never alters a final date.
- The events and months that are picked for changed notices are exactly those that differ, and no
  date that's released for an event is still in its range.
- The open bookings are exactly the events with two or more dates, of which the latest hasn't passed.
- The next observation is the 29th of the month before the first unannounced month whose evening
  may still be to come.

## What's only tested

- Reading sheets and dates, the wording and order of all output, projected dates, and the lists of
  due preparations and missing decisions.
- That every date in an event's range can really happen.
- That the book reads back as it was saved, survives a crash or a full disk, and is safe from two
  runs at once. Its history is also checked against the 29-or-30 rule each time it's read.
- Size: a projection of 9,999 years, with 20,000 events and a century of announcements.
