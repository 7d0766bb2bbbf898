# Dates Awaiting the Crescent

`crescent` is a command for the secretary of a Malaysian crescent sighting committee. She has to
book halls and caterers for events in lunar months whose first days aren't known yet. It tells her
which dates to hold, and which she can release as each decision comes in.

A lunar month has 29 or 30 days. On the evening that ends its 29th day, observers look for the new
crescent, and that is a **sighting**. If they see it, the next month starts at once, and otherwise
it starts a day later. The committee then announces its decision. The program records that
announcement, and never rules on a sighting itself.

Until then, an event could fall on any of several civil dates, and those are its **range**. A
**notice** is a few lines that give an event's range or a month's start, and say whether it's final.
Only an announcement makes a date final. A **projection**, which is a calendar that was worked out
in advance, is shown as a guide and narrows no range. All that you enter is kept in one file, which
is called the **book**.

## An example

From the project's folder, build the program and move to a copy of the sample sheets. Their dates
are not official ones.

    stet build
    cp tmp/main tmp/crescent && PATH="$PWD/tmp:$PATH"
    folder=$(mktemp -d) && cp example/*.csv "$folder" && cd "$folder"

Type each line that begins with `$`, and you'll get the output below it. `--today` makes that the
same on any day, so leave it out in real use. First load a projection, and enter the date on which
the current month started.

    $ crescent project projection.csv --today 2027-01-09
    Started a new book.

    Changed notices: none.

    No announcement is recorded, so no date can be worked out yet.

    $ crescent announce Syaaban-1448 2027-01-09 --today 2027-01-09
    Changed notices:
    - Start of Syaaban 1448
      Final: Sat 2027-01-09, beginning at sunset on Fri 2027-01-08.

    Next observation: the evening of Sat 2027-02-06, for Ramadan 1448.

    Preparations due: none.

    Bookings that must hold two or more dates: none.

Then load the events, to learn which dates to hold.

    $ crescent events events.csv --today 2027-01-09
    Changed notices:
    - Tarawih (evenings of 1 to last Ramadan 1448)
      Not final: 29 or 30 evenings.
      First: Sat 2027-02-06 or Sun 2027-02-07.
      Last: Sat 2027-03-06 to Mon 2027-03-08.
      Projected for Sun 2027-02-07 to Mon 2027-03-08.
      Prepare from Sat 2027-01-30.
    - Last iftar supplies (last Ramadan 1448)
      Not final: Sun 2027-03-07 to Tue 2027-03-09.
      Projected for Tue 2027-03-09.
      Prepare from Thu 2027-03-04.
    - Raya open house (1 Syawal 1448)
      Not final: Mon 2027-03-08 to Wed 2027-03-10.
      Projected for Wed 2027-03-10.
      Prepare from Sat 2027-02-06.

    Next observation: the evening of Sat 2027-02-06, for Ramadan 1448.

    Preparations due: none.

    Bookings that must hold two or more dates:
    - Tarawih (evenings of 1 to last Ramadan 1448)
      Hold 31 evenings: Sat 2027-02-06 to Mon 2027-03-08.
      Needed in any case: Sun 2027-02-07 to Sat 2027-03-06.
    - Last iftar supplies (last Ramadan 1448)
      Hold 3 days: Sun 2027-03-07 to Tue 2027-03-09.
    - Raya open house (1 Syawal 1448)
      Hold 3 days: Mon 2027-03-08 to Wed 2027-03-10.

The main job comes once a month. On 6 February the crescent isn't seen, so you enter that decision,
and release the dates that it rules out.

    $ crescent announce Ramadan-1448 not-seen --today 2027-02-06
    Changed notices:
    - Start of Ramadan 1448
      Final: Mon 2027-02-08, beginning at sunset on Sun 2027-02-07.
    - Tarawih (evenings of 1 to last Ramadan 1448)
      Not final: 29 or 30 evenings.
      First: Sun 2027-02-07.
      Last: Sun 2027-03-07 or Mon 2027-03-08.
      Projected for Sun 2027-02-07 to Mon 2027-03-08.
      Prepare from Sun 2027-01-31.
      Release Sat 2027-02-06.
    - Last iftar supplies (last Ramadan 1448)
      Not final: Mon 2027-03-08 or Tue 2027-03-09.
      Projected for Tue 2027-03-09.
      Prepare from Fri 2027-03-05.
      Release Sun 2027-03-07.
    - Raya open house (1 Syawal 1448)
      Not final: Tue 2027-03-09 or Wed 2027-03-10.
      Projected for Wed 2027-03-10.
      Prepare from Sun 2027-02-07.
      Release Mon 2027-03-08.

    Next observation: the evening of Mon 2027-03-08, for Syawal 1448.

    Preparations due:
    - Tarawih (evenings of 1 to last Ramadan 1448)

    Bookings that must hold two or more dates:
    - Tarawih (evenings of 1 to last Ramadan 1448)
      Hold 30 evenings: Sun 2027-02-07 to Mon 2027-03-08.
      Needed in any case: Sun 2027-02-07 to Sun 2027-03-07.
    - Last iftar supplies (last Ramadan 1448)
      Hold 2 days: Mon 2027-03-08 and Tue 2027-03-09.
    - Raya open house (1 Syawal 1448)
      Hold 2 days: Tue 2027-03-09 and Wed 2027-03-10.

## Commands

| Command | What it does |
|-|-|
| `project FILE` | Replaces the projection, and points out announced months that it newly disagrees with. |
| `events FILE` | Replaces the events. |
| `announce MONTH FIRST-DAY [--source TEXT]` | Records a decision. FIRST-DAY is `seen`, `not-seen`, or the date of the month's first **daytime**, and not of the observation. |
| `withdraw MONTH --reason TEXT` | Takes back an announcement that was entered wrongly. |
| `status` | Prints every event's notice, the next observation, the preparations that are due and the bookings that must hold two or more dates. |
| `changes` | Prints the latest changed notices again, and says which command they came from. |
| `months` | Lists each month's start or range, beside its projected start. |
| `history` | Lists every announcement and withdrawal. |

A month is written as `Ramadan 1448`, `Ramadan-1448` or `1448-09`. The names are Muharam, Safar,
Rabiulawal, Rabiulakhir, Jamadilawal, Jamadilakhir, Rejab, Syaaban, Ramadan, Syawal, Zulkaedah and
Zulhijah. Muharram, Ramadhan and Zulhijjah are accepted too.

In `announce`, MONTH is the month whose crescent was looked for. With the word `seen` it starts 29
days after the month before it, and with `not-seen` 30 days after. The words may be in either case,
and are recorded as the date that they give. They need `months` to show a single date under "First
day" for the month before. **A projected date won't do,** since it may be a day out. If you're
refused, announce the month before, or type the date, as you have to for a book's first
announcement.

The book is crescent.json, or the file that `--book` names. If that's missing, only `project`,
`events` and `announce` with a date start a book, and the rest say that no book was found.
`--today DATE` reports as of another day. The exit code is 1 for a refused entry or sheet, 2 for a
wrong command line, a missing book or a file that can't be read or saved, and 3 if the output was
lost. A closed pipe ends the command with no message.

If the output was lost or a command was cut off, run `changes`. A command that's refused, or has no
changed notices, leaves the kept ones alone, and any other replaces them.

## Rules for sheets

Both sheets are CSV files in UTF-8. A projection has the columns `month` and `first_day`. The events
have these four:

- `name` is one line of text.
- `date` is a lunar date, such as `27 Rejab 1448` or `last Ramadan 1448`, or a run of days.
- `time` is `daytime` or `evening`. The evening is the one that opens the lunar day (malam), so it's
  on the civil day before that day's daytime.
- `preparation_days` is how many days you need to prepare, counted back from the event's earliest
  date. It may be 0.

A **run** is one event that's held on every lunar day from its first to its last. It's written as
`last Ramadan 1448 to 3 Syawal 1448`, or within one month as `1 to last Ramadan 1448`. It has to end
after it begins, and can't begin on a 30th. An end on the 30th means `last`. You hold every date
from its earliest first to its latest last, and "Needed in any case" gives those that it has however
the months turn out. It's among the bookings only while it holds a date that it may not need.

Other columns are ignored, and their cells may have several lines. But a sheet is refused if any
cell has both a line break and the separators for a whole row, which is one fewer than the sheet's
columns. That's what two stray quote marks make of two rows, so look for a ditto mark (") in the row
that the message names. Ditto marks in several columns can spread those separators over several
cells, and are then refused too. NOTES.md has the exact rule.

## Rules for releasing dates

When an announcement narrows an event's range, its notice says "Release", with the dates that have
left the range. When a withdrawal widens it, the notice says "Also hold", with those that have
joined it.

When a new sheet leaves an event out, you're told to release its dates, unless they have all passed.
That leaves out each date of any event in the new sheet with the same name, and of any that it adds
with the same lunar date and time. So a move from 9 or 10 March to 10 or 11 March releases only the
9th, shortening a run releases only what's cut off, and correcting a name releases nothing.

For what's released, two names are the same if they match once all spaces and invisible characters
are left out (Unicode's white space and default ignorable characters). So a pasted no-break space
can't cost you a date. For everything else, names are compared and printed as they're written.

## Limits that could cost you a booking

- **A word is taken even if its month's observation is still to come.** If you type Syawal for
  Ramadan, its dates can become final a month early. Before you release anything, read the month and
  the date in the "Start of" notice. If they're wrong, withdraw that month.
- **Correcting the only announcement gives no "Also hold".** Withdrawing it releases nothing and
  leaves no ranges, and the next one prints each range whole. Compare those with your bookings, and
  hold any date that's new.
- **A sheet that's cut short is taken as whole.** The missing events are "Removed" and their dates
  released, and a cut in the last cell can shorten a preparation time. Release a removed event's
  dates only if you meant to remove it. If you didn't, load the whole sheet, and check your bookings
  against its notices, which won't say "Also hold".
- **Each row is its own booking, so one can release a date that another holds.** If several rows
  share a hall, look in `status` for another that needs the date before you release it.
- **A dropped event releases nothing while there's no announcement,** as when the only one is being
  corrected. Enter the announcement before you load the sheet, or cancel that booking yourself.
- **Some stray quote marks can't be caught.** If they enclose text just as a spreadsheet's do, they
  can join two rows, and one event or month is lost. Save your sheets from a spreadsheet, which
  quotes such marks safely. If you type one by hand, use no ditto marks, and check that `status`
  lists every event, or `months` every projected start.
- **An event whose name and date both change counts as another event,** so all of its old dates are
  released. Change them in separate sheets, and give a run the name of the rows that it replaces.
- **A dropped event releases nothing if the same sheet adds another at its date and time,** since
  that looks like a corrected name. Make the two changes in separate sheets.
- **A word's date doesn't move when you correct the month before.** If you withdraw a month and the
  one just after it is announced, the notice tells you to check that one. It names no other, so look
  over the later months in `months` too, and withdraw any that was counted from the mistake.
- **A month that you skip stops being asked for once a later one is announced.** Its events may go
  on holding two dates. Look in `months` for a past month that's "not final", and announce it.
- **Only the latest changed notices are kept.** If you lose a command's output, run `changes` before
  you enter anything else, or its "Release" and "Also hold" lines may be gone.

## What's proved

The proofs are about the dates that the program works out. **They don't cover a whole command,** and
they don't rule out a crash. **They also take each announcement to have been entered correctly.** A
wrong date or word is accepted if it still gives every month 29 or 30 days, and the dates that
follow from it are then wrong too.

- **Announcements.** One is accepted just when it and the others that stand let every month have 29
  or 30 days, and a refusal changes nothing. A month's start is final just when it's announced and
  not withdrawn, and an event is final just when the starts that decide it are.
- **Words.** `seen` and `not-seen` count 29 or 30 days from the only start that the announcements
  allow the month before, and are accepted and recorded just as that date would be.
- **Ranges.** However the months turn out, an event that's held falls within its range, and every
  date in the range can really happen. An evening is one civil day before its daytime. A new
  announcement never adds a date to a range, and never alters a final one.
- **Runs.** A run's length is one of those given, and each of those can happen. The dates that are
  needed in any case are exactly those that it has however the months turn out. No later
  announcement releases one of them for that run, unless an announcement is withdrawn first.
- **Notices.** Every event has one, and a projection alters only its projected date. The changed
  notices include exactly the events whose notices differ. A month gets one when its start becomes
  or stops being certain or final, or when its announcement and the projection come to differ.
- **Releases.** For an event that stays listed, "Release" and "Also hold" name exactly the dates
  that leave and join its range, so long as there's an announcement both before and after. A removed
  event releases what "Rules for releasing dates" says. So if you move an event, or rename it to a
  row that wasn't already listed, its old row releases no day on which it's held.
- **What's outstanding.** The lists of bookings and of due preparations have exactly the events that
  they should, by the rules in NOTES.md. The next observation is for the first unannounced month
  whose evening may be today or later.
- **The book.** A saved book has all of the history that the command read, and the changed notices
  of that very change, if it had any. `status`, `changes`, `months` and `history` change no file.

`stet prove --list-claims` gives the exact claims. Besides these, the 29-or-30 rule is checked each
time that the book is read. A book whose history or projection breaks it is reported, and left as it
is.

## What's only tested

- **The printed text is only tested,** and so are the order of each list and that a command hands
  the right values to the proved code. That includes the "Check" line, that a word gives the same
  notices as its date, whether a projected date is called ruled out, and what `changes` prints. The
  notices, what's outstanding and the list of months are compared, byte for byte, with a model that
  lists every way that eight months could go. The history and the error messages have examples only.
- **Reading the input is only tested.** That covers the command line, dates, words, which sheets are
  refused, which characters count as spaces or invisible, and today's date in Malaysia.
- **Keeping the file is only tested.** The tests show that the book reads back as it was saved,
  isn't saved over when it's damaged, survives a crash or a full disk, and is safe from two commands
  at once. They also try a missing book, and one from an earlier version.
- **Size is only tested,** with a projection of 9,999 years, 20,000 events or runs and a century of
  announcements.

To check it all, run `stet prove --thorough` and then `stet test --thorough --scripts`. The tests of
whole commands are in src/commands/, the model is src/model.tests, and the scripts in test/ try the
built program. NOTES.md has the rules that must always hold, and the finer ones that aren't here.
