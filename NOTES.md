# Notes

## Rules that must always hold
These are in the secretary's words.

1. A month's start is final only when I've recorded its announcement. Neither the projection nor
   arithmetic makes it so.
2. Every month has 29 or 30 days. An announcement that would break this is refused, any other is
   taken, and a refusal changes nothing.
3. Whatever the committee goes on to decide, every day of my event is one that I was told to hold,
   and a run's length is one that I was given.
4. A new announcement can only narrow a range.
5. An evening opens its lunar day, so an evening event is on the civil day before the daytime of its
   lunar day.
6. I'm told of every notice that changes, and of every coming booking that has two or more dates and
   may not need them all.
7. Nothing that I've recorded is lost or rewritten, even by a crash or by two commands at once.
8. If a command's change was saved, `changes` gives me its changed notices until a later command has
   some, even if its output was lost or it was killed. It never gives notices of a change that
   wasn't saved.
9. When I move an event or correct its name, I'm never told to release a date that it may still fall
   on. That holds if a move also changes the name's spaces or invisible characters. Any other change
   to both in one sheet is a removal and an addition.
10. A date that's "needed in any case" is one of the run's days, and no new announcement releases
    it.
11. A decision that's accepted as a word leaves my book and my notices just as typing its date would
    have.
12. Stray quote marks never join two whole rows of an accepted sheet into one, unless they enclose
    text just as a spreadsheet's do. A row with a lone quote mark that could be two rows is refused.
    One with no lone mark is read, so long as no one cell holds a whole row. So four stray marks in
    two rows (`"Hall,6"` and a pair that joins them) can go uncaught, and so can a pair that joins
    the headings to the first row.

## Other rules
These are the ones that neither SPEC.md nor README.md gives.

### Announcements and words
- Announcements may skip months and come in any order. If those on both sides leave a month just one
  start, it gets a notice that says so, and stays not final, even when a word counts from it.
- Repeating a recorded announcement succeeds and changes nothing, not even its source.
- A word with no single start to count from is refused even if its own month is already announced.
  So is a word that would give a date after 9999-12-31.
- A withdrawal needs a standing announcement, and is one more entry in the history. It's the only
  way for a range to widen. Its "Check" line is given even if the withdrawn start stays certain.

### Ranges and notices
- A range grows by a day for each month from the nearest announcement, and until one is recorded
  there are no ranges. Dates that have passed stay in it, and so in what's held, released or
  observed.
- A single event on a 30th says "if the month has 30 days" while the month may have either length,
  and isn't held if it has 29. One that should move to the 29th is given as the month's `last` day.
- A run's "First" and "Last" are the ranges that its ends would have as single events, and it's
  final just when both of those would be. Its notice hasn't changed if one end has become final and
  nothing that it says is different. An evening run has the evening that opens each of its days.
- Events are listed in the order that they begin, and then by name. For that, a month's `last` day
  counts as its 30th until the month can only have 29 days. If the names are the same too, a
  numbered day comes before `last`, then a single day before a run, and then the earlier end.

### The projection
- A projection may leave months out, but is refused if it lists one twice or needs a month of other
  than 29 or 30 days. It may disagree with the announcements.
- An event's notice that isn't final has "Projected for" if the projection gives its date, or both
  ends of a run. That's ruled out if the date, or either end, is outside its range. A single event
  on a 30th has no projected date if the projection gives its month 29 days.
- An announced month's notice says "The projection had" if the projection starts it on another day.
  `project` gives that notice again, unless the old projection had the same day. A month that isn't
  announced gets none, even if its start is certain.

### What's outstanding
- Today is the date in Malaysia (UTC+8), wherever the program runs. `--today` never changes the date
  that an entry is stamped with.
- A booking that has two or more dates, and may not need them all, is listed with its whole range
  until its latest date has passed. "Needed in any case" is left out if there are no such dates.
- A preparation is listed from the day that it's due, until the latest date on which the event may
  begin has passed. An event with 0 preparation days has none. A hall and a caterer with different
  preparation times are two events.
- The months that are named as having no decision are those between the next observation's month
  and the nearest announced one before it.

### Sheets
- An event is known by its name, date and time together. Changing any of them removes one event and
  adds another, and a sheet that lists the same one twice is refused.
- Different spellings of one run are the same date, and `to` may be in either case. A run is printed
  with `last` for an end on the 30th, and with the month once if it stays within one. To tell
  whether it ends after it begins, `last` counts as 30. A sheet's refusal for a run names the line.
- What a removed event releases goes by civil dates, whether daytime or evening. An event of the
  same name keeps its dates back even if it was already listed. Two runs have the same lunar date
  only if both ends are the same. There's no "Release" line if no date is left.
- A sheet's headings may be in any order and either case, and its cells may be separated by commas,
  semicolons, tabs or bars. Empty rows are ignored, and so is a row that's empty but for other
  columns. A needed heading that's given twice is refused, and so is a row that isn't empty and has
  more or fewer cells than the headings.
- A row is refused as two if it has a lone quote mark, and a line break with the separators for a
  whole row on each side, counting those in all of its cells. A mark is lone if the cell that it
  quotes, spaces aside, begins with a separator or a line break, or ends with a separator. For the
  headings, a whole row is just the needed columns.
- That rule and README.md's rule for one cell also cover the headings and the rows that would be
  ignored. In both, a line break is an LF or a CR.

### The book
- Changed notices have the months first, in order, and then the events. `changes` prints them
  exactly as they were to be printed, whatever today is. If none are kept, it prints only "Changed
  notices: none."
- When `project`, `events`, `announce` or `withdraw` loses its output, the message for exit code 3
  names `changes`.
- The message for a missing book names the file and mentions `--book`. For a word, it adds that a
  new book's first announcement needs a date. A book is missing too if its folder is, or if it's a
  link that leads nowhere.
- A book that can't be read is reported, and never saved over.
- A book from before `changes` or runs still opens. An earlier version refuses a book that has a
  run, and one from before `changes` refuses a book that has kept notices.
