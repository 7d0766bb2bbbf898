# Notes

## Rules that must always hold
These are in the secretary's words.

1. A month's start is final only when I've recorded its announcement. Neither the projection nor
   arithmetic makes it so.
2. Every month has 29 or 30 days. An announcement that would break this is refused, any other is
   taken, and a refusal changes nothing.
3. Whatever the committee goes on to decide, every day of my event is one that I was told to hold,
   and a run's length is one that I was given.
4. A new announcement can only narrow a range.
5. An evening opens its lunar day, so an evening event is on the civil day before the daytime of its
   lunar day.
6. I'm told of every notice that changes, and of every coming booking that has two or more dates and
   may not need them all.
7. Nothing that I've recorded is lost or rewritten, even by a crash or by two commands at once.
8. If a command's change was saved, `changes` gives me its changed notices until a later command has
   some, even if its output was lost or it was killed. It never gives notices of a change that
   wasn't saved.
9. When I move an event or correct its name, I'm never told to release a date that it may still fall
   on. That holds if a move also changes the name's spaces or invisible characters. Any other change
   to both in one sheet is a removal and an addition.
10. A date that's "needed in any case" is one of the run's days, and no new announcement releases
    it.
11. A decision that's accepted as a word leaves my book and my notices just as typing its date would
    have.
12. Stray quote marks never join two whole rows of an accepted sheet into one, unless they enclose
    text just as a spreadsheet's do. A row with a lone quote mark that could be two rows is refused.
    One with no lone mark is read, so long as no one cell holds a whole row. So four stray marks in
    two rows (`"Hall,6"` and a pair that joins them) can go uncaught, and so can a pair that joins
    the headings to the first row.

## Other rules
- The projection narrows no range. So a range grows by a day for each month from the nearest
  announcement, and until one is recorded there are no ranges.
- A single event on the 30th of a month that has 29 days isn't held. One that should move to the
  29th is given as the month's `last` day.
- A run is one event, held on every lunar day from its first to its last. An evening run has the
  evening that opens each.
- A run's end on the 30th means `last`, and is printed so. A run within one month is printed with
  the month once. Different spellings of one run are the same date, and `to` may be in either case.
- A sheet is refused, naming the line, if a run begins on a 30th or doesn't end after it begins. For
  that, `last` counts as 30.
- A run is final just when both of its ends would be as single events. "First" and "Last" are their
  ranges, and its length gives exactly the counts that the announcements still allow. With no
  announcement, the "no dates" line replaces all three.
- A run's notice hasn't changed if one end has become final and nothing that it says is different.
- A run that isn't final has "Projected for" if the projection gives both ends. It's ruled out if
  either end is outside its range.
- A run holds every date from its earliest first to its latest last. "Release" and "Also hold" name
  the dates that leave or join those.
- A run is among the bookings only while it holds a date that it may not need. "Needed in any case"
  gives the dates that it has however the months turn out, and is left out if there are none.
- `seen` starts a month 29 days after the month before it, and `not-seen` 30. They count from the
  "First day" that `months` gives that month, if it's a single date: one that was announced, or the
  only one that the announcements allow. The month before doesn't become final by that.
- Otherwise a word gives no date, and is refused, even if its own month is already announced. So is
  a word that would give a date after 9999-12-31. A word never counts from a projected start.
- The book keeps a word's date, and not the word. So withdrawing the month before doesn't move it.
- A withdrawn month's notice ends with a "Check" line just when the next month is announced, by word
  or by date, even if the withdrawn month's start stays certain. No other month is named.
- An announcement keeps no dates back for other events of the same name, since each row is its own
  booking.
- A mistaken announcement is withdrawn, with a reason. That is the only way for a range to widen.
- Withdrawing the only announcement releases nothing, and the next one prints each range whole.
- Each event is one booking. A hall and a caterer with different preparation times are two events.
- A skipped month stops being named as having no decision once a later one is announced.
- Dates that have passed stay in a range, and so in what's to be held, released or observed.
- A removed event releases the dates that it had, less each date of any event of the same name in
  the new sheet, even one that was already listed. Civil dates are compared, whether daytime or
  evening. It releases none if that sheet adds an event with the same lunar date and time, which for
  a run means the same at both ends. Only here are names compared without their spaces and invisible
  characters.
- A removed event has no "Release" line if no date is left, if it had no dates, or if the latest
  that it had is before today.
- The book keeps the changed notices of the latest command that had any. `changes` says which
  command that was, and prints them exactly as they were to be printed, whatever today is. A command
  that's refused, or has no changed notices, leaves them alone.
- If no changed notices are kept, as in a book from before `changes`, it prints only "Changed
  notices: none." It alters no file, and with a missing or damaged book it fails as `status` does.
- When `project`, `events`, `announce` or `withdraw` loses its output, the message for exit code 3
  names `changes`.
- Preparation is counted back from the earliest date on which an event may begin.
- An event is known by its name, date and time together. Changing any of them removes one event and
  adds another, and a sheet that lists the same one twice is refused.
- Events are listed in the order that they happen, and then by name. For that, a month's `last` day
  counts as its 30th until the month can only have 29 days. If the names are the same too, it comes
  after the numbered day.
- A run is listed where its first date would be. Of those with the same first date, time and name, a
  single day comes first, and then the earlier end.
- A sheet's headings may be in any order and either case, and its cells may be separated by commas,
  semicolons, tabs or bars. Other columns and empty rows are ignored, and so is a row that's empty
  but for other columns. A needed heading that's given twice is refused, and so is a row that isn't
  empty and has more or fewer cells than the headings.
- A sheet is refused, naming the line where the row begins, if any cell has a line break (LF or CR)
  and the separators for a whole row. That includes the headings and rows that would be ignored.
- It's refused in the same way if a row has a lone quote mark, and a line break with the separators
  for a whole row on each side, counting those in all of its cells. A mark is lone if the cell that
  it quotes, spaces aside, begins with a separator or a line break, or ends with a separator. For the
  headings, a whole row is just the needed columns.
- The message for a missing book names the file and mentions `--book`. For a word, it adds that a new
  book's first announcement needs a date. A book is missing too if its folder is, or if it's a link
  that leads nowhere.
- A book that can't be read is reported, and never saved over.
- Repeating a recorded announcement succeeds and changes nothing, not even its source.
- Announcements may skip months and come in any order. If those on both sides leave a month just one
  start, it gets a notice that says so, and stays not final.
- Today is the date in Malaysia (UTC+8), wherever the program runs. `--today` changes what's
  reported, but never the date that an entry is stamped with.
- The next observation is that of the first unannounced month whose evening may be today or later.
- A booking is listed, with its whole range, until its latest date has passed. A preparation is
  listed from the day that it's due, until the latest date on which the event may begin has passed.
  An event with 0 preparation days has no preparation.
- A projection may leave months out, but is refused if it lists one twice or needs a month of other
  than 29 or 30 days. It may disagree with the announcements.
- `project` gives an announced month's notice again, with "The projection had" and the new
  projection's day, if that differs from both the announcement and the old projection. These come in
  month order before the events, and are kept like any others. A month that the projection agrees
  with or leaves out gets none, and nor does one that isn't announced, even if its start is certain.
- A single event on a 30th has no projected date if the projection gives its month 29 days.
- The history only grows. A withdrawal is one more entry, and is refused for a month that has no
  standing announcement.
