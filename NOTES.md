# Notes

## Open questions about the spec
- **What if one sheet both moves an event and corrects its name?** Nothing then ties the new row to
  the old one, so it counts as one event removed and another added. All of the old dates are
  released, even one that the new event may fall on. Making the two changes in two sheets avoids it.
- **What if an event moves to a date where one of that name was already listed?** Say that talks on
  1 and 2 Syawal move to 2 and 3 Syawal. The row for 2 Syawal was already listed, so it plays no
  part, and the booking for 1 Syawal is released even on a date that the talk on 2 Syawal may have.
  That talk's own booking still holds the date.

## Rules that must always hold
1. A month's start is final only when I've recorded its announcement. Neither the projection nor
   arithmetic makes it so.
2. Every month has 29 or 30 days. An announcement that would break this is refused, any other is
   taken, and a refusal changes nothing.
3. Whatever the committee goes on to decide, my event falls within the dates that I was told to
   hold.
4. A new announcement can only narrow a range.
5. An evening opens its lunar day, so an evening event is on the civil day before the daytime of its
   lunar day.
6. I'm told of every notice that changes, and of every coming booking that has two or more dates.
7. Nothing that I've recorded is lost or rewritten, even by a crash or by two runs at once.
8. If a command's change was saved, `changes` gives me its changed notices until a later command has
   some, even if its output was lost or it was killed. It never gives notices of a change that
   wasn't saved.
9. When I move an event or correct its name, I'm never told to release a date that it may still fall
   on.

## Other rules
- The projection narrows no range. So a range grows by a day for each month from the nearest
  announcement, and until one is recorded there are no ranges.
- An event on the 30th of a month that has 29 days isn't held. One that should move to the 29th is
  given as the month's `last` day.
- A mistaken announcement is withdrawn, with a reason. That is the only way for a range to widen.
- Withdrawing the only announcement releases nothing, and the next one prints each range whole.
- Each event is one booking. A hall and a caterer with different preparation times are two events.
- A skipped month stops being named as having no decision once a later one is announced.
- Dates that have passed stay in a range, and so in what's to be held, released or observed.
- A removed event releases the dates that it had, less each date of any event that the same sheet
  adds with the same name, or with the same lunar date and time. Civil dates are compared, whether
  daytime or evening, and events that were already listed play no part.
- A removed event has no "Release" line if no date is left, if it had no dates, or if the latest
  that it had is before today.
- The book keeps the changed notices of the latest command that had any. `changes` says which
  command that was, and prints them exactly as they were to be printed, whatever today is. A command
  that's refused, or has no changed notices, leaves them alone.
- If no changed notices are kept, as in a book from before `changes`, it prints only "Changed
  notices: none." It alters no file, and with a missing or damaged book it fails as `status` does.
- When `project`, `events`, `announce` or `withdraw` loses its output, the message for exit code 3
  names `changes`.
- Preparation is counted back from the earliest date of an event's range.
- An event is known by its name, date and time together. Changing any of them removes one event and
  adds another, and a sheet that lists the same one twice is refused.
- Events are listed in the order that they happen, and then by name. For that, a month's `last` day
  counts as its 30th until the month can only have 29 days.
- A sheet's headings may be in any order and either case, and its cells may be separated by commas,
  semicolons, tabs or bars. Other columns and empty rows are ignored, and so is a row that's empty
  but for other columns. A needed heading that's given twice is refused, and so is a row that isn't
  empty and has more or fewer cells than the headings.
- A book that can't be read is reported, and never saved over.
- Repeating a recorded announcement succeeds and changes nothing, not even its source.
- Announcements may skip months and come in any order. If those on both sides leave a month just one
  start, it gets a notice that says so, and stays not final.
- Today is the date in Malaysia (UTC+8), wherever the program runs. `--today` changes what's
  reported, but never the date that an entry is stamped with.
- The next observation is that of the first unannounced month whose evening may be today or later.
- A booking is listed, with its whole range, until its latest date has passed. So is a preparation,
  from the day that it's due. An event with 0 preparation days has no preparation.
- A projection may leave months out, but is refused if it lists one twice or needs a month of other
  than 29 or 30 days. It may disagree with the announcements, and notices then say so.
- An event on a 30th has no projected date if the projection gives its month 29 days.
- The history only grows. A withdrawal is one more entry, and is refused for a month that has no
  standing announcement.
