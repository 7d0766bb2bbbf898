# Notes

## Open questions about the spec
- **May the projected calendar narrow a range?** We say no. A range that trusted the projection to
  within a day would be shorter, but a surprise decision would then move it, and not only narrow it.
  So a range grows by a day for each month since the last announcement, and the projected date is
  shown beside it. Until one announcement is recorded, there are no ranges.
- **Which evening is an evening event on?** We take the one that opens its lunar day, as in "malam
  27 Rejab". That is the civil day before the daytime of the same lunar day.
- **What becomes of an event on the 30th of a month that has 29 days?** We say that it isn't held.
  An event that should move to the 29th is given as the month's `last` day.
- **How is a mistyped announcement put right?** The spec doesn't say. It can be withdrawn, with a
  reason, and the history keeps both entries. That is the only way for a range to widen.
- **What is a booking?** We count each event as one. A hall and a caterer with different preparation
  times are two events.
- **Should changed notices be kept until they've been seen?** We print them once, after saving. If
  that output is lost, or the command is killed just then, repeating it says "Changed notices: none".
  `status` gives every notice as it stands, but not the "Release" and "Also hold" lines. To print
  those again, the book would have to record what has been shown.
- **Should "Release" be said of dates that the book no longer gives?** We say it only when an event
  has dates both before and after a command. So a removed or moved event releases nothing. Nor does
  withdrawing the only announcement, and the next one prints each range whole. She may then keep a
  booking that she doesn't need. The alternative is to name the dates that were last given.
- **Should every skipped month be named as having no decision?** We name only those between the next
  observation and the nearest announced month before it. So once Syawal is announced, a skipped
  Ramadan isn't named, though its events may still hold two dates. Naming them all would never stop
  for a committee that announces only some months.
- **Should dates that have passed leave a range?** We say no, since only an announcement narrows one.
  So while a decision is overdue, a booking may say "Hold 3 days" when two have gone, and the next
  observation may include an evening that has passed. The alternative is to show only what's to come.

## Rules that must always hold
1. A month's start is final only when I've recorded its announcement. Neither the projection nor
   arithmetic makes it so.
2. Every month has 29 or 30 days. An announcement that would break this is refused, any other is
   taken, and a refusal changes nothing.
3. Whatever the committee goes on to decide, my event falls within the dates that I was told to
   hold.
4. A new announcement can only narrow a range.
5. An evening event is on the civil day before the daytime of its lunar day.
6. I'm told of every notice that changes, and of every coming booking that has two or more dates.
7. Nothing that I've recorded is lost or rewritten, even by a crash or by two runs at once.

## Other rules
- Preparation is counted back from the earliest date of an event's range.
- An event is known by its name, date and time together. Changing any of them removes one event and
  adds another, and a sheet that lists the same one twice is refused.
- Events are listed in the order that they happen, and then by name. For that, a month's `last` day
  counts as its 30th until the month can only have 29 days.
- A sheet's headings may be in any order and either case, and its cells may be separated by commas,
  semicolons, tabs or bars. Other columns and empty rows are ignored, and so is a row that's empty
  but for other columns. A needed heading that's given twice is refused, and so is a row that isn't
  empty and has more or fewer cells than the headings.
- A book that can't be read is reported, and never saved over.
- Repeating a recorded announcement succeeds and changes nothing, not even its source.
- Announcements may skip months and come in any order. If those on both sides leave a month just one
  start, it gets a notice that says so, and stays not final.
- Today is the date in Malaysia (UTC+8), wherever the program runs. `--today` changes what's
  reported, but never the date that an entry is stamped with.
- The next observation is that of the first unannounced month whose evening may be today or later.
- A booking is listed, with its whole range, until its latest date has passed. So is a preparation,
  from the day that it's due. An event with 0 preparation days has no preparation.
- A projection may leave months out, but is refused if it lists one twice or needs a month of other
  than 29 or 30 days. It may disagree with the announcements, and notices then say so.
- An event on a 30th has no projected date if the projection gives its month 29 days.
- The history only grows. A withdrawal is one more entry, and is refused for a month that has no
  standing announcement.
