# Reviews

## 2027-01-09, at 8a6ac70

**No bug found.** All of this was tried through the built program:

- 13,500 random commands (dates, words, withdrawals, sheets with runs, and projections) against a
  separate model of every way that eleven months could go, across a year's end. The refusals,
  notices, kept notices, preparations, bookings and next observations agreed. Order wasn't compared.
- About 60 odd sheets (encodings, line ends, quotes, invisible characters, the edges of runs), wrong
  dates and words, the ends of both calendars, and the program's output and book given as a sheet.
- Books that were linked, cut short, empty or some other file, and closed and full output.
- 60 announcements at once through two paths to one book, `seen` racing `not-seen`, and 150 runs
  killed at random moments. No entry was lost, and the book was always the old one or the new one.
- 115,000 announcements, as many projected months and 200,000 events: 2 to 3 s for each command.

### For the owner to decide

Each of these follows a ticket or NOTES.md, but could cost the secretary a booking. The worst is
first. Unless it says otherwise, Syaaban 1448 is announced for 2027-01-09, and "Raya" is on
1 Syawal 1448.

1. **Correcting one word leaves the next month's date wrong, with no warning.** Enter Ramadan `seen`
   by mistake, and Syawal `not-seen`. Withdraw Ramadan, and enter it as `not-seen`. The two
   decisions now mean 10 March, but Raya stays "Final: Tue 2027-03-09", and no notice mentions
   Syawal. `history` has only dates, so it doesn't show that Syawal was counted from the mistake.
   Should a withdrawal say to check the following month, if that's announced?
2. **A word for the wrong month is taken a month early.** With Ramadan announced for 2027-02-08,
   `announce Syawal-1448 not-seen --today 2027-02-06` makes Raya final and releases 9 March, though
   that crescent isn't looked for until 8 March. A date would have shown up the wrong month, and a
   word can't. Should there be a warning when the observation evening is still to come?
3. **Correcting the only announcement never says "Also hold".** With Syaaban mistyped as 2027-01-08,
   she holds 7 to 9 March. After withdrawing it and entering the 9th, the notice gives 8 to
   10 March, and doesn't point out that the 10th is new. Should it?
4. **A date can be released that another row needs.** The other row's notice still has the date, but
   nothing links the two. Should a "Release" line name any event that still holds its dates?
   - Move Raya to 2 Syawal, and let its name gain a no-break space at the end, as pasted text may.
     The names look the same, but that's a change of both name and date, so 8 to 10 March are all
     released, though the new row needs the 9th and 10th. A visible change of name does the same.
   - List "Raya" and a misspelled copy of it, and then drop the copy. That releases all three dates.
   - With "Talk" on 1 and on 2 Syawal, Ramadan `not-seen` releases 9 March for the second row, while
     the first may fall on it. The latest ticket accepts this one.
5. **A lost "Release" line can be lost for good.** Lose the output of Ramadan `not-seen`, and load a
   projection before running `changes`. Only the projection's notices are left. README.md warns of it.
6. **A skipped month isn't asked for.** With Syawal announced for 2027-03-09 and Ramadan not, an
   event on 17 Ramadan holds two dates, and `status` never says that Ramadan's decision is missing.

The open question in NOTES.md was tried too: a word is refused if only the projection gives the
month before a first day. That's the safe answer, and the message says what to do.

## 2027-01-09, at 7f9184f

**No bug found.** This looked where the review above didn't, all through the built program:

- 60 secretaries, each going through four years of a made-up true calendar as today moved on, with
  skipped months, corrected words and edited sheets (17,000 commands). Every event fell within its
  notice, "Release" and "Also hold" led to the new dates, and no preparation was missed. The order
  of events was checked in each list, against NOTES.md and against the final dates.
- Books written by four earlier versions, the first included. Each opened and took a word as a new
  book does.
- 2,500 books with one byte overwritten, and books with missing, repeated or unknown fields. There
  was no panic, and none that was refused was saved over. Damage that leaves a valid book is unseen.
- A book replaced or deleted during a save, a writer paused while another waited, a limit on file
  size, links that dangle or loop, a pipe as a book or a sheet, and other time zones.
- A sheet cut at every byte, about 80 sheets with odd numbers, names, dates or stray quotes, and
  about 20 odd command lines.

### For the owner to decide

These are besides the six above, which are still open. The worst is first. Unless it says otherwise,
Syaaban 1448 is announced for 2027-01-09.

1. **Two ditto marks can hide an event.** In a sheet typed by hand, give Lunch (5 Syawal) and then
   Talk (9 Syawal) a lone `"` in a last column headed `venue`. By CSV's rules that's one cell of two
   lines, so Talk's row is ignored with it, and the exit code is 0. If Talk is new, it never gets a
   notice. If it was listed, it's "Removed", and 16 to 18 March are released. A spreadsheet would
   have quoted the marks safely. Should a cell that holds what looks like a whole row be refused?
2. **A projection that's loaded late doesn't point out a mistyped start.** In a new book, announce
   Ramadan as 2027-02-07, and then project Ramadan for 2027-02-08 and Syawal for 2027-03-09. No notice
   says that they disagree, and only `months` shows it. In the other order she gets "The projection
   had Mon 2027-02-08." This follows README.md, but NOTES.md says of a projection that disagrees that
   "notices then say so". Should `project` name such months, or should that line say less?
3. **A sheet that's cut short can be taken as whole.** Cut between rows, it releases the dates of
   the missing events, and with only its headings it releases them all. Loading the whole sheet then
   gives their notices with no "Also hold". Cut within a last cell of `30`, it gives 3 preparation
   days. Should a sheet that removes most of the events need confirming?
4. **In the wrong folder, a word's refusal hides that there's no book.** `announce Ramadan-1448 seen`
   says that the announcements don't settle Syaaban, and to give a date. Doing so starts a second
   book, with no bookings, and her own book misses the decision. The only sign is "Started a new
   book." Should the refusal say that no book was found?
5. **A canceled event can stay booked.** Neither of these ever gives a "Release" line, as NOTES.md
   says. Should the notice tell her to check the booking?
   - One sheet drops "Lecture" and adds an unrelated "Zakat counter" with the same date and time.
   - A sheet drops an event while the only announcement is withdrawn to be corrected.
6. **A notice that reads the same can replace the kept ones.** With an event on 30 Syaaban, enter
   Ramadan `seen`, and then change only that event's preparation days. `status` is the same byte for
   byte, but its "not held" notice counts as changed, so `changes` loses the announcement's "Release"
   lines. The tests' model expects this. Should only a notice whose text differs count?

## Settled since

The ticket "Five faults that can cost a booking" settled the first review's choice 1, the no-break
space in its choice 4 and its open question, and the second review's choices 1, 2 and 4.
