# Reviews

## 2027-01-09, at 8a6ac70

**No bug found.** All of this was tried through the built program:

- 13,500 random commands (dates, words, withdrawals, sheets with runs, and projections) against a
  separate model of every way that eleven months could go, across a year's end. The refusals,
  notices, kept notices, preparations, bookings and next observations agreed. Order wasn't compared.
- About 60 odd sheets (encodings, line ends, quotes, invisible characters, the edges of runs), wrong
  dates and words, the ends of both calendars, and the program's output and book given as a sheet.
- Books that were linked, cut short, empty or some other file, and closed and full output.
- 60 announcements at once through two paths to one book, `seen` racing `not-seen`, and 150 runs
  killed at random moments. No entry was lost, and the book was always the old one or the new one.
- 115,000 announcements, as many projected months and 200,000 events: 2 to 3 s for each command.

### For the owner to decide

Each of these follows a ticket or NOTES.md, but could cost the secretary a booking. The worst is
first. Unless it says otherwise, Syaaban 1448 is announced for 2027-01-09, and "Raya" is on
1 Syawal 1448.

1. **Correcting one word leaves the next month's date wrong, with no warning.** Enter Ramadan `seen`
   by mistake, and Syawal `not-seen`. Withdraw Ramadan, and enter it as `not-seen`. The two
   decisions now mean 10 March, but Raya stays "Final: Tue 2027-03-09", and no notice mentions
   Syawal. `history` has only dates, so it doesn't show that Syawal was counted from the mistake.
   Should a withdrawal say to check the following month, if that's announced?
2. **A word for the wrong month is taken a month early.** With Ramadan announced for 2027-02-08,
   `announce Syawal-1448 not-seen --today 2027-02-06` makes Raya final and releases 9 March, though
   that crescent isn't looked for until 8 March. A date would have shown up the wrong month, and a
   word can't. Should there be a warning when the observation evening is still to come?
3. **Correcting the only announcement never says "Also hold".** With Syaaban mistyped as 2027-01-08,
   she holds 7 to 9 March. After withdrawing it and entering the 9th, the notice gives 8 to
   10 March, and doesn't point out that the 10th is new. Should it?
4. **A date can be released that another row needs.** The other row's notice still has the date, but
   nothing links the two. Should a "Release" line name any event that still holds its dates?
   - Move Raya to 2 Syawal, and let its name gain a no-break space at the end, as pasted text may.
     The names look the same, but that's a change of both name and date, so 8 to 10 March are all
     released, though the new row needs the 9th and 10th. A visible change of name does the same.
   - List "Raya" and a misspelled copy of it, and then drop the copy. That releases all three dates.
   - With "Talk" on 1 and on 2 Syawal, Ramadan `not-seen` releases 9 March for the second row, while
     the first may fall on it. The latest ticket accepts this one.
5. **A lost "Release" line can be lost for good.** Lose the output of Ramadan `not-seen`, and load a
   projection before running `changes`. Only the projection's notices are left. README.md warns of it.
6. **A skipped month isn't asked for.** With Syawal announced for 2027-03-09 and Ramadan not, an
   event on 17 Ramadan holds two dates, and `status` never says that Ramadan's decision is missing.

The open question in NOTES.md was tried too: a word is refused if only the projection gives the
month before a first day. That's the safe answer, and the message says what to do.
