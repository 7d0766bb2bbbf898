// With few months and few dates, steps often meet the same month.
type Place = Int where 0 <= it <= 3
type Step = announce(Place, extra_days: Place) | withdraw(Place)

test "a book reads back as it was saved" (
  steps: List<Step>,
  listed: List<(Event, events.PreparationDays)>,
) {
  today = time.Date.from_day_number(0)
  var book = Book()
  for (event, preparation_days) in listed { book.events[event] = preparation_days }
  for step in steps {
    // A refused step is as good as any, since it has to leave a book that reads back too.
    match step {
      :announce(place, extra_days) => {
        first_day = time.Date.from_day_number(29 * place + extra_days)
        month = lunar.Month { number: 100 + place }
        book.announce(Announcement { month, first_day, source: none }, today) catch _ {}
      }
      :withdraw(place) => {
        month = lunar.Month { number: 100 + place }
        book.withdraw(Withdrawal { month, reason: "a slip" }, today) catch _ {}
      }
    }
  }

  read = decode(book.encode())
  expect (read.history, read.announced, read.events) == (book.history, book.announced, book.events)
}

test "a source, a reason, any date, the projection and kept notices read back too" (
  announcement: Announcement,
  reason: Label,
  announced_on: time.Date,
  withdrawn_on: time.Date,
  projected: projection.Row,
  cause: Cause,
) {
  var book = Book()
  book.latest_changes = Changes { cause, notices: ["{reason}\n  {reason}", "{reason}"] }
  book.projection = projection.from_rows([projected])
  book.announce(announcement, announced_on)
  book.withdraw(Withdrawal { month: announcement.month, reason }, withdrawn_on)
  expect decode(book.encode()) == book
}
