// What the secretary has to attend to, as of a given day.
import ./book { Book }
import ./calendar { Calendar }
import ./civil { Range }
import ./events { Event }
import ./lunar { MonthNumber }
import ./notices
import ./outlook

// The crescent of `month` is looked for at the sunset that ends the 29th of the month before.
pub data Observation { month: MonthNumber, evenings: Range }

fn observation_evenings(announced: Calendar, month: lunar.NamedMonthNumber) -> Range? {
  claim (result is none) == announced.starts.is_empty()
  claim if result is some(evenings) {
    every day: Int {
      (evenings.earliest <= day <= evenings.latest) == announced.allows(month - 1, day - 28)
    }
  }

  (try announced.start_range(month - 1)).shifted(28)
}

spec fn is_yet_to_observe(announced: Calendar, month: lunar.NamedMonthNumber, today: Int) -> Bool {
  announced.recorded_start(month) is none
    and observation_evenings(announced, month) is some(evenings)
    and evenings.latest >= today
}

// Finds the first unannounced month whose evening may be today or later.
pub fn next_observation(announced: Calendar, today: civil.Day) -> Observation? {
  claim if result is some(next) {
    lunar.first_month <= next.month <= lunar.last_month
      and is_yet_to_observe(announced, next.month, today)
      and observation_evenings(announced, next.month) == next.evenings
  }

  claim every month: lunar.NamedMonthNumber {
    if is_yet_to_observe(announced, month, today) { result is some(next) and next.month <= month }
  }

  for month in lunar.first_month..lunar.last_month + 1 {
    evenings = try observation_evenings(announced, month)
    if evenings.latest >= today and announced.recorded_start(month) is none {
      return Observation { month, evenings }
    }
  }

  none
}

// Whether an earlier month was announced, and none has been from this one up to the next
// observation.
spec fn follows_last_decision(announced: Calendar, month: Int, next: Observation) -> Bool {
  (any start in announced.starts { start.month < month })
    and every start in announced.starts { not (month <= start.month < next.month) }
}

// Returns the first and last of the months whose evenings have passed since the last decision.
pub fn overdue_months(announced: Calendar, next: Observation) -> (MonthNumber, MonthNumber)? {
  claim if result is some((first, last)) { first <= last }
  claim every month: Int {
    (result is some((first, last)) and first <= month <= last)
      == (month < next.month and follows_last_decision(announced, month, next))
  }

  decided = try announced.starts.last_where(start => start.month < next.month)
  if decided.month + 1 < next.month { (decided.month + 1, next.month - 1) } else { none }
}

// She's never asked for a decision that's recorded, or whose evening may be still to come.
pub proof fn overdue_months_have_passed(
  announced: Calendar,
  today: civil.Day,
  month: lunar.NamedMonthNumber,
) {
  claim if next_observation(announced, today) is some(next)
      and overdue_months(announced, next) is some((first, last))
      and first <= month <= last {
    announced.recorded_start(month) is none and every day: Int {
      if announced.allows(month - 1, day - 28) { day < today }
    }
  }
}

// Returns the coming events that hold two or more dates and may not need them all, in the order
// that they happen.
pub fn open_bookings(book: Book, today: civil.Day) -> List<Event> {
  claim every event: Event {
    result.has(event)
      == (notices.of_event(book, event) is some(notice)
        and notice.outlook.dates.range() is some(range)
        and range.earliest < range.latest
        and today <= range.latest
        and if notice.outlook.dates is :run(run) {
          run.first.earliest < run.first.latest or run.last.earliest < run.last.latest
        })
  }

  book.events_in_order().filter(event => {
    dates = book.dates_of(event)
    dates.range() is some(held)
      and today <= held.latest
      and if dates is :run(run) { run.needed() != held } else { held.size() >= 2 }
  })
}

// Returns the events that may be yet to begin, and whose preparation should have begun.
pub fn due_preparations(book: Book, today: civil.Day) -> List<Event> {
  claim every event: Event {
    result.has(event)
      == (book.events.get(event) is some(days)
        and days > 0
        and event.outlook(book.announced).dates.first() is some(range)
        and range.earliest - days <= today <= range.latest)
  }

  // An event that may begin within its preparation time from today is never left out.
  claim every event, days in book.events {
    dates = event.outlook(book.announced).dates
    every day: Int {
      if days > 0 and dates.may_begin_on(day) and today <= day <= today + days { result.has(event) }
    }
  }

  book.events_in_order().filter(event => {
    notices.of_event(book, event) is some(notice)
      and notice.preparation_days > 0
      and notice.prepare_from() is some(from)
      and notice.outlook.dates.first() is some(range)
      and from <= today <= range.latest
  })
}
