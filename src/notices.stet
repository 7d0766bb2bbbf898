// What can be said of each event and of each month's start, and how a change to the book alters
// that. report.stet puts it into words.
import ./book { Book }
import ./calendar { Calendar, Certainty }
import ./civil { Range }
import ./events { Event, PreparationDays }
import ./lunar { MonthNumber }
import ./outlook { Dates, Outlook }
import ./runs

pub data EventNotice {
  outlook: Outlook,
  preparation_days: PreparationDays,
  projected: Range?,  // A final notice has none, so that a new projection can't change it.
}

// Returns none if the book doesn't list the event.
pub fn of_event(book: Book, event: Event) -> EventNotice? {
  claim (result is not none) == book.events.has(event)
  claim if result is some(notice) {
    notice.outlook == event.outlook(book.announced)
      and book.events.get(event) == notice.preparation_days
  }

  claim if result is some(notice) {
    if notice.outlook.is_final {
      notice.projected is none
    } else {
      notice.projected == book.projection.days_of(event)
    }
  }

  preparation_days = try book.events.get(event)
  seen = event.outlook(book.announced)
  projected = if seen.is_final { none } else { book.projection.days_of(event) }
  EventNotice { outlook: seen, preparation_days, projected }
}

// Another projection alters nothing in a notice but its projected date, and nothing in a final one.
pub proof fn projection_is_only_a_guide(before: Book, after: Book, event: Event) {
  require before.announced == after.announced, before.events.get(event) == after.events.get(event)
  claim if of_event(before, event) is some(was) {
    of_event(after, event) is some(now)
      and now == EventNotice { ..was, projected: now.projected }
      and if was.outlook.is_final { now == was }
  }
}

// A final notice stays just as it is, whatever else is announced or projected.
pub proof fn final_notices_stand(before: Book, after: Book, event: Event) {
  require before.announced.leads_to(after.announced)
  require before.events.get(event) == after.events.get(event)
  claim if of_event(before, event) is some(was) and was.outlook.is_final {
    of_event(after, event) == was
  }

  match event.date {
    :single(date) =>
      outlook.outlook_only_narrows(before.announced, after.announced, date, event.time)
    :run(run) => runs.run_only_narrows(before.announced, after.announced, run, event.time)
  }
}

// Counts back from the earliest date, so that all is ready whichever date it turns out to be.
pub fn EventNotice.prepare_from(self) -> civil.Day? {
  claim match @outlook.dates.range() {
    some(range) => result is some(day) and day + @preparation_days == range.earliest
    none => result is none
  }

  // No date that the event may have leaves her less time than she asked for.
  claim every day: Int {
    if @outlook.dates.names(day) { result is some(from) and day - from >= @preparation_days }
  }

  (try @outlook.dates.range()).earliest - @preparation_days
}

// Returns every event's notice, in the order that the events happen.
pub fn all(book: Book) -> List<(Event, EventNotice)> {
  claim result.size == book.events.size
  claim every event, _ in book.events {
    any listed in result { listed.0 == event }
  }

  claim every listed in result { of_event(book, listed.0) == listed.1 }

  book.events_in_order().map(event => {
    (event, of_event(book, event) else panic("the book lists its own events"))
  })
}

// Returns the events that were added or removed, or whose notices differ, in the order they happen.
pub fn changed_events(before: Book, after: Book) -> List<Event> {
  claim every event: Event {
    result.has(event) == (of_event(before, event) != of_event(after, event))
  }

  var changed =
    after.events.keys().filter(event => of_event(before, event) != of_event(after, event))
  changed.append(before.events.keys().filter(event => not after.events.has(event)))
  changed.sort_by(event => event.order(after.announced))
  changed
}

// Whether the month is announced for one day, and projected for this other one.
spec fn is_disputed(book: Book, month: MonthNumber, projected: Int) -> Bool {
  book.projection.lists(month, projected)
    and any start in book.announced.starts { start.month == month and start.day != projected }
}

fn disputed_start(book: Book, month: MonthNumber) -> civil.Day? {
  claim every day: Int { (result == day) == is_disputed(book, month, day) }

  announced = try book.announced.recorded_start(month)
  projected = try book.projection.start_of(month)
  if projected == announced { none } else { projected }
}

// Returns the months whose starts have become certain or final, or have stopped being so, and the
// announced ones that are newly projected for another day.
pub fn changed_months(before: Book, after: Book) -> List<MonthNumber> {
  claim every month: MonthNumber {
    result.has(month)
      == (before.announced.certainty(month) != after.announced.certainty(month)
        or (disputed_start(after, month) is some(day) and not before.projection.lists(month, day)))
  }

  // Whichever was entered first, an announcement and a projection never come to differ unnoticed.
  claim every month: MonthNumber {
    every day: Int {
      if is_disputed(after, month, day) and not is_disputed(before, month, day) {
        result.has(month)
      }
    }
  }

  // No month outside the announced ones can be certain.
  announced = (before.announced.starts + after.announced.starts).map(start => start.month)
  first = announced.min() else return []
  last = announced.max() else return []

  var changed = List<MonthNumber>()
  for month in first..last + 1 {
    if before.announced.certainty(month) != after.announced.certainty(month)
        or (disputed_start(after, month) is some(day)
          and before.projection.start_of(month) != day) {
      changed.push(month)
    }
  }

  changed
}

pub data MonthNotice {
  certainty: Certainty,
  // The projected start, if it's not the announced one. This also helps to catch a slip, such as
  // the observation's date in place of the first day's.
  disputed: civil.Day?,
  next_start_to_check: civil.Day?,
}

// Returns the notice for one of the `changed_months`.
pub fn of_month(before: Book, after: Book, month: MonthNumber) -> MonthNotice {
  MonthNotice {
    certainty: after.announced.certainty(month),
    disputed: disputed_start(after, month),
    next_start_to_check: next_start_to_check(before.announced, after.announced, month),
  }
}

// Returns the next month's announced start, if this month has just been withdrawn. The book doesn't
// say which dates came from a word, so any such start may have been counted from the mistake.
fn next_start_to_check(before: Calendar, after: Calendar, month: MonthNumber) -> civil.Day? {
  is_withdrawn = before.recorded_start(month) is not none and after.recorded_start(month) is none
  if is_withdrawn { try after.recorded_start(month + 1) } else { none }
}

// Returns the dates that were held for an event, and that it can no longer fall on.
pub fn released_by_narrowing(was: Dates, now: Dates) -> List<Range> {
  claim every day: Int {
    civil.covers(result, day) == (was.names(day) and not now.names(day) and now is not :unknown)
  }

  held = was.range() else return []
  if now is :unknown { return [] }
  if now.range() is some(needed) { held.outside([needed]) } else { [held] }
}

// Returns the dates that a withdrawal has made possible again. That's a release run backward.
pub fn reopened_dates(was: Dates, now: Dates) -> List<Range> {
  claim every day: Int {
    civil.covers(result, day) == (now.names(day) and not was.names(day) and was is not :unknown)
  }

  released_by_narrowing(now, was)
}

// If she held the old dates, and does just what "Release" and "Also hold" say, she ends up holding
// the new dates and no others.
pub proof fn instructions_are_enough(was: Dates, now: Dates, day: Int) {
  require was is not :unknown, now is not :unknown

  spec is_kept = was.names(day) and not civil.covers(released_by_narrowing(was, now), day)
  claim (is_kept or civil.covers(reopened_dates(was, now), day)) == now.names(day)
}

// An announcement never says "Also hold", and withdrawing it never says "Release".
pub proof fn announcing_only_releases(earlier: Calendar, later: Calendar, event: Event) {
  require earlier.leads_to(later)

  spec wide = event.outlook(earlier).dates
  spec narrow = event.outlook(later).dates
  claim reopened_dates(wide, narrow).is_empty()
  claim released_by_narrowing(narrow, wide).is_empty()

  match event.date {
    :single(date) => outlook.outlook_only_narrows(earlier, later, date, event.time)
    :run(run) => runs.run_only_narrows(earlier, later, run, event.time)
  }

  // No day is reopened, and any range in the list would have one.
  spec reopened = reopened_dates(wide, narrow)
  if reopened.first() is some(range) { prove civil.covers(reopened, range.earliest) }
}

// However much more is announced, a date that was needed in any case is never released.
pub proof fn needed_dates_are_never_released(
  first: Calendar,
  before: Calendar,
  after: Calendar,
  event: Event,
  day: Int,
) {
  require first.leads_to(before), before.leads_to(after), event.outlook(first).dates.needs(day)
  claim not civil.covers(
    released_by_narrowing(event.outlook(before).dates, event.outlook(after).dates),
    day,
  )

  if event.date is :run(run) {
    // The date is still needed before this announcement,
    runs.run_only_narrows(first, before, run, event.time)

    // and so it's needed, and held, after it.
    runs.run_only_narrows(before, after, run, event.time)
  }
}
