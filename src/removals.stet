// The dates that a new sheet frees by leaving events out. An event that's moved or renamed is
// removed and added again, so it has to keep the dates that its new row needs.
import ./book { Book }
import ./civil { Days, Range }
import ./events { Event, Events }
import ./label { Visible, visible }
import ./outlook

// Whether the sheet's `other` may be `event` on a new date or under a new name. A row of the same
// name needn't be new, since one event can move to the date that another has left.
spec fn may_replace(book: Book, listed: Events, event: Event, other: Event) -> Bool {
  listed.has(other)
    and (visible(other.name) == visible(event.name)
      or (not book.events.has(other) and other.date == event.date and other.time == event.time))
}

spec fn may_fall_on(book: Book, event: Event, day: Int) -> Bool {
  event.outlook(book.announced).dates.names(day)
}

spec fn frees(book: Book, listed: Events, today: Int, event: Event, day: Int) -> Bool {
  not listed.has(event)
    and may_fall_on(book, event, day)
    and event.outlook(book.announced).dates.range() is some(held)
    and today <= held.latest
    and every other, _ in listed {
      if may_replace(book, listed, event, other) { not may_fall_on(book, other, day) }
    }
}

// Returns what each removed event releases, if `listed` replaces the book's events.
pub fn released_by_removal(
  book: Book,
  listed: Events,
  today: civil.Day,
) -> Map<Event, List<Range>> {
  claim every event: Event {
    every day: Int {
      (result.get(event) is some(ranges) and civil.covers(ranges, day))
        == (book.events.has(event) and frees(book, listed, today, event, day))
    }
  }

  added = listed.keys().filter(event => not book.events.has(event))
  occasions = Set.of(added.map(event => (event.date, event.time)))
  removed = book.events.keys().filter(event => not listed.has(event))
  if removed.is_empty() { return Map() }
  removed_names = Set.of(removed.map(event => visible(event.name)))
  needed = days_by_name(book, listed.keys().filter(event => removed_names.has(visible(event.name))))

  var released = Map<Event, List<Range>>()
  for event, _ in book.events {
    invariant every done: Event {
      every day: Int {
        (released.get(done) is some(ranges) and civil.covers(ranges, day))
          == (book.events.has(done)
            and not _rest.has(done)
            and frees(book, listed, today, done, day))
      }
    }

    // An added event with the same lunar date and time needs every one of this event's dates.
    if listed.has(event) or occasions.has((event.date, event.time)) { continue }
    held = book.dates_of(event).range() else continue
    if held.latest < today { continue }

    // Its name is among the removed ones, so `needed` has the dates of every row with that name.
    name = visible(event.name)
    prove removed_names.has(name)
    prove every day: Int {
      (needed.get(name) is some(days) and days.has(day)) == any other, _ in listed {
        visible(other.name) == name and may_fall_on(book, other, day)
      }
    }

    released[event] = if needed.get(name) is some(days) {
      held.outside(days.ranges)
    } else {
      [held]
    }
  }

  released
}

// Whatever the committee goes on to decide, she hasn't been told to release a day on which her
// event is held, once she has changed its date and time, or its name. A move may also change the
// name in ways that she can't see.
pub proof fn its_day_is_never_released(
  book: Book,
  listed: Events,
  today: civil.Day,
  was: Event,
  now: Event,
  truth: [Int],
) {
  require listed.has(now)
  require visible(now.name) == visible(was.name)
    or (now == Event { ..was, name: now.name } and not book.events.has(now))
  require book.announced.could_become(truth), now.date.last().month.number + 1 < truth.size
  claim if released_by_removal(book, listed, today).get(was) is some(ranges) {
    every day: Int {
      if now.falls_on(truth, day) { not civil.covers(ranges, day) }
    }
  }

  if not book.announced.starts.is_empty() { events.every_day_is_held(book.announced, truth, now) }
}

// Thousands of events may share a name, so their dates are put together just once.
fn days_by_name(book: Book, events: [Event]) -> Map<Visible, Days> {
  claim every name: Visible {
    every day: Int {
      (result.get(name) is some(days) and days.has(day)) == any event in events {
        visible(event.name) == name and may_fall_on(book, event, day)
      }
    }
  }

  var ranges = Map<Visible, List<Range>>()
  for at, event in events {
    invariant every name: Visible {
      every day: Int {
        (ranges.get(name) is some(named) and civil.covers(named, day)) == any done in events[..at] {
          visible(done.name) == name and may_fall_on(book, done, day)
        }
      }
    }

    if book.dates_of(event).range() is some(range) {
      ranges.get_or_insert(visible(event.name), []).push(range)
    }
  }

  var days = Map<Visible, Days>()
  for name, named in ranges {
    invariant every other: Visible {
      every day: Int {
        (days.get(other) is some(found) and found.has(day))
          == (not _rest.has(other) and ranges.get(other) is some(all) and civil.covers(all, day))
      }
    }

    days[name] = Days.of(named)
  }

  days
}
