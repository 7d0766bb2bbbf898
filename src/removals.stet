// The dates that a new sheet frees by leaving events out. An event that's moved or renamed is
// removed and added again, so it has to keep the dates that its new row needs.
import ./book { Book }
import ./civil { Days, Range }
import ./events { Event, Events }
import ./label { Label }

// Returns what each removed event releases, if `listed` replaces the book's events.
pub fn released_dates(book: Book, listed: Events, today: civil.Day) -> Map<Event, List<Range>> {
  added = listed.keys().filter(event => not book.events.has(event))
  occasions = Set.of(added.map(event => (event.date, event.time)))
  needed = days_by_name(book, added)

  var released = Map<Event, List<Range>>()
  for event, _ in book.events {
    // An added event with the same lunar date and time needs every one of this event's dates.
    if listed.has(event) or occasions.has((event.date, event.time)) { continue }
    held = book.dates_of(event).range() else continue
    if held.latest < today { continue }
    released[event] = if needed.get(event.name) is some(days) { held.outside(days) } else { [held] }
  }

  released
}

// Thousands of events may share a name, so their dates are put together just once.
fn days_by_name(book: Book, events: [Event]) -> Map<Label, Days> {
  var ranges = Map<Label, List<Range>>()
  for event in events {
    if book.dates_of(event).range() is some(range) {
      ranges.get_or_insert(event.name, []).push(range)
    }
  }

  var days = Map<Label, Days>()
  for name, named in ranges { days[name] = Days.of(named) }
  days
}
