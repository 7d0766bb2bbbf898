// What can be said of each event, and how a change to the book alters that.
import ./book { Book }
import ./civil
import ./events { Event, PreparationDays }
import ./outlook { Outlook }

pub data Notice { outlook: Outlook, preparation_days: PreparationDays }

// Returns none if the book doesn't list the event.
pub fn of_event(book: Book, event: Event) -> Notice? {
  claim (result is not none) == book.events.has(event)
  claim if result is some(notice) {
    notice.outlook == outlook.of(book.announced, event.date, event.time)
  }

  preparation_days = try book.events.get(event)
  Notice { outlook: outlook.of(book.announced, event.date, event.time), preparation_days }
}

// Counts back from the earliest date, so that all is ready whichever date it turns out to be.
pub fn Notice.prepare_from(self) -> civil.Day? {
  claim match @outlook.dates.range() {
    some(range) => result is some(day) and day + @preparation_days == range.earliest
    none => result is none
  }

  (try @outlook.dates.range()).earliest - @preparation_days
}

// Returns every event's notice, in the order that the events happen.
pub fn all(book: Book) -> List<(Event, Notice)> {
  in_order = book.events.keys().sorted_by(event => event.order())
  in_order.map(event => (event, of_event(book, event) else panic("the book lists its own events")))
}
