// All that the secretary has entered, and the calendar that follows from it.
import json { Json }
import time
import ./calendar { Calendar, Start }
import ./civil
import ./decision { Decision }
import ./events { Event, Events }
import ./label { Label, Lines }
import ./lunar
import ./outlook { Dates }
import ./projection { Projection }

pub data Announcement { month: lunar.Month, first_day: time.Date, source: Label? }
pub data Withdrawal { month: lunar.Month, reason: Label }
pub type Action = announced(Announcement) | withdrawn(Withdrawal)
pub data Entry { entered_on: time.Date, action: Action }

// The command that changed some notices.
pub type Cause = announcement(lunar.Month) | withdrawal(lunar.Month) | events | projection

// The notices are kept as text, since what they said depended on the day and on the book before.
pub data Changes { cause: Cause, notices: List<Lines> } where not notices.is_empty()

pub type Book {
  pub readonly history: List<Entry> = [],
  pub readonly announced: Calendar,
  pub events: Events = Map(),
  pub projection: Projection,
  pub latest_changes: Changes? = none,
}
  // The calendar holds the announcements that stand in the history, and nothing else.
  claim every start: Start { @announced.starts.has(start) == stands(@history, start) }

  // The history is only ever added to.
  claim every method {
    @history.size >= old @history.size and @history[..old @history.size] == old @history
  }

// Whether this start was announced, and hasn't been withdrawn since.
spec fn stands(history: [Entry], start: Start) -> Bool {
  latest = history.last() else return false
  stood = stands(history[..history.size - 1], start)
  match latest.action {
    :announced(announcement) => stood or start_given_by(announcement) == start
    :withdrawn(withdrawal) => stood and withdrawal.month.number != start.month
  }
}

// The claims don't use `Announcement.start`, so that a slip there can't pass for the rule.
spec fn start_given_by(announcement: Announcement) -> Start {
  Start { month: announcement.month.number, day: announcement.first_day.day_number() }
}

pub fn Announcement.start(self) -> Start {
  Start { month: @month.number, day: @first_day.day_number() }
}

pub type Refusal =
  | impossible_start(calendar.Conflict)
  | already_announced(month: lunar.Month, first_day: civil.Day)
  | not_announced(lunar.Month)

pub Refusal is Shown {
  fn text(self) -> Text {
    match self {
      :impossible_start(conflict) => "{conflict}"
      :already_announced(month, first_day) =>
        "{month} is already announced to start on {civil.day_text(first_day)}. "
          + "If that's wrong, withdraw it first"
      :not_announced(month) => "{month} has no announcement to withdraw"
    }
  }
}

pub fn Book.new() -> Book { Book { announced: Calendar(), projection: Projection() } }

pub fn Book.events_in_order(self) -> List<Event> {
  claim is_permutation(result, @events.keys())

  @events.keys().sorted_by(event => event.order(@announced))
}

pub fn Book.dates_of(self, event: Event) -> Dates { event.outlook(@announced).dates }

// Repeating an announcement changes nothing, so a command that was cut off can be run again.
pub fn Book.announce(edit self, announcement: Announcement, entered_on: time.Date) {
  spec start = start_given_by(announcement)
  claim succeeds == (old @announced).allows(start.month, start.day)
  claim if succeeds { @announced.starts.has(start) } else { identical(self, old self) }
  claim (old @announced).leads_to(@announced)
  claim every known in @announced.starts { known == start or (old @announced.starts).has(known) }
  claim identical(@events, old @events) and identical(@projection, old @projection)
  claim if (old @announced.starts).has(start) {
    succeeds and identical(self, old self)
  } else if succeeds {
    @history == old @history + [Entry { entered_on, action: :announced(announcement) }]
  }

  if @announced.recorded_start(announcement.month.number) is some(first_day) {
    if first_day == announcement.first_day.day_number() { return }
    fail Refusal.already_announced(announcement.month, first_day)
  }

  @announced.record(announcement.start()) catch conflict { fail Refusal.impossible_start(conflict) }
  @history.push(Entry { entered_on, action: :announced(announcement) })
}

// Only the date is kept, so nothing that happens to the month before can move it.
pub fn Book.announce_decision(
  edit self,
  month: lunar.Month,
  decided: Decision,
  source: Label?,
  entered_on: time.Date,
) {
  claim if fails { identical(self, old self) }
  claim if succeeds { Decision.first_day returned _ }

  @announce(
    Announcement { month, first_day: decided.first_day(month, @announced), source },
    entered_on,
  )
}

// A decision that gives a date is taken or refused just as an announcement of that date would be,
// and leaves the same book. So a word and its date can't be told apart afterward.
pub fn decision_is_as_its_date(
  book: Book,
  month: lunar.Month,
  decided: Decision,
  source: Label?,
  entered_on: time.Date,
) -> ProofOnly<Bool> {
  claim if succeeds { result }

  announcement = Announcement { month, first_day: decided.first_day(month, book.announced), source }
  var by_decision = copy book, is_decision_taken = true
  by_decision.announce_decision(month, decided, source, entered_on) catch _ {
    is_decision_taken = false
  }

  var by_date = copy book, is_date_taken = true
  by_date.announce(announcement, entered_on) catch _ { is_date_taken = false }
  proof_only(is_decision_taken == is_date_taken and identical(by_decision, by_date))
}

// Takes back an announcement that was entered wrongly. It stays in the history.
pub fn Book.withdraw(edit self, withdrawal: Withdrawal, entered_on: time.Date) {
  claim succeeds == any start in old @announced.starts { start.month == withdrawal.month.number }
  claim if fails { identical(self, old self) }
  claim every start: Start {
    @announced.starts.has(start)
      == ((old @announced.starts).has(start) and start.month != withdrawal.month.number)
  }

  claim identical(@events, old @events) and identical(@projection, old @projection)
  claim if succeeds {
    @history == old @history + [Entry { entered_on, action: :withdrawn(withdrawal) }]
  }

  if @announced.recorded_start(withdrawal.month.number) is none {
    fail Refusal.not_announced(withdrawal.month)
  }

  @announced.forget(withdrawal.month.number)
  @history.push(Entry { entered_on, action: :withdrawn(withdrawal) })
}

// The file doesn't hold the calendar, which is worked out again each time it's read.
data Saved {
  history: List<Entry>,
  events: List<events.Row>,
  projection: List<projection.Row>,
  latest_changes: Changes?,
}

Saved is Json { is_saved = true }

pub data Damaged { reason: Text }

pub fn Book.encode(self) -> Text {
  saved = Saved {
    history: @history,
    events: events.to_rows(@events),
    projection: @projection.to_rows(),
    latest_changes: @latest_changes,
  }

  json.pretty(json.encode(saved)) + "\n"
}

pub fn decode(contents: [u8]) -> Book {
  saved = json.decode_saved<Saved>(contents) catch e { fail Damaged { reason: "{e}" } }
  restore(saved)
}

// A command saves the book that it read, so an entry that was dropped here would be lost for good.
fn restore(saved: Saved) -> Book {
  claim if succeeds { result.history == saved.history }
  claim if succeeds { result.latest_changes == saved.latest_changes }

  var book = Book()
  book.latest_changes = saved.latest_changes
  book.events = events.from_rows(saved.events) catch e { fail Damaged { reason: e.reason } }
  book.projection = projection.from_rows(saved.projection) catch e {
    fail Damaged { reason: e.reason }
  }

  for index, entry in saved.history {
    book.replay(entry) catch refusal { fail Damaged { reason: "entry {index + 1}: {refusal}" } }
    if book.history.size == index { fail Damaged { reason: "entry {index + 1} is a repeat" } }
  }

  book
}

fn Book.replay(edit self, entry: Entry) {
  match entry.action {
    :announced(announcement) => @announce(announcement, entry.entered_on)
    :withdrawn(withdrawal) => @withdraw(withdrawal, entry.entered_on)
  }
}
