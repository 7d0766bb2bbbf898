// The text that the commands print.
import unicode
import ./agenda
import ./book { Book }
import ./civil { Range, day_text }
import ./events { Event }
import ./label { Lines }
import ./lunar { MonthNumber }
import ./notices { EventNotice, MonthNotice }
import ./outlook { Dates, Lengths, Time }
import ./removals

pub fn all_notices(book: Book) -> Text {
  section("Notices", notices.all(book).map(((event, notice)) => event_notice(event, notice)))
}

// Returns the text of each notice that this change to the book calls for, with the months first.
pub fn notices_for_change(before: Book, after: Book, today: civil.Day) -> List<Lines> {
  months = notices.changed_months(before, after)
    .map(month => month_notice(month, notices.of_month(before, after, month)))
  released = removals.released_by_removal(before, after.events, today)
  events = notices.changed_events(before, after).map(event => {
    match notices.of_event(after, event) {
      some(now) => event_notice_with_instructions(event, notices.of_event(before, event), now)
      none => removal_notice(event, released.get(event) else [])
    }
  })

  months + events
}

pub fn changed_notices_section(changed: [Lines]) -> Text { section("Changed notices", changed) }

pub fn latest_changes(book: Book) -> Text {
  changes = book.latest_changes else return changed_notices_section([])
  cause = match changes.cause {
    :announcement(month) => "the announcement of {month}"
    :withdrawal(month) => "the withdrawal of {month}"
    :events => "the events sheet"
    :projection => "the projection"
  }

  "From {cause}.\n\n{changed_notices_section(changes.notices)}"
}

// The part that ends both the status and the report of a change.
pub fn outstanding(book: Book, today: civil.Day) -> Text {
  if book.announced.starts.is_empty() {
    return "No announcement is recorded, so no date can be worked out yet.\n"
  }

  preparations = agenda.due_preparations(book, today).map(event => "{event}")
  bookings = agenda.open_bookings(book, today).map(event => booking(event, book.dates_of(event)))
  [
    observation(book, today),
    section("Preparations due", preparations),
    section("Bookings that must hold two or more dates", bookings),
  ].join("\n")
}

fn observation(book: Book, today: civil.Day) -> Text {
  next = agenda.next_observation(book.announced, today)
    else return "Next observation: none before the end of the lunar year 9999.\n"

  var text =
    "Next observation: the evening of {next.evenings}, for {lunar.month_name(next.month)}.\n"
  if agenda.overdue_months(book.announced, next) is some((first, last)) {
    through = if first < last { " to {lunar.month_name(last)}" } else { "" }
    text.add("No decision is recorded yet for {lunar.month_name(first)}{through}.\n")
  }

  text
}

fn booking(event: Event, dates: Dates) -> Text {
  range = dates.range() else panic("an open booking has dates")
  var text = "{event}\n  Hold {count_of(range.size(), event.time)}: {range.joined_by("and")}."
  if dates is :run(run) and run.needed() is some(needed) {
    text.add("\n  Needed in any case: {needed.joined_by("and")}.")
  }

  text
}

fn section(title: Str, items: [Text]) -> Text {
  if items.is_empty() { return "{title}: none.\n" }
  "{title}:\n" + items.map(item => "- {item}\n").join("")
}

fn month_notice(month: MonthNumber, notice: MonthNotice) -> Lines {
  var text = "Start of {lunar.month_name(month)}\n  " + match notice.certainty {
    :recorded(day) => "Final: {day_text(day)}, beginning at sunset on {day_text(day - 1)}."
    :implied(day) => "Not final: not announced, but no date other than {day_text(day)} is possible."
    :open => "Not final: no longer certain."
  }

  if notice.disputed is some(projected) {
    text.add("\n  The projection had {day_text(projected)}.")
  }

  if notice.next_start_to_check is some(next) {
    text.add(
      "\n  Check {lunar.month_name(month + 1)} too: it's still announced for {day_text(next)}, "
        + "which may have been counted from this month."
    )
  }

  text
}

fn removal_notice(event: Event, released: [Range]) -> Lines {
  "{event}\n  Removed from the events.{instruction("Release", released)}"
}

// Adds "Release" and "Also hold" to the notice of an event that was already listed.
fn event_notice_with_instructions(event: Event, before: EventNotice?, now: EventNotice) -> Lines {
  var text = event_notice(event, now)
  was = before else return text
  text.add(
    instruction("Release", notices.released_by_narrowing(was.outlook.dates, now.outlook.dates))
  )
  text.add(instruction("Also hold", notices.reopened_dates(was.outlook.dates, now.outlook.dates)))
  text
}

// Returns one more line for a notice, or nothing if there are no dates.
fn instruction(verb: Str, ranges: [Range]) -> Text {
  if ranges.is_empty() { return "" }
  "\n  {verb} {ranges.map(range => range.joined_by("and")).join(", and ")}."
}

fn event_notice(event: Event, notice: EventNotice) -> Text {
  evening = if event.time is :evening { "the evening of " } else { "" }
  dates = match notice.outlook.dates {
    :unknown => "no dates until an announcement is recorded"
    :within(range) => "{evening}{range}"
    :only_if_long(range) => "{evening}{range}, if the month has 30 days"
    :not_held => "not held, as the month has 29 days"
    :run(run) => "{length(run.lengths, event.time)}.\n  First: {run.first}.\n  Last: {run.last}"
  }

  var text = "{event}\n  {if notice.outlook.is_final { "Final" } else { "Not final" }}: {dates}."
  if notice.projected is some(days) {
    verdict = if notice.outlook.dates.rules_out(days) { ", which is ruled out" } else { "" }
    text.add("\n  Projected for {days.joined_by("and")}{verdict}.")
  }

  if notice.preparation_days > 0 and notice.prepare_from() is some(day) {
    text.add("\n  Prepare from {day_text(day)}.")
  }

  text
}

// Returns a length such as "1 day", "1 or 2 days" or "87 to 90 evenings".
fn length(lengths: Lengths, time: Time) -> Text {
  longest = count_of(lengths.longest, time)
  match lengths.longest - lengths.shortest {
    0 => longest
    1 => "{lengths.shortest} or {longest}"
    else => "{lengths.shortest} to {longest}"
  }
}

fn count_of(count: Int, time: Time) -> Text {
  "{count} {if time is :evening { "evening" } else { "day" }}{if count == 1 { "" } else { "s" }}"
}

// Lists every month from the first that's announced or projected to the last.
pub fn months(book: Book) -> Text {
  listed = book.projection.months() + book.announced.starts.map(start => start.month)
  (some(first), some(last)) =
    (listed.min(), listed.max()) else return "No month is announced or projected.\n"

  var rows: List<List<Text>> = [["Month", "State", "First day", "Projected"]]
  for month in first..=last {
    state = match book.announced.certainty(month) {
      :recorded(_) => "final"
      :implied(_) | :open => "not final"
    }

    rows.push([
      lunar.month_name(month),
      state,
      book.announced.start_range(month).map(range => "{range}") else "unknown",
      book.projection.start_of(month).map(day => day_text(day)) else "",
    ])
  }

  unicode.format_table(rows, [])
}

pub fn history(book: Book) -> Text {
  if book.history.is_empty() { return "No announcement is recorded.\n" }
  var rows: List<List<Text>> = [["Entered", "Month", "Decision", "Note"]]
  for entry in book.history {
    rows.push(match entry.action {
      :announced(announcement) => [
        "{entry.entered_on}",
        "{announcement.month}",
        "starts {day_text(announcement.first_day.day_number())}",
        announcement.source else "",
      ]
      :withdrawn(withdrawal) => [
        "{entry.entered_on}",
        "{withdrawal.month}",
        "withdrawn",
        withdrawal.reason,
      ]
    })
  }

  unicode.format_table(rows, [])
}
