// A slow model of all that the commands print. It lists every way that eight months could go, and
// reads each date off that list. It must share no code with the program, not even a date's text.

// These cross the new year of both calendars, and a leap day.
const month_names: [Str; 8] = [
  "Syaaban 1449", "Ramadan 1449", "Syawal 1449", "Zulkaedah 1449",
  "Zulhijah 1449", "Muharam 1450", "Safar 1450", "Rabiulawal 1450",
]

// Day 0 is Wednesday 2027-12-01.
const civil_months: [(Str, Int); 9] = [
  ("2027-12", 31),
  ("2028-01", 31),
  ("2028-02", 29),
  ("2028-03", 31),
  ("2028-04", 30),
  ("2028-05", 31),
  ("2028-06", 30),
  ("2028-07", 31),
  ("2028-08", 31),
]

const weekdays: [Str; 7] = ["Wed", "Thu", "Fri", "Sat", "Sun", "Mon", "Tue"]

pub fn date(day: Int) -> Text {
  var left = day
  for (month, length) in civil_months {
    if left < length { return "{month}-{(left + 1).zero_pad(2)}" }
    left -= length
  }

  panic("the model's days end in August")
}

fn day_text(day: Int) -> Text { "{weekdays[day % 7]} {date(day)}" }

// `days` are in order. Each unbroken range of them is written by its ends.
fn days_text(days: [Int], word: Str) -> Text {
  firsts = days.filter(day => not days.has(day - 1))
  lasts = days.filter(day => not days.has(day + 1))
  var ranges = List<Text>()
  for index, first in firsts {
    ranges.push(match lasts[index] - first {
      0 => day_text(first)
      1 => "{day_text(first)} {word} {day_text(lasts[index])}"
      else => "{day_text(first)} to {day_text(lasts[index])}"
    })
  }

  ranges.join(", and ")
}

fn distinct(days: [Int]) -> List<Int> { Set.of(days).keys().sorted() }

fn section(title: Str, items: [Text]) -> Text {
  if items.is_empty() { return "{title}: none.\n" }
  var text = "{title}:\n"
  for item in items { text.add("- {item}\n") }
  text
}

// Lists the eight first days, for each choice of month lengths that fits the announcements.
fn futures_of(announced: Map<Int, Int>) -> List<List<Int>> {
  var futures = List<List<Int>>()
  anchor = announced.keys().first() else return futures
  for long_months in 0..128 {
    var offsets: List<Int> = [0]
    for month in 0..7 {
      offsets.push(offsets[month] + 29 + ((long_months >> month) & 1))
    }

    starts = offsets.map(offset => offset - offsets[anchor] + announced[anchor])
    if announced.all((month, day) => starts[month] == day) { futures.push(starts) }
  }

  futures
}

// Announcements and events keep away from the first and last months, so that all their neighbors
// are in the model.
pub type AnnouncedMonth = Int where 2 <= it <= 5
type EventMonth = Int where 1 <= it <= 6
pub type Slip = Int where -1 <= it <= 1
pub type Preparation = Int where 0 <= it <= 40
pub type Today = Int where 40 <= it <= 225

pub table EventDay | word: Str | number: Int? {
  first            | "1"       | 1
  middle           | "15"      | 15
  twenty_ninth     | "29"      | 29
  thirtieth        | "30"      | 30
  last             | "last"    | none
}

pub table EventName | word: Str        | looks_like: Str {
  feast             | "Feast"          | "Feast"
  talk              | "Talk"           | "Talk"
  pasted_feast      | "Fe\u{200b}a st" | "Feast"
  pasted_talk       | "Talk\u{a0}"     | "Talk"
}

pub data RunEnd { month: EventMonth, day: EventDay } where day is not :thirtieth

// A run that the program has to refuse is left to the examples.
pub data ModelEvent {
  name: EventName,
  month: EventMonth,
  day: EventDay,
  is_evening: Bool,
  end: RunEnd? = none,
}
  where end is not some(last)
    or (day is not :thirtieth and (month, Int(day)) < (last.month, Int(last.day)))

pub fn every_event(name: EventName) -> List<ModelEvent> {
  var events = List<ModelEvent>()
  for month in 1..=6 {
    for day in EventDay.all {
      for is_evening in [true, false] { events.push(ModelEvent { name, month, day, is_evening }) }
    }
  }

  events
}

// Runs within a month, into the next one and across several.
pub fn some_runs(name: EventName) -> List<ModelEvent> {
  var runs = List<ModelEvent>()
  for month in 1..=5 {
    shapes: [(EventDay, RunEnd); 4] = [
      (:first, RunEnd { month, day: :last }),
      (:twenty_ninth, RunEnd { month, day: :last }),
      (:last, RunEnd { month: month + 1, day: :first }),
      (:first, RunEnd { month: min(month + 3, 6), day: :middle }),
    ]

    for (day, end) in shapes {
      runs.push(ModelEvent { name, month, day, is_evening: month % 2 == 0, end })
    }
  }

  runs
}

// The ends of a run, as single events.
fn ModelEvent.first(self) -> ModelEvent { ModelEvent { ..self, end: none } }

fn ModelEvent.last(self) -> ModelEvent {
  end = @end else return self
  ModelEvent { ..self, month: end.month, day: end.day, end: none }
}

fn ModelEvent.lunar_date(self) -> Text {
  first = "{@day.word} {month_names[@month]}"
  end = @end else return first
  "{if end.month == @month { @day.word } else { first }} to {@last().lunar_date()}"
}

fn ModelEvent.unit(self, count: Int) -> Text {
  "{if @is_evening { "evening" } else { "day" }}{if count > 1 { "s" } else { "" }}"
}

fn ModelEvent.title(self) -> Text {
  if not @is_evening { return "{@name.word} ({@lunar_date()})" }
  "{@name.word} ({if @end is none { "evening" } else { "evenings" }} of {@lunar_date()})"
}

// Returns none if the month turns out too short.
fn ModelEvent.day_in(self, starts: [Int]) -> Int? {
  length = starts[@month + 1] - starts[@month]
  number = @day.number else length
  if number > length { return none }
  starts[@month] + number - (if @is_evening { 2 } else { 1 })
}

fn ModelEvent.days_in(self, starts: [Int]) -> List<Int> {
  (some(first), some(last)) = (@first().day_in(starts), @last().day_in(starts)) else return []
  List.filled_by(last - first + 1, index => first + index)
}

fn ModelEvent.is_decided_by(self, starts: Map<Int, Int>) -> Bool {
  if @end is not none {
    return @first().is_decided_by(starts) and @last().is_decided_by(starts)
  }

  (@day is :last or starts.has(@month))
    and (@day is not (:last | :thirtieth) or starts.has(@month + 1))
}

pub fn month_name(month: Int) -> Text { month_names[month] }

// Returns a day near the one on which the month would start if long and short months took turns.
pub fn start_near(month: Int, slip: Slip) -> Int { 30 + month * 59 / 2 + slip }

pub data Model {
  today: Today,
  announced: Map<Int, Int> = Map(),
  futures: List<List<Int>> = [],
  events: Map<ModelEvent, Preparation> = Map(),
  projected: Map<Int, Int> = Map(),
}

// Returns false if it's refused.
pub fn Model.announce(edit self, month: Int, day: Int) -> Bool {
  if not (@announced.is_empty() or @starts(month).has(day)) { return false }
  @announced[month] = day
  @futures = futures_of(@announced)
  true
}

// Returns the date that a word stands for, if the month before starts on one day in every future.
pub fn Model.day_for_word(self, month: Int, is_seen: Bool) -> Int? {
  [start] = @starts(month - 1) else return none
  start + if is_seen { 29 } else { 30 }
}

// Returns false if it's refused.
pub fn Model.withdraw(edit self, month: Int) -> Bool {
  if @announced.swap_remove(month) is none { return false }
  @futures = futures_of(@announced)
  true
}

pub fn Model.events_sheet(self) -> Text {
  "name,date,time,preparation_days\n"
    + @events
      .map((event, days) => {
        time = if event.is_evening { "evening" } else { "daytime" }
        "{event.name.word},{event.lunar_date()},{time},{days}\n"
      })
      .join("")
}

pub fn Model.projection_sheet(self) -> Text {
  "month,first_day\n"
    + @projected.map((month, day) => "{month_names[month]},{date(day)}\n").join("")
}

fn Model.starts(self, month: Int) -> List<Int> { distinct(@futures.map(starts => starts[month])) }

// Lists the event's days in each future.
fn Model.outcomes(self, event: ModelEvent) -> List<List<Int>> {
  Set.of(@futures.map(starts => event.days_in(starts))).keys()
}

fn Model.days_of(self, event: ModelEvent) -> List<Int> {
  distinct(@outcomes(event).flat_map(days => days))
}

// Puts each month's events in the order that they'd begin, if it's as long as it still can be.
// Those that still wouldn't be held come last, and those that begin together go by name.
fn Model.in_order(self, events: [ModelEvent]) -> List<ModelEvent> {
  futures = if @announced.is_empty() { futures_of(Map.of_pairs([(0, 0)])) } else { @futures }
  var ordered = List<ModelEvent>()
  for month in 1..=6 {
    longest = futures.max_by(starts => starts[month + 1] - starts[month]) else panic("one fits")
    ordered.append(events.filter(event => event.month == month).sorted_by(event => {
      day = event.first().day_in(longest) else if event.is_evening { 1000 } else { 1001 }
      end = event.end.map(end => (Int(end.month), Int(end.day))) else (0, 0)
      (day, event.is_evening, event.name.word, Int(event.day), end)
    }))
  }

  ordered
}

fn Model.listed(self) -> List<ModelEvent> { @in_order(@events.keys()) }

fn Model.projected_days(self, event: ModelEvent) -> List<Int> {
  if event.is_decided_by(@projected) { event.days_in(futures_of(@projected)[0]) } else { [] }
}

fn Model.length_text(self, run: ModelEvent) -> Text {
  counts = distinct(@outcomes(run).map(days => days.size))
  (fewest, most) = (counts[0], counts[counts.size - 1])
  expect counts.size == most - fewest + 1
  match counts.size {
    1 => "{most} {run.unit(most)}"
    2 => "{fewest} or {most} {run.unit(most)}"
    else => "{fewest} to {most} {run.unit(most)}"
  }
}

fn Model.notice(self, event: ModelEvent) -> Text {
  days = @days_of(event)
  is_final = event.is_decided_by(@announced)
  var text = "{event.title()}\n  {if is_final { "Final" } else { "Not final" }}: "
  if @announced.is_empty() {
    text.add("no dates until an announcement is recorded.")
  } else if days.is_empty() {
    text.add("not held, as the month has 29 days.")
  } else if event.end is not none {
    text.add("{@length_text(event)}.")
    text.add("\n  First: {days_text(@days_of(event.first()), "or")}.")
    text.add("\n  Last: {days_text(@days_of(event.last()), "or")}.")
  } else {
    may_lapse = @futures.any(starts => event.day_in(starts) is none)
    if event.is_evening { text.add("the evening of ") }
    text.add(days_text(days, "or") + if may_lapse { ", if the month has 30 days." } else { "." })
  }

  projected = @projected_days(event)
  if not is_final and projected.first() is some(first) and projected.last() is some(last) {
    is_ruled_out = not @announced.is_empty()
      and not (@days_of(event.first()).has(first) and @days_of(event.last()).has(last))
    text.add("\n  Projected for {days_text(projected, "and")}")
    text.add(if is_ruled_out { ", which is ruled out." } else { "." })
  }

  if @events[event] > 0 and days.first() is some(earliest) {
    text.add("\n  Prepare from {day_text(earliest - @events[event])}.")
  }

  text
}

fn Model.observation(self) -> Text {
  var missing = List<Int>(), has_decision = false
  for month in 1..8 {
    evenings = @starts(month - 1).map(start => start + 28)
    if @announced.has(month) {
      missing.clear()
      has_decision = true
    } else if evenings.all(evening => evening < @today) {
      if has_decision { missing.push(month) }
    } else {
      next = "Next observation: the evening of {days_text(evenings, "or")}, "
        + "for {month_names[month]}.\n"
      (some(first), some(last)) = (missing.first(), missing.last()) else return next
      through = if first == last { "" } else { " to {month_names[last]}" }
      return "{next}No decision is recorded yet for {month_names[first]}{through}.\n"
    }
  }

  panic("today is before the model's last observation")
}

fn Model.outstanding(self) -> Text {
  if @announced.is_empty() {
    return "No announcement is recorded, so no date can be worked out yet.\n"
  }

  var preparations = List<Text>(), bookings = List<Text>()
  for event in @listed() {
    days = @days_of(event)
    if days.all(day => day < @today) { continue }
    firsts = @days_of(event.first())
    if @events[event] > 0
        and firsts.any(day => day >= @today)
        and firsts.any(day => day - @events[event] <= @today) {
      preparations.push(event.title())
    }

    outcomes = @outcomes(event)
    needed = days.filter(day => outcomes.all(outcome => outcome.has(day)))
    if days.size > 1 and needed != days {
      hold = "Hold {days.size} {event.unit(days.size)}: {days_text(days, "and")}."
      in_any_case = if needed.is_empty() {
        ""
      } else {
        "\n  Needed in any case: {days_text(needed, "and")}."
      }

      bookings.push("{event.title()}\n  {hold}{in_any_case}")
    }
  }

  "{@observation()}\n{section("Preparations due", preparations)}\n"
    + section("Bookings that must hold two or more dates", bookings)
}

pub fn Model.status(self) -> Text {
  "{section("Notices", @listed().map(event => @notice(event)))}\n{@outstanding()}"
}

pub fn Model.months(self) -> Text {
  listed = @announced.keys() + @projected.keys()
  (some(first), some(last)) =
    (listed.min(), listed.max()) else return "No month is announced or projected.\n"

  var rows: List<List<Text>> = [["Month", "State", "First day", "Projected"]]
  for month in first..=last {
    rows.push([
      month_names[month],
      if @announced.has(month) { "final" } else { "not final" },
      if @announced.is_empty() { "unknown" } else { days_text(@starts(month), "or") },
      @projected.get(month).map(day => day_text(day)) else "",
    ])
  }

  var text = ""
  for row in rows {
    var line = ""
    for column, cell in row {
      width = rows.map(other => other[column].size).max() else 0
      line.add(cell.pad_end(width + 2))
    }

    text.add("{line.trim_end()}\n")
  }

  text
}

fn Model.month_notice(self, month: Int) -> Text {
  if @announced.get(month) is some(day) {
    return "Final: {day_text(day)}, beginning at sunset on {day_text(day - 1)}."
  }

  [day] = @starts(month) else return "Not final: no longer certain."
  "Not final: not announced, but no date other than {day_text(day)} is possible."
}

// Returns the projected start, if the month is announced for another day.
fn Model.dispute(self, month: Int) -> Int? {
  projected = try @projected.get(month)
  if projected == try @announced.get(month) { none } else { projected }
}

// What a command prints when it has changed the book from `before` to this.
pub fn Model.report_since(self, before: Model) -> Text {
  "{@changes_since(before)}\n{@outstanding()}"
}

pub fn Model.changes_since(self, before: Model) -> Text {
  var changed = List<Text>()
  for month in 0..8 {
    if @month_notice(month) == before.month_notice(month)
        and (@dispute(month) is none or @dispute(month) == before.dispute(month)) {
      continue
    }

    var text = "Start of {month_names[month]}\n  {@month_notice(month)}"
    if @dispute(month) is some(had) { text.add("\n  The projection had {day_text(had)}.") }

    is_withdrawn = before.announced.has(month) and not @announced.has(month)
    if is_withdrawn and @announced.get(month + 1) is some(day) {
      text.add("\n  Check {month_names[month + 1]} too: it's still announced for {day_text(day)}, ")
      text.add("which may have been counted from this month.")
    }

    changed.push(text)
  }

  events = @in_order(Set.of(@events.keys() + before.events.keys()).keys())
  changed.append(events.filter_map(event => @changed_notice(event, before)))
  section("Changed notices", changed)
}

fn Model.removal_notice(self, event: ModelEvent, before: Model) -> Text {
  text = "{event.title()}\n  Removed from the events."
  var days = before.days_of(event)
  if days.all(day => day < @today) { return text }
  for other, _ in @events {
    is_at_same_time =
      other.lunar_date() == event.lunar_date() and other.is_evening == event.is_evening
    if other.name.looks_like == event.name.looks_like
        or (is_at_same_time and not before.events.has(other)) {
      needed = @days_of(other)
      days.retain(day => not needed.has(day))
    }
  }

  if days.is_empty() { text } else { "{text}\n  Release {days_text(days, "and")}." }
}

fn Model.changed_notice(self, event: ModelEvent, before: Model) -> Text? {
  match (before.events.has(event), @events.has(event)) {
    (false, false) => return none
    (true, false) => return @removal_notice(event, before)
    (false, true) => return @notice(event)
    (true, true) => {}
  }

  var text = @notice(event)
  if text == before.notice(event) and @events[event] == before.events[event] { return none }
  if @announced.is_empty() or before.announced.is_empty() { return text }

  (held, needed) = (before.days_of(event), @days_of(event))
  released = held.filter(day => not needed.has(day))
  if not released.is_empty() { text.add("\n  Release {days_text(released, "and")}.") }
  added = needed.filter(day => not held.has(day))
  if not added.is_empty() { text.add("\n  Also hold {days_text(added, "and")}.") }
  text
}
