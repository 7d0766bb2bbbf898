// Turns a lunar date into the civil dates on which it could fall.
import ./calendar { Calendar }
import ./civil { Range }
import ./lunar

// A lunar day runs from sunset to sunset, so its evening comes before its daytime.
pub table Time | days_early: Int {
  daytime      | 0
  evening      | 1
}

pub type Dates =
  | unknown  // Nothing has been announced.
  | within(Range)
  | only_if_long(Range)  // It's on a 30th, and the month may yet have 29 days.
  | not_held             // It's on the 30th of a month that has 29 days.
  | run(RunDates)

// The dates on which a run may begin and end, and how many days it may have.
pub data RunDates { first: Range, last: Range, lengths: Lengths }
  where first.earliest <= last.earliest and first.latest <= last.latest

pub data Lengths { shortest: Int, longest: Int }

pub fn RunDates.held(self) -> Range { Range { earliest: @first.earliest, latest: @last.latest } }

// Returns the dates that the run has however the months turn out.
pub fn RunDates.needed(self) -> Range? { Range.of_ends(@first.latest, @last.earliest) }

// Whether this day is one of those that are given as needed in any case.
pub spec fn Dates.needs(self, day: Int) -> Bool {
  self is :run(run) and run.needed() is some(needed) and needed.earliest <= day <= needed.latest
}

// Whether this day is one of the dates that are given.
pub spec fn Dates.names(self, day: Int) -> Bool {
  match self {
    :within(range) | :only_if_long(range) => range.earliest <= day <= range.latest
    :run(run) => run.first.earliest <= day <= run.last.latest
    :unknown | :not_held => false
  }
}

pub fn Dates.range(self) -> Range? {
  claim every day: Int {
    @names(day) == (result is some(range) and range.earliest <= day <= range.latest)
  }

  match self {
    :within(range) | :only_if_long(range) => range
    :run(run) => run.held()
    :unknown | :not_held => none
  }
}

pub spec fn Dates.may_begin_on(self, day: Int) -> Bool {
  if self is :run(run) { run.first.earliest <= day <= run.first.latest } else { @names(day) }
}

// The dates on which the event may begin. For a single day, that's all of them.
pub fn Dates.first(self) -> Range? {
  claim every day: Int {
    @may_begin_on(day) == (result is some(range) and range.earliest <= day <= range.latest)
  }

  if self is :run(run) { run.first } else { @range() }
}

// Whether the event can't begin on the earliest of these days, or can't end on the latest.
pub fn Dates.rules_out(self, days: Range) -> Bool {
  match self {
    :unknown => false
    :within(range) | :only_if_long(range) =>
      not (range.has(days.earliest) and range.has(days.latest))
    :not_held => true
    :run(run) => not (run.first.has(days.earliest) and run.last.has(days.latest))
  }
}

pub data Outlook { dates: Dates, is_final: Bool }

pub fn of(calendar: Calendar, date: lunar.Date, time: Time) -> Outlook {
  claim (result.dates is :unknown) == calendar.starts.is_empty()

  // A date is final just when the starts that decide it were announced, and then no doubt is left.
  spec is_start_announced = any known in calendar.starts { known.month == date.month.number }
  spec is_end_announced = any known in calendar.starts { known.month == date.month.number + 1 }
  claim result.is_final == match date.day {
    :numbered(_) => is_start_announced
    :thirtieth => is_start_announced and is_end_announced
    :last => is_end_announced
  }

  claim if result.is_final {
    result.dates is :not_held or (result.dates is :within(range) and range.earliest == range.latest)
  }

  Outlook { dates: possible_dates(calendar, date, time), is_final: is_final(calendar, date) }
}

fn is_final(calendar: Calendar, date: lunar.Date) -> Bool {
  has_start = calendar.recorded_start(date.month.number) is not none
  has_end = calendar.recorded_start(date.month.number + 1) is not none
  match date.day {
    :numbered(_) => has_start
    :thirtieth => has_start and has_end
    :last => has_end
  }
}

fn possible_dates(calendar: Calendar, date: lunar.Date, time: Time) -> Dates {
  starts = calendar.start_range(date.month.number) else return :unknown
  next_starts = calendar.start_range(date.month.number + 1) else return :unknown
  first_days = starts.shifted(-time.days_early)
  last_days = next_starts.shifted(-1 - time.days_early)
  match date.day {
    :numbered(number) => :within(first_days.shifted(number - 1))
    :last => :within(last_days)
    :thirtieth => {
      thirtieths = first_days.shifted(29).overlap(last_days) else return :not_held
      may_be_short = first_days.shifted(28).overlap(last_days) is not none
      if may_be_short { :only_if_long(thirtieths) } else { :within(thirtieths) }
    }
  }
}

// Whether the starts that are known leave the month only 29 days.
pub fn must_be_short(calendar: Calendar, month: lunar.Month) -> Bool {
  possible_dates(calendar, lunar.Date { month, day: :thirtieth }, :daytime) is :not_held
}

// The civil day of an event, if `truth` lists every month's first day. It's none if it isn't held.
pub spec fn true_day(truth: [Int], date: lunar.Date, time: Time) -> Int? {
  start = try truth.get(date.month.number)
  length = (try truth.get(date.month.number + 1)) - start
  number = match date.day {
    :numbered(n) => n
    :thirtieth => 30
    :last => length
  }

  if number > length { return none }
  if time is :evening { start + number - 2 } else { start + number - 1 }
}

// Whatever the committee goes on to decide, the event turns out as its outlook said.
pub proof fn outlook_comes_true(known: Calendar, truth: [Int], date: lunar.Date, time: Time) {
  require known.could_become(truth), date.month.number + 1 < truth.size

  spec actual = true_day(truth, date, time)
  claim match of(known, date, time).dates {
    :unknown => known.starts.is_empty()
    :within(range) => actual is some(day) and range.earliest <= day <= range.latest
    :only_if_long(range) => if actual is some(day) { range.earliest <= day <= range.latest }
    :not_held => actual is none
    :run(_) => false
  }

  // The event's day depends only on where its month starts,
  calendar.truth_is_allowed(known, truth, date.month.number)

  // and on where the next one does.
  calendar.truth_is_allowed(known, truth, date.month.number + 1)
}

// Whether the committee could still decide in a way that puts the event on this day.
spec fn can_fall_on(known: Calendar, date: lunar.Date, time: Time, day: Int) -> Bool {
  any truth: List<Int> {
    known.could_become(truth) and true_day(truth, date, time) == day
  }
}

// Whether it could still decide in a way that leaves the month without the event's day.
spec fn can_lapse(known: Calendar, date: lunar.Date, time: Time) -> Bool {
  any truth: List<Int> {
    known.could_become(truth)
      and date.month.number + 1 < truth.size
      and true_day(truth, date, time) is none
  }
}

// A range is no wider than it has to be.
pub proof fn every_date_can_happen(known: Calendar, date: lunar.Date, time: Time, day: Int) {
  require of(known, date, time).dates.names(day)
  claim can_fall_on(known, date, time, day)

  prove true_day(truth_for(known, date, time, day), date, time) == day
}

// Returns a way that things could turn out which puts the event on this day of its range.
pub spec fn truth_for(known: Calendar, date: lunar.Date, time: Time, day: Int) -> [Int] {
  claim result.size == lunar.last_month + 2
  claim if of(known, date, time).dates.names(day) {
    known.could_become(result) and true_day(result, date, time) == day
  }

  // Choose a start and an end for the month that put the event on that day,
  month = date.month.number
  daytime = day + time.days_early
  start = match date.day {
    :numbered(number) => daytime - number + 1
    :thirtieth => daytime - 29
    :last => if known.allows(month, daytime - 28) { daytime - 28 } else { daytime - 29 }
  }

  end = match date.day {
    :numbered(_) => if known.allows(month + 1, start + 29) { start + 29 } else { start + 30 }
    :thirtieth | :last => daytime + 1
  }

  // and fill in the other months around them.
  known.truth_with(month, start, month + 1, end)
}

// "If the month has 30 days" is said only while it may still have 29.
pub proof fn doubt_is_real(known: Calendar, date: lunar.Date, time: Time) {
  require of(known, date, time).dates is :only_if_long(_)
  claim date.day is :thirtieth and can_lapse(known, date, time)

  // Take the first start from which 29 days lead to a possible end.
  spec month = date.month.number
  if known.start_range(month) is some(starts) and known.start_range(month + 1) is some(ends) {
    spec start = max(starts.earliest, ends.earliest - 29)
    prove true_day(known.truth_with(month, start, month + 1, start + 29), date, time) is none
  }
}

pub spec fn is_inside(inner: Range, outer: Range) -> Bool {
  outer.earliest <= inner.earliest and inner.latest <= outer.latest
}

// A new announcement adds no date to an event's range, and reopens nothing that was settled.
pub proof fn outlook_only_narrows(before: Calendar, after: Calendar, date: lunar.Date, time: Time) {
  require before.leads_to(after)

  spec was = of(before, date, time)
  spec now = of(after, date, time)
  claim if was.is_final { now == was }
  claim match was.dates {
    :unknown => true
    :within(outer) => now.dates is :within(inner) and is_inside(inner, outer)
    :only_if_long(outer) => match now.dates {
      :within(inner) | :only_if_long(inner) => is_inside(inner, outer)
      :not_held => true
      :unknown | :run(_) => false
    }
    :not_held => now.dates is :not_held
    :run(_) => false
  }

  calendar.start_ranges_only_narrow(before, after, date.month.number)
  calendar.start_ranges_only_narrow(before, after, date.month.number + 1)
}

// An evening event is one civil day before a daytime event on the same lunar date.
pub proof fn evening_is_the_day_before(known: Calendar, date: lunar.Date) {
  claim of(known, date, :evening).dates.range()
    == of(known, date, :daytime).dates.range().map(range => range.shifted(-1))
}
