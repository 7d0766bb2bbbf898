// The month starts that are known, and what they allow for every other month. The only fact used is
// that a month has 29 or 30 days.
import time
import ./civil { Range }
import ./lunar { MonthNumber }

// `day` is the civil date of the month's first daytime. The month begins at the sunset before it.
pub data Start { month: MonthNumber, day: time.DayNumber }

pub type Calendar { pub readonly starts: List<Start> = [] }
  // The starts are in order, and months of 29 or 30 days can lead from any one to any other.
  claim every i in 0..@starts.size {
    every j in i + 1..@starts.size {
      @starts[i].month < @starts[j].month
        and can_span(@starts[j].month - @starts[i].month, @starts[j].day - @starts[i].day)
    }
  }

// Whether this many months can have this many days. Both are negative when counting backward.
spec fn can_span(months: Int, days: Int) -> Bool {
  29 * months <= days <= 30 * months or 30 * months <= days <= 29 * months
}

// Whether the month could start on this day, given every start that's known.
pub spec fn Calendar.allows(self, month: Int, day: Int) -> Bool {
  every known in @starts { can_span(month - known.month, day - known.day) }
}

pub fn Calendar.new() -> Calendar { Calendar {} }

// Returns the index of the first start that's in this month or a later one.
fn Calendar.position(self, month: MonthNumber) -> Int {
  claim 0 <= result <= @starts.size
  claim every i in 0..@starts.size { (@starts[i].month < month) == (i < result) }

  @starts.partition_point(known => known.month < month)
}

// Returns the month's first day only if it was recorded, even if no other day is possible.
pub fn Calendar.recorded_start(self, month: MonthNumber) -> time.DayNumber? {
  claim (result is not none) == any known in @starts { known.month == month }
  claim if result is some(day) { @starts.has(Start { month, day }) }

  known = try @starts.get(@position(month))
  if known.month == month { known.day } else { none }
}

// Returns exactly the days on which the month could start, or none if no start is known at all.
pub fn Calendar.start_range(self, month: MonthNumber) -> Range? {
  claim (result is none) == @starts.is_empty()
  claim if result is some(range) {
    every day: Int {
      (range.earliest <= day <= range.latest) == @allows(month, day)
    }
  }

  // The starts agree with one another, so the nearest on each side says all that the others do.
  at = @position(month)
  match (@starts.get(at - 1), @starts.get(at)) {
    (none, none) => none
    (some(known), none) | (none, some(known)) => reach(known, month)
    (some(before), some(after)) => reach(before, month).overlap(reach(after, month))
  }
}

// Returns the days on which the month could start, going by one other start alone.
fn reach(known: Start, month: MonthNumber) -> Range {
  months = month - known.month
  all_short = known.day + 29 * months
  all_long = known.day + 30 * months
  Range { earliest: min(all_short, all_long), latest: max(all_short, all_long) }
}

// A start is `implied` if the starts on both sides leave it one day. That doesn't make it final.
pub type Certainty = open | implied(civil.Day) | recorded(civil.Day)

pub fn Calendar.certainty(self, month: MonthNumber) -> Certainty {
  claim (result is :recorded(_)) == any known in @starts { known.month == month }
  claim match result {
    :recorded(day) | :implied(day) => @start_range(month) == Range { earliest: day, latest: day }
    :open => if @start_range(month) is some(range) { range.earliest < range.latest }
  }

  if @recorded_start(month) is some(day) { return :recorded(day) }
  if @start_range(month) is some(range) and range.size() == 1 {
    :implied(range.earliest)
  } else {
    :open
  }
}

// A start that would give some month fewer than 29 days or more than 30.
pub data Conflict { start: Start, allowed: Range }

pub Conflict is Shown {
  fn text(self) -> Text {
    "{lunar.month_name(@start.month)} can't start on {civil.day_text(@start.day)}: "
      + "months have 29 or 30 days, so the other starts allow only {@allowed}"
  }
}

// Recording a start for a second time changes nothing.
pub fn Calendar.record(edit self, start: Start) {
  claim succeeds == (old self).allows(start.month, start.day)
  claim if fails { @starts == old @starts }
  claim if succeeds { @starts.has(start) }
  claim every known in old @starts { @starts.has(known) }
  claim every known in @starts { known == start or (old @starts).has(known) }

  if @start_range(start.month) is some(allowed) and not allowed.has(start.day) {
    fail Conflict { start, allowed }
  }

  if @recorded_start(start.month) is none { @starts.insert(@position(start.month), start) }
}

pub fn Calendar.forget(edit self, month: MonthNumber) {
  claim every start: Start {
    @starts.has(start) == ((old @starts).has(start) and start.month != month)
  }

  if @recorded_start(month) is not none { _ = @starts.remove(@position(month)) }
}

// Whether `later` holds every start that this calendar does.
pub spec fn Calendar.leads_to(self, later: Calendar) -> Bool {
  every known in @starts { later.starts.has(known) }
}

// A new announcement can only narrow the range of a month's start.
pub proof fn start_ranges_only_narrow(before: Calendar, after: Calendar, month: MonthNumber) {
  require before.leads_to(after)
  claim if before.start_range(month) is some(was) {
    after.start_range(month) is some(now)
      and was.earliest <= now.earliest
      and now.latest <= was.latest
  }
}

// Each end of a later month's range is 29 to 30 days on for each month between.
pub proof fn start_ranges_keep_step(calendar: Calendar, month: MonthNumber, later: MonthNumber) {
  require month <= later
  claim if calendar.start_range(month) is some(starts)
      and calendar.start_range(later) is some(next) {
    can_span(later - month, next.earliest - starts.earliest)
      and can_span(later - month, next.latest - starts.latest)
  }
}

// Whether `truth` is one way that things could turn out: it lists the first day of every month,
// each month has 29 or 30 days, and it agrees with all that's recorded.
pub spec fn Calendar.could_become(self, truth: [Int]) -> Bool {
  has_real_months(truth)
    and every known in @starts { known.month < truth.size and truth[known.month] == known.day }
}

spec fn has_real_months(truth: [Int]) -> Bool {
  every month in 1..truth.size { 29 <= truth[month] - truth[month - 1] <= 30 }
}

// Whatever the committee decides, the month starts on a day that the calendar allows.
pub proof fn truth_is_allowed(calendar: Calendar, truth: [Int], month: Int) {
  require calendar.could_become(truth), 0 <= month < truth.size
  claim calendar.allows(month, truth[month])

  // The months between this one and any known start have 29 to 30 days each.
  prove every known in calendar.starts {
    can_span(month - known.month, truth[month] - known.day)
  } by {
    // Add them up, one month at a time.
    real_months_add_up(truth, min(month, known.month), max(month, known.month))
  }
}

pub proof fn real_months_add_up(truth: [Int], from: Int, to: Int) {
  require has_real_months(truth), 0 <= from <= to < truth.size
  claim 29 * (to - from) <= truth[to] - truth[from] <= 30 * (to - from)

  if from < to { real_months_add_up(truth, from, to - 1) }
}

// Whether `month` could start on `start`, and `later` on `later_start` as well.
pub spec fn Calendar.allows_both(
  self,
  month: Int,
  start: Int,
  later: Int,
  later_start: Int,
) -> Bool {
  @allows(month, start)
    and @allows(later, later_start)
    and can_span(later - month, later_start - start)
}

// Returns a way that things could turn out in which two months have these starts. So the calendar
// allows nothing that can't happen.
pub spec fn Calendar.truth_with(
  self,
  month: MonthNumber,
  start: Int,
  later: MonthNumber,
  later_start: Int,
) -> [Int] {
  claim result.size == lunar.last_month + 2
  claim if @allows_both(month, start, later, later_start) {
    @could_become(result) and result[month] == start and result[later] == later_start
  }

  range_list(0, lunar.last_month + 2)
    .map(other => latest_start(@starts, month, start, later, later_start, other))
}

// The latest day on which `other` can start, given `starts` and two more.
spec fn latest_start(
  starts: [Start],
  month: Int,
  start: Int,
  later: Int,
  later_start: Int,
  other: Int,
) -> Int {
  claim result <= bound(month, start, other) and result <= bound(later, later_start, other)
  claim every known in starts { result <= bound(known.month, known.day, other) }
  claim result == bound(month, start, other)
    or result == bound(later, later_start, other)
    or any known in starts { result == bound(known.month, known.day, other) }

  known =
    starts.last() else return min(bound(month, start, other), bound(later, later_start, other))
  min(
    bound(known.month, known.day, other),
    latest_start(starts[..starts.size - 1], month, start, later, later_start, other),
  )
}

// The latest day on which `other` can start, going by one month's start alone.
spec fn bound(month: Int, start: Int, other: Int) -> Int {
  start + max(29 * (other - month), 30 * (other - month))
}
