// Turns a run of lunar days into the civil dates that it could have.
import ./calendar { Calendar }
import ./civil { Range }
import ./lunar { Run }
import ./outlook { Lengths, Outlook, RunDates, Time, is_inside, true_day }

pub fn outlook_of(known: Calendar, run: Run, time: Time) -> Outlook {
  // Its ends are just what they would be as single events.
  spec first_alone = outlook.of(known, run.first, time)
  spec last_alone = outlook.of(known, run.last, time)
  claim result.is_final == (first_alone.is_final and last_alone.is_final)
  claim if known.starts.is_empty() {
    result.dates is :unknown
  } else {
    result.dates is :run(dates)
      and first_alone.dates == :within(dates.first)
      and last_alone.dates == :within(dates.last)
  }

  // A final run has one length, and needs all that it holds.
  claim if result.is_final {
    result.dates is :run(dates)
      and dates.lengths.shortest == dates.lengths.longest
      and dates.needed() == dates.held()
  }

  claim never panics

  proof calendar.start_ranges_keep_step(known, deciding_month(run.first), deciding_month(run.last))
  first = outlook.of(known, run.first, time)
  last = outlook.of(known, run.last, time)
  Outlook {
    dates: match (first.dates.range(), last.dates.range()) {
      (some(firsts), some(lasts)) =>
        :run(RunDates { first: firsts, last: lasts, lengths: lengths(run, firsts, lasts) })
      else => :unknown
    },
    is_final: first.is_final and last.is_final,
  }
}

// The ranges of the ends aren't enough, since the ends move together: 1 to 2 Syawal is two days,
// wherever it falls.
fn lengths(run: Run, firsts: Range, lasts: Range) -> Lengths {
  Lengths {
    shortest: max(length_if_months_have(run, 29), lasts.earliest - firsts.latest + 1),
    longest: min(length_if_months_have(run, 30), lasts.latest - firsts.earliest + 1),
  }
}

fn length_if_months_have(run: Run, days: Int) -> Int {
  run.last.place(days) - run.first.place(days) + 1
}

// Whether this is one of the run's days, if `truth` lists every month's first day.
pub spec fn has_day(truth: [Int], run: Run, time: Time, day: Int) -> Bool {
  true_day(truth, run.first, time) is some(first)
    and true_day(truth, run.last, time) is some(last)
    and first <= day <= last
}

spec fn true_length(truth: [Int], run: Run, time: Time) -> Int? {
  (try true_day(truth, run.last, time)) - (try true_day(truth, run.first, time)) + 1
}

// The month whose start decides the date.
spec fn deciding_month(date: lunar.Date) -> lunar.MonthNumber {
  if date.day is :last { date.month.number + 1 } else { date.month.number }
}

// Whatever the committee goes on to decide, the run has a length that was given, each of its days
// was held, and it has each date that was needed in any case.
pub proof fn run_comes_true(known: Calendar, truth: [Int], run: Run, time: Time) {
  require not known.starts.is_empty()
  require known.could_become(truth), run.last.month.number + 1 < truth.size

  spec dates = outlook_of(known, run, time).dates
  claim dates is :run(given)
    and true_length(truth, run, time) is some(length)
    and 1 <= given.lengths.shortest <= length <= given.lengths.longest
  claim every day: Int {
    if has_day(truth, run, time, day) { dates.names(day) }
  }

  claim every day: Int {
    if dates.needs(day) { has_day(truth, run, time, day) }
  }

  // Each end falls within its range,
  outlook.outlook_comes_true(known, truth, run.first, time)
  outlook.outlook_comes_true(known, truth, run.last, time)

  // and the months between them have 29 or 30 days each.
  calendar.real_months_add_up(truth, deciding_month(run.first), deciding_month(run.last))
}

spec fn can_last(known: Calendar, run: Run, time: Time, length: Int) -> Bool {
  any truth: List<Int> {
    known.could_become(truth) and true_length(truth, run, time) == length
  }
}

// No length is given that the announcements have ruled out.
pub proof fn every_length_can_happen(known: Calendar, run: Run, time: Time, length: Int) {
  require outlook_of(known, run, time).dates is :run(dates)
    and dates.lengths.shortest <= length <= dates.lengths.longest
  claim can_last(known, run, time, length)

  // Start the months that decide the ends as early as they can be, while the right distance apart.
  spec month = deciding_month(run.first)
  spec later = deciding_month(run.last)
  spec distance = 30 * (later - month) - (length_if_months_have(run, 30) - length)
  if known.start_range(month) is some(starts) and known.start_range(later) is some(later_starts) {
    spec start = max(starts.earliest, later_starts.earliest - distance)
    prove known.allows_both(month, start, later, start + distance)
    spec truth = known.truth_with(month, start, later, start + distance)
    prove true_length(truth, run, time) == length
    prove known.could_become(truth)
  }
}

// Whether the committee could still decide in a way that gives the run this day, or else doesn't.
spec fn can_turn_out(known: Calendar, run: Run, time: Time, day: Int, is_had: Bool) -> Bool {
  any truth: List<Int> {
    known.could_become(truth)
      and run.last.month.number + 1 < truth.size
      and has_day(truth, run, time, day) == is_had
  }
}

// She holds no date that the run can't have.
pub proof fn every_held_date_can_happen(known: Calendar, run: Run, time: Time, day: Int) {
  require outlook_of(known, run, time).dates.names(day)
  claim can_turn_out(known, run, time, day, true)

  // Have it begin on that day if it can, and otherwise end on it, or as soon after as it can.
  if outlook_of(known, run, time).dates is :run(dates) {
    spec truth = if day <= dates.first.latest {
      outlook.truth_for(known, run.first, time, day)
    } else {
      outlook.truth_for(known, run.last, time, max(day, dates.last.earliest))
    }

    run_comes_true(known, truth, run, time)
    outlook.outlook_comes_true(known, truth, run.first, time)
    prove has_day(truth, run, time, day)
  }
}

// "Needed in any case" leaves out no date that the run is sure to have.
pub proof fn other_dates_can_be_missed(known: Calendar, run: Run, time: Time, day: Int) {
  require not known.starts.is_empty(), not outlook_of(known, run, time).dates.needs(day)
  claim can_turn_out(known, run, time, day, false)

  // Have it begin as late as it can, or else end as early as it can.
  if outlook_of(known, run, time).dates is :run(dates) {
    spec truth = if day < dates.first.latest {
      outlook.truth_for(known, run.first, time, dates.first.latest)
    } else {
      outlook.truth_for(known, run.last, time, dates.last.earliest)
    }

    prove known.could_become(truth) and truth.size == lunar.last_month + 2
    prove not has_day(truth, run, time, day)
  }
}

// A new announcement adds no date or length to a run, and a date that was needed stays so.
pub proof fn run_only_narrows(before: Calendar, after: Calendar, run: Run, time: Time) {
  require before.leads_to(after)

  spec was = outlook_of(before, run, time)
  spec now = outlook_of(after, run, time)
  claim if was.is_final { now == was }
  claim if was.dates is :run(outer) {
    now.dates is :run(inner)
      and is_inside(inner.first, outer.first)
      and is_inside(inner.last, outer.last)
      and outer.lengths.shortest <= inner.lengths.shortest
      and inner.lengths.longest <= outer.lengths.longest
  }

  claim every day: Int {
    if was.dates.needs(day) { now.dates.needs(day) }
  }

  outlook.outlook_only_narrows(before, after, run.first, time)
  outlook.outlook_only_narrows(before, after, run.last, time)
}
