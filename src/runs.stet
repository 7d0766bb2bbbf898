// Turns a run of lunar days into the civil dates that it could have.
import ./calendar { Calendar }
import ./civil { Range }
import ./lunar { Run }
import ./outlook { Lengths, Outlook, RunDates, Time }

pub fn outlook_of(calendar: Calendar, run: Run, time: Time) -> Outlook {
  first = outlook.of(calendar, run.first, time)
  last = outlook.of(calendar, run.last, time)
  Outlook {
    dates: match (first.dates.range(), last.dates.range()) {
      (some(firsts), some(lasts)) =>
        :run(RunDates { first: firsts, last: lasts, lengths: lengths(run, firsts, lasts) })
      else => :unknown
    },
    is_final: first.is_final and last.is_final,
  }
}

// The ranges of the ends aren't enough, since the ends move together: 1 to 2 Syawal is two days,
// wherever it falls.
fn lengths(run: Run, firsts: Range, lasts: Range) -> Lengths {
  Lengths {
    shortest: max(length_if_months_have(run, 29), lasts.earliest - firsts.latest + 1),
    longest: min(length_if_months_have(run, 30), lasts.latest - firsts.earliest + 1),
  }
}

fn length_if_months_have(run: Run, days: Int) -> Int {
  run.last.place(days) - run.first.place(days) + 1
}
