// The calendar that was worked out in advance. It's shown as a guide, and has no part in any range.
import csv
import time
import ./calendar { Calendar, Start }
import ./civil { Range }
import ./events { Event }
import ./lunar { MonthNumber }
import ./outlook { Time }
import ./sheet

// The calendar is private, so that no other module can take it for the announced one.
pub type Projection { calendar: Calendar }

pub data Row { month: lunar.Month, first_day: time.Date }
pub Row is csv.Csv

pub fn Projection.new() -> Projection { Projection { calendar: Calendar() } }

// Whether the projection has the month start on this day.
pub spec fn Projection.lists(self, month: Int, day: Int) -> Bool {
  any start in @calendar.starts { start.month == month and start.day == day }
}

pub fn read_sheet(text: Str) -> Projection {
  from_rows(sheet.rows<Row>(text, ["month", "first_day"]))
}

pub fn from_rows(rows: [Row]) -> Projection {
  claim if succeeds {
    every row in rows { result.lists(row.month.number, row.first_day.day_number()) }
  }

  claim if succeeds {
    every start in result.calendar.starts {
      any row in rows {
        row.month.number == start.month and row.first_day.day_number() == start.day
      }
    }
  }

  var projected = Calendar()
  for row in rows.sorted_by(row => row.month.number) {
    if projected.recorded_start(row.month.number) is not none {
      fail sheet.Mistake { reason: "{row.month} is listed twice" }
    }

    projected.record(Start { month: row.month.number, day: row.first_day.day_number() }) catch e {
      fail sheet.Mistake { reason: "{e}" }
    }
  }

  Projection { calendar: projected }
}

pub fn Projection.to_rows(self) -> List<Row> {
  @calendar.starts.map(start => Row {
    month: lunar.Month { number: start.month },
    first_day: time.Date.from_day_number(start.day),
  })
}

pub fn Projection.months(self) -> List<MonthNumber> { @calendar.starts.map(start => start.month) }

pub fn Projection.start_of(self, month: MonthNumber) -> civil.Day? {
  claim every day: Int { (result == day) == @lists(month, day) }

  try @calendar.recorded_start(month)
}

// Returns the event's days, if the projection gives both its first and its last.
pub fn Projection.days_of(self, event: Event) -> Range? {
  spec ends = match event.date {
    :single(date) => (@day_of(date, event.time), @day_of(date, event.time))
    :run(run) => (@day_of(run.first, event.time), @day_of(run.last, event.time))
  }

  claim match result {
    some(days) => ends.0 == days.earliest and ends.1 == days.latest
    none => ends.0 is none or ends.1 is none
  }

  earliest = try @day_of(event.date.first(), event.time)
  latest = if event.date is :run(run) { try @day_of(run.last, event.time) } else { earliest }
  Range { earliest, latest }
}

// Returns none if the projection leaves out a month that decides the date, or has no such day.
fn Projection.day_of(self, date: lunar.Date, time_of_day: Time) -> civil.Day? {
  spec month = date.month.number
  claim every day: Int {
    daytime = if time_of_day is :evening { day + 1 } else { day }
    (result == day) == match date.day {
      :numbered(number) => @lists(month, daytime - number + 1)
      :thirtieth => @lists(month, daytime - 29) and @lists(month + 1, daytime + 1)
      :last => @lists(month + 1, daytime + 1)
    }
  }

  projected = outlook.of(@calendar, date, time_of_day)
  if projected.is_final { projected.dates.range()?.earliest } else { none }
}
