// These helpers also serve outlook.tests and runs.tests.
pub const muharam_1448 = 1448 * 12

pub fn calendar_of(starts: [(MonthNumber, time.DayNumber)]) -> Calendar {
  var calendar = Calendar()
  for (month, day) in starts { calendar.record(Start { month, day }) }
  calendar
}

// Lists every way that this many months in a row could go, if the one at `anchor` starts on `day`.
// Each future has the first day of every month, and then that of the month after them.
pub fn all_futures(months: Int, anchor: Int, day: Int) -> List<List<Int>> {
  List.filled_by(1 << months, long_months => {
    var offsets: List<Int> = [0]
    for month in 0..months {
      offsets.push(offsets[month] + 29 + ((long_months >> month) & 1))
    }

    offsets.map(offset => day + offset - offsets[anchor])
  })
}

test "with no start known, no month has a range" { expect Calendar().start_range(100) is none }

test "a range grows by a day for each month from the known start" {
  calendar = calendar_of([(100, 0)])
  expect calendar.start_range(100) == Range { earliest: 0, latest: 0 }
  expect calendar.start_range(101) == Range { earliest: 29, latest: 30 }
  expect calendar.start_range(103) == Range { earliest: 87, latest: 90 }
  expect calendar.start_range(98) == Range { earliest: -60, latest: -58 }
}

test "a month between two starts can be left one day without being recorded" {
  calendar = calendar_of([(102, 60), (100, 0)])
  expect calendar.start_range(101) == Range { earliest: 30, latest: 30 }
  expect calendar.recorded_start(101) is none
  expect calendar.recorded_start(102) == 60
}

test "a month of 28 or 31 days is refused, as is a second date for one month" {
  var calendar = calendar_of([(100, 0)])
  (month, day) = each((101, 28), (101, 31), (99, -28), (99, -31), (100, 1))
  expect calendar.record(Start { month, day }) fails Conflict { .. }
  expect calendar == calendar_of([(100, 0)])
}

test "a start that's recorded twice is kept once" {
  expect calendar_of([(100, 0), (100, 0)]).starts.size == 1
}
