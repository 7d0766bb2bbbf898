import ./calendar { all_futures, calendar_of, muharam_1448 }

const days: [lunar.Day; 4] = [:numbered(1), :numbered(2), :numbered(29), :last]

// Lists every run between these days of the first four months.
fn all_runs() -> List<Run> {
  var dates = List<lunar.Date>(), runs = List<Run>()
  for month in 0..4 {
    for day in days {
      dates.push(lunar.Date { month: lunar.Month { number: muharam_1448 + month }, day })
    }
  }

  for index, first in dates {
    for last in dates[index + 1..] { runs.push(lunar.Ends { first, last }) }
  }

  runs
}

fn day_in(starts: [Int], date: lunar.Date) -> Int {
  month = date.month.number - muharam_1448
  if date.day is :numbered(number) { starts[month] + number - 1 } else { starts[month + 1] - 1 }
}

fn distinct(numbers: [Int]) -> List<Int> { Set.of(numbers).keys().sorted() }

fn from_to(low: Int, high: Int) -> List<Int> {
  List.filled_by(high - low + 1, index => low + index)
}

fn listed(range: Range) -> List<Int> { from_to(range.earliest, range.latest) }

test "a run has every date and length that can happen, and no other" {
  futures = from_to(998, 1002).flat_map(day => all_futures(months: 5, anchor: 0, day))
  truth = each(all_futures(months: 5, anchor: 0, day: 1000))
  announced = each<List<Int>>([0], [2], [0, 2], [1, 2], [0, 3], [1, 4], [0, 5], [0, 2, 4])
  known = calendar_of(announced.map(month => (muharam_1448 + month, truth[month])))
  open = futures.filter(future => announced.all(month => future[month] == truth[month]))

  for run in all_runs() {
    :run(dates) = outlook_of(known, run, :daytime).dates else panic("a start is announced")
    ends = open.map(future => (day_in(future, run.first), day_in(future, run.last)))
    expect listed(dates.first) == distinct(ends.map(((first, _)) => first))
    expect listed(dates.last) == distinct(ends.map(((_, last)) => last))
    expect from_to(dates.lengths.shortest, dates.lengths.longest)
      == distinct(ends.map(((first, last)) => last - first + 1))

    held = distinct(ends.flat_map(((first, last)) => from_to(first, last)))
    expect listed(dates.held()) == held
    expect (dates.needed().map(range => listed(range)) else [])
      == held.filter(day => ends.all(((first, last)) => first <= day <= last))
  }
}

test "with no announcement, a run has no dates" {
  expect all_runs().all(run => {
    outlook_of(Calendar(), run, :evening) == Outlook { dates: :unknown, is_final: false }
  })
}
