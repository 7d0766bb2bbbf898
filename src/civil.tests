test "a range is written by its ends" {
  expect Range { earliest: 0, latest: 0 }.text() == "Thu 1970-01-01"
  expect Range { earliest: 0, latest: 1 }.text() == "Thu 1970-01-01 or Fri 1970-01-02"
  expect Range { earliest: -1, latest: 3 }.text() == "Wed 1969-12-31 to Sun 1970-01-04"
}

test "a day outside the civil calendar is named as such" {
  expect day_text(2_932_896) == "Fri 9999-12-31"
  expect day_text(2_932_897) == "a day after the year 9999"
  expect day_text(-719_529) == "a day before the year 0"
}

test "every day of a 400-year cycle has its date and weekday, counted by hand" {
  names = ["Sat", "Sun", "Mon", "Tue", "Wed", "Thu", "Fri"]
  new_year_2000 = 10_957
  var count = 0
  for year in 2000..2400 {
    february = if year % 400 == 0 or (year % 4 == 0 and year % 100 != 0) { 29 } else { 28 }
    for index, length in [31, february, 31, 30, 31, 30, 31, 31, 30, 31, 30, 31] {
      for day in 1..=length {
        expect day_text(new_year_2000 + count)
          == "{names[count % 7]} {year}-{(index + 1).zero_pad(2)}-{day.zero_pad(2)}"
        count += 1
      }
    }
  }
}

// With few days, ranges often touch, overlap or lie inside one another.
type NearDay = Int where 0 <= it <= 20
type ExtraDays = Int where 0 <= it <= 4

test "a range outside some others is its other days, in as few ranges as possible" (
  ends: (NearDay, NearDay),
  others: List<(NearDay, ExtraDays)>,
) {
  range = Range { earliest: min(ends.0, ends.1), latest: max(ends.0, ends.1) }
  taken = others.map(((earliest, extra)) => Range { earliest, latest: earliest + extra })
  var parts = List<Range>()
  for day in range.earliest..=range.latest {
    if taken.any(other => other.earliest <= day <= other.latest) { continue }
    if parts.last() is some(part) and part.latest == day - 1 {
      parts[parts.size - 1] = Range { ..part, latest: day }
    } else {
      parts.push(Range { earliest: day, latest: day })
    }
  }

  expect range.outside(Days.of(taken).ranges) == parts
}
