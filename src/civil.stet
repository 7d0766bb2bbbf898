// Civil dates as day numbers, and ranges of them.
import time

// Days since 1970-01-01. A range that's far from any announcement can run past the years that
// `time.Date` covers, so this is wider than `time.DayNumber`.
pub type Day = Int

// Both ends are included, so a range is never empty.
pub data Range { earliest: Day, latest: Day } where earliest <= latest

pub fn Range.of_ends(earliest: Day, latest: Day) -> Range? {
  if earliest <= latest { Range { earliest, latest } } else { none }
}

pub fn Range.size(self) -> Int { @latest - @earliest + 1 }

pub fn Range.has(self, day: Day) -> Bool { @earliest <= day <= @latest }

pub fn Range.shifted(self, days: Int) -> Range {
  Range { earliest: @earliest + days, latest: @latest + days }
}

pub fn Range.overlap(self, other: Range) -> Range? {
  Range.of_ends(max(@earliest, other.earliest), min(@latest, other.latest))
}

// Whether any of the ranges has this day.
pub spec fn covers(ranges: [Range], day: Int) -> Bool {
  any range in ranges { range.earliest <= day <= range.latest }
}

// Any number of days. They're kept as ranges that are in order and don't overlap, so that those
// near a given day can be found without a look at the rest.
pub type Days { pub readonly ranges: List<Range> }
  claim are_in_order(@ranges)

pub spec fn are_in_order(ranges: [Range]) -> Bool {
  every i in 0..ranges.size {
    every j in i + 1..ranges.size { ranges[i].latest < ranges[j].earliest }
  }
}

pub spec fn Days.has(self, day: Int) -> Bool { covers(@ranges, day) }

pub fn Days.of(ranges: [Range]) -> Days {
  claim every day: Int { result.has(day) == covers(ranges, day) }

  var merged = List<Range>()
  sorted = ranges.sorted_by(range => range.earliest)
  for at, range in sorted {
    invariant every day: Int { covers(merged, day) == covers(sorted[..at], day) }
    invariant every done in merged {
      every later in sorted[at..] { done.earliest <= later.earliest }
    }

    if merged.last() is some(last) and range.earliest <= last.latest {
      merged[merged.size - 1] = Range { ..last, latest: max(last.latest, range.latest) }
    } else {
      merged.push(range)
    }
  }

  Days { ranges: merged }
}

// Returns this range's days that none of the others has, in order, and as few ranges as possible.
pub fn Range.outside(self, others: [Range]) -> List<Range> {
  proved require are_in_order(others)
  claim every day: Int {
    covers(result, day) == (@earliest <= day <= @latest and not covers(others, day))
  }

  var parts = List<Range>(), from = @earliest
  first = others.partition_point(other => other.latest < @earliest)
  for other in others[first..] {
    if other.earliest > @latest { break }
    if Range.of_ends(from, other.earliest - 1) is some(part) { parts.push(part) }
    from = other.latest + 1
  }

  if Range.of_ends(from, @latest) is some(part) { parts.push(part) }
  parts
}

pub Range is Shown {
  fn text(self) -> Text { @joined_by("or") }
}

// `word` goes between the dates if there are just two.
pub fn Range.joined_by(self, word: Str) -> Text {
  if @size() == 1 { return day_text(@earliest) }
  "{day_text(@earliest)} {if @size() == 2 { word } else { "to" }} {day_text(@latest)}"
}

const weekdays: [Str; 7] = ["Mon", "Tue", "Wed", "Thu", "Fri", "Sat", "Sun"]

// Returns a date such as "Mon 2027-02-08".
pub fn day_text(day: Day) -> Text {
  number = time.DayNumber.of(day) else {
    return if day < 0 { "a day before the year 0" } else { "a day after the year 9999" }
  }

  date = time.Date.from_day_number(number)
  "{weekdays[date.weekday() - 1]} {date}"
}
