// Names for lunar months and days, as the secretary writes them. Nothing here knows a civil date.

// Counts months without a break from one year to the next. It reaches one past each end of the
// months that can be named, so that each of those has two neighbors.
pub type MonthNumber = Int where first_month - 1 <= it <= last_month + 1

pub const first_month = 12      // Muharam of the year 1
pub const last_month = 119_999  // Zulhijah 9999
pub type NamedMonthNumber = Int where first_month <= it <= last_month

pub data Month { number: NamedMonthNumber }

const month_names: [Str; 12] = [
  "Muharam", "Safar", "Rabiulawal", "Rabiulakhir", "Jamadilawal", "Jamadilakhir",
  "Rejab", "Syaaban", "Ramadan", "Syawal", "Zulkaedah", "Zulhijah",
]

// Returns a name such as "Ramadan 1448".
pub fn month_name(number: MonthNumber) -> Text { "{month_names[number % 12]} {number / 12}" }

pub Month is Shown {
  fn text(self) -> Text { month_name(@number) }
}

pub Month is FromText {
  misfit = "must be a lunar month, such as Ramadan-1448 or 1448-09"

  fn read(text: Str) -> Month? {
    (first, rest) = text.cut(if text.has(' ') { ' ' } else { '-' })
    second = try rest
    if place_in_year(first) is some(place) { return month_of(try second.parse_digits(10), place) }
    month_of(try first.parse_digits(10), try second.parse_digits(10))
  }
}

fn month_of(year: Int, place: Int) -> Month? {
  if not (1 <= year <= 9999 and 1 <= place <= 12) { return none }
  Month { number: year * 12 + place - 1 }
}

// Counts from 1. Malaysian calendars spell some months in two ways.
fn place_in_year(name: Str) -> Int? {
  match name.lower_ascii() {
    "muharram" => 1
    "ramadhan" => 9
    "zulhijjah" => 12
    else => 1 + try month_names.find_where(known => known.equals_no_case_ascii(name))
  }
}

// Every month has the days 1 to 29. Only a long month has a 30th, and its last day is then the
// same.
pub type Day = numbered(SureDay) | thirtieth | last
pub type SureDay = Int where 1 <= it <= 29

fn day_word(day: Day) -> Text {
  match day {
    :numbered(number) => "{number}"
    :thirtieth => "30"
    :last => "last"
  }
}

pub data Date { month: Month, day: Day }

// Counts the days up to this one, as if every month had the same length.
pub fn Date.place(self, month_length: Int = 30) -> Int {
  month_length * @month.number + match @day {
    :numbered(number) => number
    :thirtieth => 30
    :last => month_length
  }
}

pub Date is Shown {
  fn text(self) -> Text { "{day_word(@day)} {@month}" }
}

const not_a_date = "must be a lunar date, such as 27 Rejab 1448 or last Ramadan 1448"

pub Date is FromText {
  misfit = not_a_date

  fn read(text: Str) -> Date? {
    (day, month) = text.cut(' ')
    Date { month: try Month.read(try month), day: try read_day(day) }
  }
}

fn read_day(text: Str) -> Day? {
  if text.equals_no_case_ascii("last") { return :last }
  number = try text.parse_digits(10)
  if number == 30 { :thirtieth } else { :numbered(try SureDay.of(number)) }
}

// The days of an event, as they were written. A run is only held to its rules once it has been
// read, so that a refusal can say which of them it breaks.
pub type WrittenPeriod = single(Date) | run(Ends)
pub data Ends { first: Date, last: Date }

pub type Period = WrittenPeriod
  where it.first().day is not :thirtieth or it is :single(_),
    "a run can't begin on a 30th, which its month may not have",
    it is not :run(ends) or is_run(ends), "a run must end after it begins"

// Every lunar day from the first to the last. Neither end is a 30th, so both are always held.
pub type Run = Ends where is_run(it)

fn is_run(ends: Ends) -> Bool {
  ends.first.day is not :thirtieth
    and ends.last.day is not :thirtieth
    and ends.first.place() < ends.last.place()
}

pub fn WrittenPeriod.first(self) -> Date {
  match self {
    :single(date) => date
    :run(ends) => ends.first
  }
}

pub fn WrittenPeriod.last(self) -> Date {
  match self {
    :single(date) => date
    :run(ends) => ends.last
  }
}

pub WrittenPeriod is Shown {
  fn text(self) -> Text {
    match self {
      :single(date) => "{date}"
      :run(ends) if ends.first.month == ends.last.month =>
        "{day_word(ends.first.day)} to {ends.last}"
      :run(ends) => "{ends.first} to {ends.last}"
    }
  }
}

pub WrittenPeriod is FromText {
  misfit = not_a_date

  fn read(text: Str) -> WrittenPeriod? {
    lowercase = text.lower_ascii()
    (first_text, some(last_text)) =
      lowercase.cut_text(" to ") else return :single(try Date.read(text))
    last = try Date.read(last_text)
    first = Date.read(first_text) else Date { month: last.month, day: try read_day(first_text) }
    :run(Ends {
      first,
      last: if last.day is :thirtieth { Date { ..last, day: :last } } else { last },
    })
  }
}
