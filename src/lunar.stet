// Names for lunar months and days, as the secretary writes them. Nothing here knows a civil date.

// Counts months without a break from one year to the next. It reaches one past each end of the
// months that can be named, so that each of those has two neighbors.
pub type MonthNumber = Int where first_month - 1 <= it <= last_month + 1

pub const first_month = 12      // Muharam of the year 1
pub const last_month = 119_999  // Zulhijah 9999
pub type NamedMonthNumber = Int where first_month <= it <= last_month

pub data Month { number: NamedMonthNumber }

const month_names: [Str; 12] = [
  "Muharam", "Safar", "Rabiulawal", "Rabiulakhir", "Jamadilawal", "Jamadilakhir",
  "Rejab", "Syaaban", "Ramadan", "Syawal", "Zulkaedah", "Zulhijah",
]

// Returns a name such as "Ramadan 1448".
pub fn month_name(number: MonthNumber) -> Text { "{month_names[number % 12]} {number / 12}" }

pub Month is Shown {
  fn text(self) -> Text { month_name(@number) }
}

pub Month is FromText {
  misfit = "must be a lunar month, such as Ramadan-1448 or 1448-09"

  fn read(text: Str) -> Month? {
    (first, rest) = text.cut(if text.has(' ') { ' ' } else { '-' })
    second = try rest
    if place_in_year(first) is some(place) { return month_of(try second.parse_digits(10), place) }
    month_of(try first.parse_digits(10), try second.parse_digits(10))
  }
}

fn month_of(year: Int, place: Int) -> Month? {
  if not (1 <= year <= 9999 and 1 <= place <= 12) { return none }
  Month { number: year * 12 + place - 1 }
}

// Counts from 1. Malaysian calendars spell some months in two ways.
fn place_in_year(name: Str) -> Int? {
  match name.lower_ascii() {
    "muharram" => 1
    "ramadhan" => 9
    "zulhijjah" => 12
    else => 1 + try month_names.find_where(known => known.equals_no_case_ascii(name))
  }
}

// Every month has the days 1 to 29. Only a long month has a 30th, and its last day is then the
// same.
pub type Day = numbered(SureDay) | thirtieth | last
pub type SureDay = Int where 1 <= it <= 29

pub data Date { month: Month, day: Day }

pub Date is Shown {
  fn text(self) -> Text {
    match @day {
      :numbered(number) => "{number} {@month}"
      :thirtieth => "30 {@month}"
      :last => "last {@month}"
    }
  }
}

pub Date is FromText {
  misfit = "must be a lunar date, such as 27 Rejab 1448 or last Ramadan 1448"

  fn read(text: Str) -> Date? {
    (day, month) = text.cut(' ')
    Date { month: try Month.read(try month), day: try read_day(day) }
  }
}

fn read_day(text: Str) -> Day? {
  if text.equals_no_case_ascii("last") { return :last }
  number = try text.parse_digits(10)
  if number == 30 { :thirtieth } else { :numbered(try SureDay.of(number)) }
}
