test "a month is read by its name or its number" {
  text = each("Ramadan 1448", "ramadan-1448", "RAMADHAN 1448", "1448-09", "1448-9")
  expect Month.read(text)?.text() == "Ramadan 1448"
}

test "the twelve months have their names, in order" {
  names = "Muharam Safar Rabiulawal Rabiulakhir Jamadilawal Jamadilakhir Rejab Syaaban Ramadan "
    + "Syawal Zulkaedah Zulhijah"
  for index, name in names.words().list() {
    expect Month.read("1448-{index + 1}")?.text() == "{name} 1448"
    expect Month.read("{name} 1448") == Month.read("1448-{index + 1}")
  }
}

test "the first month follows the last month of the year before" {
  last = Month.read("Zulhijjah 1448") else panic("that's a month")
  expect Month.read("Muharram 1449") == Month { number: last.number + 1 }
}

test "what isn't a month is refused" {
  text = each("", "Ramadan", "March 1448", "1448-13", "1448-00", "0-1", "10000-1", "1448-09-01")
  expect Month.read(text) is none
}

test "what isn't a lunar date is refused" {
  text = each("", "27", "0 Rejab 1448", "31 Rejab 1448", "-1 Rejab 1448", "2027-01-05")
  expect Date.read(text) is none
}

test "a date reads back as it's written" (date: Date) { expect Date.read("{date}") == date }

fn period_of(text: Str) -> Period? { Period.of(try WrittenPeriod.read(text)) }

test "a run has one spelling, however it was written" {
  text = each(
    "1 to last Ramadan 1448",
    "1 to 30 Ramadan 1448",
    "01 TO LAST ramadhan-1448",
    "1 Ramadan 1448 to 30 1448-09",
  )

  expect period_of(text)?.text() == "1 to last Ramadan 1448"
  expect period_of(text) == period_of("1 to last Ramadan 1448")
}

test "a run may be as short as a day, or cross months and years" {
  text = each(
    "29 to last Ramadan 1448",
    "last Ramadan 1448 to 1 Syawal 1448",
    "last Zulhijah 1448 to last Muharam 1449",
    "5 Ramadan 1448 to 4 Ramadan 1449",
    "1 Muharam 1 to last Zulhijah 9999",
  )

  expect period_of(text)?.text() == text
}

test "what isn't a run is refused" {
  text = each(
    "1 to 3",
    "1 Ramadan 1448 to 3",
    "1 Ramadan to 3 Syawal 1448",
    "to 3 Syawal 1448",
    "1 to 2 to 3 Syawal 1448",
    "1 to 31 Ramadan 1448",
    "3 to 3 Syawal 1448",
    "28 to 3 Syawal 1448",
    "last to 30 Ramadan 1448",
    "1 Syawal 1448 to last Ramadan 1448",
    "30 Ramadan 1448 to 2 Syawal 1448",
  )

  expect period_of(text) is none
}

test "a period reads back as it's written" (period: Period) {
  expect period_of("{period}") == period
}

test "a date in an older book is read as the same single day" (date: Date) {
  expect period_of("{date}") == :single(date)
}
