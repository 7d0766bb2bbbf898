test "a month is read by its name or its number" {
  text = each("Ramadan 1448", "ramadan-1448", "RAMADHAN 1448", "1448-09", "1448-9")
  expect Month.read(text)?.text() == "Ramadan 1448"
}

test "the twelve months have their names, in order" {
  names = "Muharam Safar Rabiulawal Rabiulakhir Jamadilawal Jamadilakhir Rejab Syaaban Ramadan "
    + "Syawal Zulkaedah Zulhijah"
  for index, name in names.words().list() {
    expect Month.read("1448-{index + 1}")?.text() == "{name} 1448"
    expect Month.read("{name} 1448") == Month.read("1448-{index + 1}")
  }
}

test "the first month follows the last month of the year before" {
  last = Month.read("Zulhijjah 1448") else panic("that's a month")
  expect Month.read("Muharram 1449") == Month { number: last.number + 1 }
}

test "what isn't a month is refused" {
  text = each("", "Ramadan", "March 1448", "1448-13", "1448-00", "0-1", "10000-1", "1448-09-01")
  expect Month.read(text) is none
}

test "what isn't a lunar date is refused" {
  text = each("", "27", "0 Rejab 1448", "31 Rejab 1448", "-1 Rejab 1448", "2027-01-05")
  expect Date.read(text) is none
}

test "a date reads back as it's written" (date: Date) { expect Date.read("{date}") == date }
