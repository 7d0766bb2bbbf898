const headings = "name,date,time,preparation_days\n"

test "a sheet is read as a spreadsheet writes it" {
  events = read_sheet(
    "\u{feff}Date, Name ,Time,Preparation_Days,Venue\r\n"
      + "27 Rejab 1448,\"Israk, Mikraj\", evening ,14,Hall\r\n,,,,\r\n"
  )

  expect events.map((event, days) => "{event} {days}")
    == ["Israk, Mikraj (evening of 27 Rejab 1448) 14"]
}

test "a sheet may list nothing, but needs its headings" {
  expect read_sheet(headings).is_empty()
  expect read_sheet(
    each("", "month,first_day\n", "name,date,when,preparation_days\n")
  ) fails sheet.Mistake { .. }
}

test "a row with a mistake is refused" {
  row = each(
    "Iftar,31 Ramadan 1448,evening,1",
    "Iftar,1 Ramadan 1448,,1",
    "Iftar,1 Ramadan 1448,night,1",
    "Iftar,1 Ramadan 1448,evening,-1",
    "Iftar,1 Ramadan 1448,evening,9223372036854775807",
    "Iftar,1 Ramadan 1448,evening",
    " ,1 Ramadan 1448,evening,1",
    "\"Two\nlines\",1 Ramadan 1448,evening,1",
    "Iftar,1 Ramadan 1448,evening,1\nIftar,1 1448-09,evening,2",
  )

  expect read_sheet(headings + row) fails sheet.Mistake { .. }
}
