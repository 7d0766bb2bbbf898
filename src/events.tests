const headings = "name,date,time,preparation_days\n"

test "a sheet is read as a spreadsheet writes it" {
  events = read_sheet(
    "\u{feff}Date, Name ,Time,Preparation_Days,Venue\r\n"
      + "27 Rejab 1448,\"Israk, Mikraj\", evening ,14,Hall\r\n,,,,\r\n"
  )

  expect events.map((event, days) => "{event} {days}")
    == ["Israk, Mikraj (evening of 27 Rejab 1448) 14"]
}

test "a sheet may list nothing, but needs its headings" {
  expect read_sheet(headings).is_empty()
  expect read_sheet(
    each("", "month,first_day\n", "name,date,when,preparation_days\n")
  ) fails sheet.Mistake { .. }
}

test "a row with a mistake is refused" {
  row = each(
    "Iftar,31 Ramadan 1448,evening,1",
    "Iftar,1 Ramadan 1448,,1",
    "Iftar,1 Ramadan 1448,night,1",
    "Iftar,1 Ramadan 1448,evening,-1",
    "Iftar,1 Ramadan 1448,evening,9223372036854775807",
    "Iftar,1 Ramadan 1448,evening",
    " ,1 Ramadan 1448,evening,1",
    "\"Two\nlines\",1 Ramadan 1448,evening,1",
    "Iftar,1 Ramadan 1448,evening,1\nIftar,1 1448-09,evening,2",
  )

  expect read_sheet(headings + row) fails sheet.Mistake { .. }
}

test "other columns and empty rows are ignored, however they're written" {
  iftar = "Iftar,1 Ramadan 1448,evening,1"
  text = each(
    ",,,\n{headings}{iftar}\n",
    "{headings} \n{iftar}\n",
    "{headings}{iftar}\n,,\n",
    "name,date,time,preparation_days,Phone,Phone\n{iftar},012,013\n",
    "name,date,time,preparation_days, , \n{iftar},,\n",
    "name,date,time,preparation_days,a;b;c;d;e;f\n{iftar},hall;tent\n",
    "No.,{headings}1,{iftar}\n2,,,,\n",
  )

  expect read_sheet(text) == read_sheet(headings + iftar)
}
