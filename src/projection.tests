const headings = "month,first_day\n"

test "months may be left out, and come in any order" {
  projection = read_sheet(headings + "Syawal 1448,2027-03-10\n1448-08,2027-01-09\n")
  expect projection.to_rows().map(row => "{row.month} {row.first_day}")
    == ["Syaaban 1448 2027-01-09", "Syawal 1448 2027-03-10"]
}

test "a projection is held to 29 or 30 days, and lists a month once" {
  row = each("Ramadan 1448,2027-02-06", "Ramadan 1448,2027-02-09", "Syaaban 1448,2027-01-09")
  expect read_sheet(headings + "Syaaban 1448,2027-01-09\n" + row) fails sheet.Mistake { .. }
}
