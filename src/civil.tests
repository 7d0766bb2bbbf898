test "a range is written by its ends" {
  expect Range { earliest: 0, latest: 0 }.text() == "Thu 1970-01-01"
  expect Range { earliest: 0, latest: 1 }.text() == "Thu 1970-01-01 or Fri 1970-01-02"
  expect Range { earliest: -1, latest: 3 }.text() == "Wed 1969-12-31 to Sun 1970-01-04"
}

test "a day outside the civil calendar is named as such" {
  expect day_text(2_932_896) == "Fri 9999-12-31"
  expect day_text(2_932_897) == "a day after the year 9999"
  expect day_text(-719_529) == "a day before the year 0"
}
