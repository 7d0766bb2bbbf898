// Loading a sheet: which ones are refused, and what counts as a change.
import server/scenarios { write_file }
import ../main {
  announce_syaaban, expect_refusal, given, load_events, no_changes, output_of, start_book_with_raya,
  usual_events, with_tool, write_events,
}

test "a new sheet prints only what differs from the old one" with scenarios {
  with_tool(() => {
    announce_syaaban()
    load_events(usual_events)
    write_events(
      usual_events.map(row => row.replace("daytime,30", "daytime,2").replace("30 Ram", "last Ram"))
    )
    expect output_of("events events.csv") == """
      Changed notices:
      - Khatam (30 Ramadan 1448)
        Removed from the events.
      - Khatam (last Ramadan 1448)
        Not final: Sun 2027-03-07 to Tue 2027-03-09.
      - Open house (1 Syawal 1448)
        Not final: Mon 2027-03-08 to Wed 2027-03-10.
        Prepare from Sat 2027-03-06.

      Next observation: the evening of Sat 2027-02-06, for Ramadan 1448.

      Preparations due: none.

      Bookings that must hold two or more dates:
      - First tarawih (evening of 1 Ramadan 1448)
        Hold 2 evenings: Sat 2027-02-06 and Sun 2027-02-07.
      - Khatam (last Ramadan 1448)
        Hold 3 days: Sun 2027-03-07 to Tue 2027-03-09.
      - Open house (1 Syawal 1448)
        Hold 3 days: Mon 2027-03-08 to Wed 2027-03-10.

      """
  })
}

test "a sheet with a mistake leaves the events as they were" with scenarios {
  with_tool(() => {
    load_events(usual_events)
    write_events(usual_events.map(row => row.replace("30 Ramadan", "31 Ramadan")))
    expect_refusal(
      "events events.csv",
      "the sheet has a mistake: date: must be a lunar date, such as 27 Rejab 1448 "
        + "or last Ramadan 1448, on line 4",
    )
  })
}

test "a sheet is refused for a run that begins on a 30th, or doesn't end after it begins"
    with scenarios {
  (date, reason) = each(
    ("last Ramadan 1448 to 30 Ramadan 1448", "a run must end after it begins"),
    ("28 to 3 Syawal 1448", "a run must end after it begins"),
    (
      "30 Ramadan 1448 to 2 Syawal 1448",
      "a run can't begin on a 30th, which its month may not have",
    ),
  )

  with_tool(() => {
    write_events(["Tarawih,1 to last Ramadan 1448,evening,7", "Office closed,{date},daytime,0"])
    expect_refusal("events events.csv", "the sheet has a mistake: date: {reason}, on line 3")
  })
}

test "two spellings of a run are the same event" with scenarios {
  with_tool(() => {
    rows: List<Text> = [
      "Tarawih,1 to last Ramadan 1448,evening,7",
      "Tarawih,1 1448-09 to 30 Ramadhan 1448,evening,7",
    ]

    load_events(rows[..1])
    write_events(rows[1..])
    expect output_of("events events.csv").starts_with(no_changes)
    write_events(rows)
    expect_refusal(
      "events events.csv",
      "the sheet has a mistake: Tarawih (evenings of 1 to last Ramadan 1448) is listed twice",
    )
  })
}

test "a sheet is refused if ditto marks join two of its rows" with scenarios {
  (command, text) = each(
    (
      "events",
      """
        name,venue,date,time,preparation_days
        Raya,Hall,1 Syawal 1448,daytime,0
        Lunch,",5 Syawal 1448,daytime,0
        Talk,",9 Syawal 1448,daytime,0
        """,
    ),
    (
      "project",
      """
        month;first_day;source
        Syaaban 1448;2027-01-09;Almanac
        Ramadan 1448;2027-02-08;"
        Syawal 1448;2027-03-09;"
        """,
    ),
    // These marks make three cells, and none of them has the separators for a whole row.
    (
      "events",
      """
        name,date,time,preparation_days,venue,contact,phone
        Raya,1 Syawal 1448,daytime,0,Hall,Office,012
        Lunch,5 Syawal 1448,daytime,0,",","
        Talk,9 Syawal 1448,daytime,0,",","
        """,
    ),
  )

  with_tool(() => {
    start_book_with_raya()
    write_file("typed.csv", text)
    expect_refusal(
      "{command} typed.csv",
      "the sheet has a mistake: two rows seem to be joined into one, "
        + "so look for a stray quote mark in the row that begins on line 3",
    )
  })
}

test "a cell may have several lines, or many separators" with scenarios {
  with_tool(() => {
    start_book_with_raya()
    write_file(
      "events.csv",
      """
        name,date,time,preparation_days,venue
        Raya,1 Syawal 1448,daytime,0,"Main hall, 1 Jalan Masjid,
        40000 Shah Alam, Selangor"
        Lunch,5 Syawal 1448,daytime,0,"Annex, 2nd floor, 1 Jalan Masjid, 40000 Shah Alam, Selangor"
        """,
    )
    expect output_of("events events.csv --today 2027-01-31") == """
      Changed notices:
      - Lunch (5 Syawal 1448)
        Not final: Fri 2027-03-12 to Sun 2027-03-14.

      Next observation: the evening of Sat 2027-02-06, for Ramadan 1448.

      Preparations due: none.

      Bookings that must hold two or more dates:
      - Raya (1 Syawal 1448)
        Hold 3 days: Mon 2027-03-08 to Wed 2027-03-10.
      - Lunch (5 Syawal 1448)
        Hold 3 days: Fri 2027-03-12 to Sun 2027-03-14.

      """
  })
}

test "a sheet may have semicolons, empty rows, other columns and other spellings" with scenarios {
  with_tool(() => {
    given("announce Ramadan-1448 2027-02-08")
    given("announce Syawal-1448 2027-03-09")
    write_file(
      "events.csv",
      "\u{feff};;;;\r\n"
        + "Venue;Date;Name;Preparation_Days;Time\r\n"
        + "Hall;30 Ramadhan 1448;Khatam;2;daytime\r\n"
        + "Annex;;;;\r\n"
        + ";1 1448-10;Takbir, at the mosque;3;evening\r\n",
    )
    expect output_of("events events.csv --today 2027-03-08") == """
      Changed notices:
      - Khatam (30 Ramadan 1448)
        Final: not held, as the month has 29 days.
      - Takbir, at the mosque (evening of 1 Syawal 1448)
        Final: the evening of Mon 2027-03-08.
        Prepare from Fri 2027-03-05.

      Next observation: the evening of Tue 2027-04-06, for Zulkaedah 1448.

      Preparations due:
      - Takbir, at the mosque (evening of 1 Syawal 1448)

      Bookings that must hold two or more dates: none.

      """
  })
}
