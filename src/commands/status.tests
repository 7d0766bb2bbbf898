// What `status` lists, in which order, and for how long.
import server/scenarios
import ../main {
  announce_syaaban, given, load_events, output_of, start_usual_book, usual_events, with_tool,
}

test "status gives each event's dates, in order" with scenarios {
  with_tool(() => {
    load_events(usual_events)
    expect output_of("status").count("no dates until an announcement is recorded") == 3
    announce_syaaban()
    expect output_of("status") == """
      Notices:
      - First tarawih (evening of 1 Ramadan 1448)
        Not final: the evening of Sat 2027-02-06 or Sun 2027-02-07.
        Prepare from Sat 2027-01-30.
      - Khatam (30 Ramadan 1448)
        Not final: Mon 2027-03-08 or Tue 2027-03-09, if the month has 30 days.
      - Open house (1 Syawal 1448)
        Not final: Mon 2027-03-08 to Wed 2027-03-10.
        Prepare from Sat 2027-02-06.

      Next observation: the evening of Sat 2027-02-06, for Ramadan 1448.

      Preparations due: none.

      Bookings that must hold two or more dates:
      - First tarawih (evening of 1 Ramadan 1448)
        Hold 2 evenings: Sat 2027-02-06 and Sun 2027-02-07.
      - Khatam (30 Ramadan 1448)
        Hold 2 days: Mon 2027-03-08 and Tue 2027-03-09.
      - Open house (1 Syawal 1448)
        Hold 3 days: Mon 2027-03-08 to Wed 2027-03-10.

      """
  })
}

test "an event on the last day is listed where it happens" with scenarios {
  (syawal, order) = each(
    ("2027-03-09", ["Tarawih", "Khatam", "Bubur"]),
    ("2027-03-10", ["Khatam", "Tarawih", "Bubur"]),
  )

  with_tool(() => {
    load_events([
      "Khatam,29 Ramadan 1448,daytime,0",
      "Bubur,30 Ramadan 1448,daytime,0",
      "Tarawih,last Ramadan 1448,evening,0",
    ])
    given("announce Ramadan-1448 2027-02-08")
    given("announce Syawal-1448 {syawal}")
    status = output_of("status")
    expect status.lines().filter_map(line => line.strip_prefix("- ")?.cut(' ').0) == order
  })
}

test "an observation that passes with no decision is pointed out" with scenarios {
  with_tool(() => {
    announce_syaaban()
    expect output_of("status --today 2027-02-06").contains("Sat 2027-02-06, for Ramadan 1448.\n\n")
    expect output_of("status --today 2027-02-07").contains(
      "Next observation: the evening of Sun 2027-03-07 or Mon 2027-03-08, for Syawal 1448.\n"
        + "No decision is recorded yet for Ramadan 1448.\n"
    )
    expect output_of("status --today 2027-03-09").contains("yet for Ramadan 1448 to Syawal 1448.\n")
  })
}

test "a start that's announced ahead doesn't hide an earlier observation" with scenarios {
  with_tool(() => {
    expect output_of("announce Syawal-1448 2027-03-10")
      .contains("the evening of Thu 2027-01-07 to Sun 2027-01-10, for Syaaban 1448.\n\n")
    expect output_of("status --today 2027-01-11")
      .contains("the evening of Sat 2027-02-06 to Mon 2027-02-08, for Ramadan 1448.\n\n")
  })
}

test "a preparation and a booking are listed until the event's latest date" with scenarios {
  with_tool(() => {
    start_usual_book()
    (today, is_due, is_held) = each(
      ("2027-01-29", false, true),
      ("2027-01-30", true, true),
      ("2027-02-07", true, true),
      ("2027-02-08", false, false),
    )

    output = output_of("status --today {today}")
    expect output.contains("Preparations due:\n- First tarawih") == is_due
    expect output.contains("two or more dates:\n- First tarawih") == is_held
  })
}

test "dates at the ends of both calendars are reported" with scenarios {
  with_tool(() => {
    load_events(["A,1 0001-01,evening,3652424", "Z,last 9999-12,daytime,1"])
    given("announce {each("0001-01", "9999-12")} {each("0000-01-01", "9999-12-31")}")
    expect output_of("status --today {each("0000-01-01", "9999-12-31")}")
      .contains("Prepare from a day before the year 0.")
  })
}
