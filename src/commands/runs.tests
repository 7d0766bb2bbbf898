// Events that are held on a run of days.
import server/scenarios
import ../main {
  announce_syaaban, given, load_events, load_projection, output_of, usual_projection, with_tool,
  write_events,
}

test "with no announcement, a run has no dates, and follows a single day and shorter runs"
    with scenarios {
  with_tool(() => {
    write_events([
      "Korban,10 to 13 Zulhijah 1448,daytime,30",
      "Korban,10 Zulhijah 1448,daytime,0",
      "Korban,10 to 11 1448-12,daytime,0",
    ])
    expect output_of("events events.csv --today 2027-01-31") == """
      Started a new book.

      Changed notices:
      - Korban (10 Zulhijah 1448)
        Not final: no dates until an announcement is recorded.
      - Korban (10 to 11 Zulhijah 1448)
        Not final: no dates until an announcement is recorded.
      - Korban (10 to 13 Zulhijah 1448)
        Not final: no dates until an announcement is recorded.

      No announcement is recorded, so no date can be worked out yet.

      """
  })
}

test "a run's notice gives its lengths, its ends and its projected dates" with scenarios {
  with_tool(() => {
    load_projection(usual_projection)
    announce_syaaban()
    write_events([
      "Tarawih,1 to last Ramadan 1448,evening,7",
      "Vigil,1 Ramadan 1448 to last Zulkaedah 1448,evening,0",
      "Zakat,29 to last Ramadan 1448,daytime,0",
    ])
    expect output_of("events events.csv").starts_with("""
      Changed notices:
      - Tarawih (evenings of 1 to last Ramadan 1448)
        Not final: 29 or 30 evenings.
        First: Sat 2027-02-06 or Sun 2027-02-07.
        Last: Sat 2027-03-06 to Mon 2027-03-08.
        Projected for Sun 2027-02-07 to Mon 2027-03-08.
        Prepare from Sat 2027-01-30.
      - Vigil (evenings of 1 Ramadan 1448 to last Zulkaedah 1448)
        Not final: 87 to 90 evenings.
        First: Sat 2027-02-06 or Sun 2027-02-07.
        Last: Mon 2027-05-03 to Fri 2027-05-07.
      - Zakat (29 to last Ramadan 1448)
        Not final: 1 or 2 days.

      """)

    given("announce Ramadan-1448 2027-02-08")
    expect output_of("announce Syawal-1448 2027-03-09").contains("""
      - Zakat (29 to last Ramadan 1448)
        Final: 1 day.
        First: Mon 2027-03-08.
        Last: Mon 2027-03-08.
        Release Tue 2027-03-09.

      """)
  })
}

test "runs narrow as Ramadan is announced, and one that's shortened releases what's cut off"
    with scenarios {
  with_tool(() => {
    announce_syaaban()
    load_projection(usual_projection)
    write_events([
      "Tarawih,1 to last Ramadan 1448,evening,7",
      "Qiamullail,21 Ramadan 1448 to 30 Ramadan 1448,evening,0",
      "Office closed,last Ramadan 1448 to 3 Syawal 1448,daytime,0",
      "Raya open house,1 to 2 Syawal 1448,daytime,30",
    ])
    expect output_of("events events.csv --today 2027-01-31") == """
      Changed notices:
      - Tarawih (evenings of 1 to last Ramadan 1448)
        Not final: 29 or 30 evenings.
        First: Sat 2027-02-06 or Sun 2027-02-07.
        Last: Sat 2027-03-06 to Mon 2027-03-08.
        Projected for Sun 2027-02-07 to Mon 2027-03-08.
        Prepare from Sat 2027-01-30.
      - Qiamullail (evenings of 21 to last Ramadan 1448)
        Not final: 9 or 10 evenings.
        First: Fri 2027-02-26 or Sat 2027-02-27.
        Last: Sat 2027-03-06 to Mon 2027-03-08.
        Projected for Sat 2027-02-27 to Mon 2027-03-08.
      - Office closed (last Ramadan 1448 to 3 Syawal 1448)
        Not final: 4 days.
        First: Sun 2027-03-07 to Tue 2027-03-09.
        Last: Wed 2027-03-10 to Fri 2027-03-12.
        Projected for Tue 2027-03-09 to Fri 2027-03-12.
      - Raya open house (1 to 2 Syawal 1448)
        Not final: 2 days.
        First: Mon 2027-03-08 to Wed 2027-03-10.
        Last: Tue 2027-03-09 to Thu 2027-03-11.
        Projected for Wed 2027-03-10 and Thu 2027-03-11.
        Prepare from Sat 2027-02-06.

      Next observation: the evening of Sat 2027-02-06, for Ramadan 1448.

      Preparations due:
      - Tarawih (evenings of 1 to last Ramadan 1448)

      Bookings that must hold two or more dates:
      - Tarawih (evenings of 1 to last Ramadan 1448)
        Hold 31 evenings: Sat 2027-02-06 to Mon 2027-03-08.
        Needed in any case: Sun 2027-02-07 to Sat 2027-03-06.
      - Qiamullail (evenings of 21 to last Ramadan 1448)
        Hold 11 evenings: Fri 2027-02-26 to Mon 2027-03-08.
        Needed in any case: Sat 2027-02-27 to Sat 2027-03-06.
      - Office closed (last Ramadan 1448 to 3 Syawal 1448)
        Hold 6 days: Sun 2027-03-07 to Fri 2027-03-12.
        Needed in any case: Tue 2027-03-09 and Wed 2027-03-10.
      - Raya open house (1 to 2 Syawal 1448)
        Hold 4 days: Mon 2027-03-08 to Thu 2027-03-11.

      """

    expect output_of("announce Ramadan-1448 2027-02-08 --today 2027-02-08") == """
      Changed notices:
      - Start of Ramadan 1448
        Final: Mon 2027-02-08, beginning at sunset on Sun 2027-02-07.
      - Tarawih (evenings of 1 to last Ramadan 1448)
        Not final: 29 or 30 evenings.
        First: Sun 2027-02-07.
        Last: Sun 2027-03-07 or Mon 2027-03-08.
        Projected for Sun 2027-02-07 to Mon 2027-03-08.
        Prepare from Sun 2027-01-31.
        Release Sat 2027-02-06.
      - Qiamullail (evenings of 21 to last Ramadan 1448)
        Not final: 9 or 10 evenings.
        First: Sat 2027-02-27.
        Last: Sun 2027-03-07 or Mon 2027-03-08.
        Projected for Sat 2027-02-27 to Mon 2027-03-08.
        Release Fri 2027-02-26.
      - Office closed (last Ramadan 1448 to 3 Syawal 1448)
        Not final: 4 days.
        First: Mon 2027-03-08 or Tue 2027-03-09.
        Last: Thu 2027-03-11 or Fri 2027-03-12.
        Projected for Tue 2027-03-09 to Fri 2027-03-12.
        Release Sun 2027-03-07.
      - Raya open house (1 to 2 Syawal 1448)
        Not final: 2 days.
        First: Tue 2027-03-09 or Wed 2027-03-10.
        Last: Wed 2027-03-10 or Thu 2027-03-11.
        Projected for Wed 2027-03-10 and Thu 2027-03-11.
        Prepare from Sun 2027-02-07.
        Release Mon 2027-03-08.

      Next observation: the evening of Mon 2027-03-08, for Syawal 1448.

      Preparations due:
      - Raya open house (1 to 2 Syawal 1448)

      Bookings that must hold two or more dates:
      - Tarawih (evenings of 1 to last Ramadan 1448)
        Hold 30 evenings: Sun 2027-02-07 to Mon 2027-03-08.
        Needed in any case: Sun 2027-02-07 to Sun 2027-03-07.
      - Qiamullail (evenings of 21 to last Ramadan 1448)
        Hold 10 evenings: Sat 2027-02-27 to Mon 2027-03-08.
        Needed in any case: Sat 2027-02-27 to Sun 2027-03-07.
      - Office closed (last Ramadan 1448 to 3 Syawal 1448)
        Hold 5 days: Mon 2027-03-08 to Fri 2027-03-12.
        Needed in any case: Tue 2027-03-09 to Thu 2027-03-11.
      - Raya open house (1 to 2 Syawal 1448)
        Hold 3 days: Tue 2027-03-09 to Thu 2027-03-11.
        Needed in any case: Wed 2027-03-10.

      """

    write_events([
      "Tarawih,1 to 30 Ramadan 1448,evening,7",
      "Qiamullail,23 to 27 Ramadan 1448,evening,0",
      "Office holiday,last Ramadan 1448 to 3 Syawal 1448,daytime,0",
      "Raya open house,1 Syawal 1448,daytime,30",
    ])
    expect output_of("events events.csv --today 2027-02-10") == """
      Changed notices:
      - Qiamullail (evenings of 21 to last Ramadan 1448)
        Removed from the events.
        Release Sat 2027-02-27 and Sun 2027-02-28, and Sat 2027-03-06 to Mon 2027-03-08.
      - Qiamullail (evenings of 23 to 27 Ramadan 1448)
        Final: 5 evenings.
        First: Mon 2027-03-01.
        Last: Fri 2027-03-05.
      - Office closed (last Ramadan 1448 to 3 Syawal 1448)
        Removed from the events.
      - Office holiday (last Ramadan 1448 to 3 Syawal 1448)
        Not final: 4 days.
        First: Mon 2027-03-08 or Tue 2027-03-09.
        Last: Thu 2027-03-11 or Fri 2027-03-12.
        Projected for Tue 2027-03-09 to Fri 2027-03-12.
      - Raya open house (1 Syawal 1448)
        Not final: Tue 2027-03-09 or Wed 2027-03-10.
        Projected for Wed 2027-03-10.
        Prepare from Sun 2027-02-07.
      - Raya open house (1 to 2 Syawal 1448)
        Removed from the events.
        Release Thu 2027-03-11.

      Next observation: the evening of Mon 2027-03-08, for Syawal 1448.

      Preparations due:
      - Raya open house (1 Syawal 1448)

      Bookings that must hold two or more dates:
      - Tarawih (evenings of 1 to last Ramadan 1448)
        Hold 30 evenings: Sun 2027-02-07 to Mon 2027-03-08.
        Needed in any case: Sun 2027-02-07 to Sun 2027-03-07.
      - Office holiday (last Ramadan 1448 to 3 Syawal 1448)
        Hold 5 days: Mon 2027-03-08 to Fri 2027-03-12.
        Needed in any case: Tue 2027-03-09 to Thu 2027-03-11.
      - Raya open house (1 Syawal 1448)
        Hold 2 days: Tue 2027-03-09 and Wed 2027-03-10.

      """

    expect output_of("announce Syawal-1448 2027-03-09 --today 2027-03-08") == """
      Changed notices:
      - Start of Syawal 1448
        Final: Tue 2027-03-09, beginning at sunset on Mon 2027-03-08.
        The projection had Wed 2027-03-10.
      - Tarawih (evenings of 1 to last Ramadan 1448)
        Final: 29 evenings.
        First: Sun 2027-02-07.
        Last: Sun 2027-03-07.
        Prepare from Sun 2027-01-31.
        Release Mon 2027-03-08.
      - Office holiday (last Ramadan 1448 to 3 Syawal 1448)
        Final: 4 days.
        First: Mon 2027-03-08.
        Last: Thu 2027-03-11.
        Release Fri 2027-03-12.
      - Raya open house (1 Syawal 1448)
        Final: Tue 2027-03-09.
        Prepare from Sun 2027-02-07.
        Release Wed 2027-03-10.

      Next observation: the evening of Tue 2027-04-06, for Zulkaedah 1448.

      Preparations due:
      - Raya open house (1 Syawal 1448)

      Bookings that must hold two or more dates: none.

      """
  })
}

test "a later announcement limits a run's length, and can rule out its projection" with scenarios {
  with_tool(() => {
    announce_syaaban()
    given("announce Zulkaedah-1448 2027-04-08")
    load_projection(["1448-09,2027-02-07", "1448-10,2027-03-08", "1448-11,2027-04-07"])
    load_events(["Talk,1 Syawal 1448,daytime,0", "Talk,2 Syawal 1448,daytime,0"])
    write_events([
      "Talk,2 Syawal 1448,daytime,0",
      "Bazaar,1 Ramadan 1448 to last Syawal 1448,daytime,0",
      "Zakat counter,29 to last Ramadan 1448,daytime,0",
    ])
    expect output_of("events events.csv --today 2027-01-31") == """
      Changed notices:
      - Bazaar (1 Ramadan 1448 to last Syawal 1448)
        Not final: 59 or 60 days.
        First: Sun 2027-02-07 or Mon 2027-02-08.
        Last: Wed 2027-04-07.
        Projected for Sun 2027-02-07 to Tue 2027-04-06, which is ruled out.
      - Zakat counter (29 to last Ramadan 1448)
        Not final: 1 or 2 days.
        First: Sun 2027-03-07 or Mon 2027-03-08.
        Last: Mon 2027-03-08 or Tue 2027-03-09.
        Projected for Sun 2027-03-07, which is ruled out.
      - Talk (1 Syawal 1448)
        Removed from the events.
        Release Tue 2027-03-09.

      Next observation: the evening of Sat 2027-02-06, for Ramadan 1448.

      Preparations due: none.

      Bookings that must hold two or more dates:
      - Bazaar (1 Ramadan 1448 to last Syawal 1448)
        Hold 60 days: Sun 2027-02-07 to Wed 2027-04-07.
        Needed in any case: Mon 2027-02-08 to Wed 2027-04-07.
      - Zakat counter (29 to last Ramadan 1448)
        Hold 3 days: Sun 2027-03-07 to Tue 2027-03-09.
        Needed in any case: Mon 2027-03-08.
      - Talk (2 Syawal 1448)
        Hold 2 days: Wed 2027-03-10 and Thu 2027-03-11.

      """
  })
}

test "a run is prepared for until it must have begun, and held until it must have ended"
    with scenarios {
  with_tool(() => {
    announce_syaaban()
    load_events(["Tarawih,1 to last Ramadan 1448,evening,7"])
    (today, is_due, is_held) = each(
      ("2027-01-29", false, true),
      ("2027-01-30", true, true),
      ("2027-02-07", true, true),
      ("2027-02-08", false, true),
      ("2027-03-08", false, true),
      ("2027-03-09", false, false),
    )

    output = output_of("status --today {today}")
    expect output.contains("Preparations due:\n- Tarawih") == is_due
    expect output.contains("two or more dates:\n- Tarawih") == is_held
  })
}

test "a run whose dates only arithmetic settles isn't final, or among the bookings" with scenarios {
  with_tool(() => {
    load_events(["Tarawih,1 Ramadan 1448 to 1 Syawal 1448,evening,0"])
    announce_syaaban()
    output = output_of("announce Zulkaedah-1448 2027-04-09")
    expect output.contains("  Not final: 31 evenings.\n")
    expect output.ends_with("two or more dates: none.\n")

    // One final end alters nothing that the notice says.
    expect not output_of("announce Ramadan-1448 2027-02-08").contains("Tarawih")
    expect output_of("announce Syawal-1448 2027-03-10").contains("  Final: 31 evenings.\n")
  })
}
