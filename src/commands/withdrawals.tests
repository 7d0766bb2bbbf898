// Taking back a mistaken announcement.
import server/scenarios { write_file }
import ../main {
  announce_syaaban, expect_refusal, given, load_events, load_projection, output_of,
  start_book_with_raya, start_usual_book, usual_projection, with_tool,
}

test "a withdrawal reopens dates, and the history keeps the mistake" with scenarios {
  with_tool(() => {
    start_usual_book()
    given("announce Ramadan-1448 2027-02-07")
    expect output_of("withdraw Ramadan-1448 --reason mistyped").starts_with("""
      Changed notices:
      - Start of Ramadan 1448
        Not final: no longer certain.
      - First tarawih (evening of 1 Ramadan 1448)
        Not final: the evening of Sat 2027-02-06 or Sun 2027-02-07.
        Prepare from Sat 2027-01-30.
        Also hold Sun 2027-02-07.

      """)

    expect_refusal(
      "withdraw Ramadan-1448 --reason again",
      "Ramadan 1448 has no announcement to withdraw",
    )
    given("announce Ramadan-1448 2027-02-08")
    expect output_of("history") == """
      Entered     Month         Decision               Note
      2027-01-09  Syaaban 1448  starts Sat 2027-01-09
      2027-01-09  Ramadan 1448  starts Sun 2027-02-07
      2027-01-09  Ramadan 1448  withdrawn              mistyped
      2027-01-09  Ramadan 1448  starts Mon 2027-02-08

      """
  })
}

test "withdrawing the only announcement releases no date" with scenarios {
  with_tool(() => {
    start_usual_book()
    output = output_of("withdraw Syaaban-1448 --reason mistyped")
    expect output.count("no dates until") == 3 and not output.contains("Release")
  })
}

test "a withdrawal says to check the next month, if that's announced" with scenarios {
  changed = """
    Changed notices:
    - Start of Ramadan 1448
      Not final: no longer certain.
      Check Syawal 1448 too: it's still announced for Tue 2027-03-09, which may have been counted from this month.

    """

  outstanding = """
    Next observation: the evening of Tue 2027-04-06, for Zulkaedah 1448.

    Preparations due: none.

    Bookings that must hold two or more dates: none.

    """

  with_tool(() => {
    start_book_with_raya()
    given("announce Ramadan-1448 seen")
    given("announce Syawal-1448 {each("not-seen", "2027-03-09")}")
    expect output_of("withdraw Ramadan-1448 --reason 'It was not seen' --today 2027-03-08")
      == "{changed}\n{outstanding}"
    expect output_of("changes") == "From the withdrawal of Ramadan 1448.\n\n{changed}"
    expect output_of("withdraw Syaaban-1448 --reason 'To be checked' --today 2027-03-08")
      == "Changed notices:\n- Start of Syaaban 1448\n  Not final: no longer certain.\n\n{outstanding}"
    expect output_of("status").contains("- Raya (1 Syawal 1448)\n  Final: Tue 2027-03-09.\n")
  })
}

test "a withdrawal reopens a skipped month that the announcement had settled" with scenarios {
  with_tool(() => {
    announce_syaaban()
    load_projection(usual_projection)
    load_events([
      "First tarawih,1 Ramadan 1448,evening,7",
      "Khatam,30 Ramadan 1448,daytime,0",
      "Raya,1 Syawal 1448,daytime,30",
    ])
    expect output_of("status --today 2027-02-07") == """
      Notices:
      - First tarawih (evening of 1 Ramadan 1448)
        Not final: the evening of Sat 2027-02-06 or Sun 2027-02-07.
        Projected for Sun 2027-02-07.
        Prepare from Sat 2027-01-30.
      - Khatam (30 Ramadan 1448)
        Not final: Mon 2027-03-08 or Tue 2027-03-09, if the month has 30 days.
        Projected for Tue 2027-03-09.
      - Raya (1 Syawal 1448)
        Not final: Mon 2027-03-08 to Wed 2027-03-10.
        Projected for Wed 2027-03-10.
        Prepare from Sat 2027-02-06.

      Next observation: the evening of Sun 2027-03-07 or Mon 2027-03-08, for Syawal 1448.
      No decision is recorded yet for Ramadan 1448.

      Preparations due:
      - First tarawih (evening of 1 Ramadan 1448)
      - Raya (1 Syawal 1448)

      Bookings that must hold two or more dates:
      - First tarawih (evening of 1 Ramadan 1448)
        Hold 2 evenings: Sat 2027-02-06 and Sun 2027-02-07.
      - Khatam (30 Ramadan 1448)
        Hold 2 days: Mon 2027-03-08 and Tue 2027-03-09.
      - Raya (1 Syawal 1448)
        Hold 3 days: Mon 2027-03-08 to Wed 2027-03-10.

      """

    expect output_of("announce Syawal-1448 2027-03-08 --today 2027-03-07") == """
      Changed notices:
      - Start of Ramadan 1448
        Not final: not announced, but no date other than Sun 2027-02-07 is possible.
      - Start of Syawal 1448
        Final: Mon 2027-03-08, beginning at sunset on Sun 2027-03-07.
        The projection had Wed 2027-03-10.
      - First tarawih (evening of 1 Ramadan 1448)
        Not final: the evening of Sat 2027-02-06.
        Projected for Sun 2027-02-07, which is ruled out.
        Prepare from Sat 2027-01-30.
        Release Sun 2027-02-07.
      - Khatam (30 Ramadan 1448)
        Not final: not held, as the month has 29 days.
        Projected for Tue 2027-03-09, which is ruled out.
        Release Mon 2027-03-08 and Tue 2027-03-09.
      - Raya (1 Syawal 1448)
        Final: Mon 2027-03-08.
        Prepare from Sat 2027-02-06.
        Release Tue 2027-03-09 and Wed 2027-03-10.

      Next observation: the evening of Mon 2027-04-05, for Zulkaedah 1448.

      Preparations due:
      - Raya (1 Syawal 1448)

      Bookings that must hold two or more dates: none.

      """

    expect output_of("months --today 2027-03-07") == """
      Month         State      First day       Projected
      Syaaban 1448  final      Sat 2027-01-09  Sat 2027-01-09
      Ramadan 1448  not final  Sun 2027-02-07  Mon 2027-02-08
      Syawal 1448   final      Mon 2027-03-08  Wed 2027-03-10

      """

    expect output_of("withdraw Syawal-1448 --reason Mistyped --today 2027-03-07") == """
      Changed notices:
      - Start of Ramadan 1448
        Not final: no longer certain.
      - Start of Syawal 1448
        Not final: no longer certain.
      - First tarawih (evening of 1 Ramadan 1448)
        Not final: the evening of Sat 2027-02-06 or Sun 2027-02-07.
        Projected for Sun 2027-02-07.
        Prepare from Sat 2027-01-30.
        Also hold Sun 2027-02-07.
      - Khatam (30 Ramadan 1448)
        Not final: Mon 2027-03-08 or Tue 2027-03-09, if the month has 30 days.
        Projected for Tue 2027-03-09.
        Also hold Mon 2027-03-08 and Tue 2027-03-09.
      - Raya (1 Syawal 1448)
        Not final: Mon 2027-03-08 to Wed 2027-03-10.
        Projected for Wed 2027-03-10.
        Prepare from Sat 2027-02-06.
        Also hold Tue 2027-03-09 and Wed 2027-03-10.

      Next observation: the evening of Sun 2027-03-07 or Mon 2027-03-08, for Syawal 1448.
      No decision is recorded yet for Ramadan 1448.

      Preparations due:
      - Raya (1 Syawal 1448)

      Bookings that must hold two or more dates:
      - Khatam (30 Ramadan 1448)
        Hold 2 days: Mon 2027-03-08 and Tue 2027-03-09.
      - Raya (1 Syawal 1448)
        Hold 3 days: Mon 2027-03-08 to Wed 2027-03-10.

      """
  })
}

test "the history gives a corrected month's sources and the reason, with their dates"
    with scenarios {
  saved = """
    \{
      "history": [
        \{
          "entered_on": "2027-01-08",
          "action": \{"announced": \{"month": "Syaaban 1448", "first_day": "2027-01-09"}}
        },
        \{
          "entered_on": "2027-02-06",
          "action": \{"announced": \{"month": "Ramadan 1448", "first_day": "2027-02-07", "source": "Radio"}}
        },
        \{
          "entered_on": "2027-02-07",
          "action": \{"withdrawn": \{"month": "Ramadan 1448", "reason": "It was not seen"}}
        },
        \{
          "entered_on": "2027-02-07",
          "action": \{"announced": \{"month": "Ramadan 1448", "first_day": "2027-02-08", "source": "Keeper of the Rulers' Seal"}}
        }
      ],
      "events": [],
      "projection": []
    }
    """

  with_tool(() => {
    write_file("office.json", saved)
    expect output_of("history --book office.json --today 2027-02-10") == """
      Entered     Month         Decision               Note
      2027-01-08  Syaaban 1448  starts Sat 2027-01-09
      2027-02-06  Ramadan 1448  starts Sun 2027-02-07  Radio
      2027-02-07  Ramadan 1448  withdrawn              It was not seen
      2027-02-07  Ramadan 1448  starts Mon 2027-02-08  Keeper of the Rulers' Seal

      """
  })
}
