// Recording a decision by its date, and the notices that it changes.
import time
import server/scenarios
import ../main {
  announce_syaaban, expect_refusal, given, load_events, output_of, set_clock, start_usual_book,
  with_tool,
}

test "announcements are kept in order, once each, with Malaysia's date" with scenarios {
  with_tool(() => {
    announce_syaaban()
    set_clock("2027-02-07T00:30:00+08:00")
    given("announce 1448-09 2027-02-08 --source 'Keeper of the Seal'")
    given("announce 1448-09 2027-02-08")
    expect output_of("history") == """
      Entered     Month         Decision               Note
      2027-01-09  Syaaban 1448  starts Sat 2027-01-09
      2027-02-07  Ramadan 1448  starts Mon 2027-02-08  Keeper of the Seal

      """
  })
}

test "an announcement that contradicts the history is refused" with scenarios {
  with_tool(() => {
    announce_syaaban()
    expect_refusal(
      "announce Ramadan-1448 2027-02-09",
      "Ramadan 1448 can't start on Tue 2027-02-09: months have 29 or 30 days, "
        + "so the other starts allow only Sun 2027-02-07 or Mon 2027-02-08",
    )
    expect_refusal(
      "announce Syaaban-1448 2027-01-10",
      "Syaaban 1448 is already announced to start on Sat 2027-01-09. If that's wrong, withdraw it first",
    )
  })
}

test "an announcement prints the notices that it changes, once" with scenarios {
  with_tool(() => {
    start_usual_book()
    given("announce Ramadan-1448 2027-02-08")
    set_clock("2027-03-08T20:00:00+08:00")
    outstanding = """
      Next observation: the evening of Tue 2027-04-06, for Zulkaedah 1448.

      Preparations due:
      - Open house (1 Syawal 1448)

      Bookings that must hold two or more dates: none.

      """

    expect output_of("announce Syawal-1448 2027-03-09") == """
      Changed notices:
      - Start of Syawal 1448
        Final: Tue 2027-03-09, beginning at sunset on Mon 2027-03-08.
      - Khatam (30 Ramadan 1448)
        Final: not held, as the month has 29 days.
        Release Tue 2027-03-09.
      - Open house (1 Syawal 1448)
        Final: Tue 2027-03-09.
        Prepare from Sun 2027-02-07.
        Release Wed 2027-03-10.

      {outstanding}
      """
    expect output_of("announce Syawal-1448 2027-03-09") == "Changed notices: none.\n\n{outstanding}"
  })
}

test "a start that only arithmetic settles gets a notice, but isn't final" with scenarios {
  with_tool(() => {
    start_usual_book()
    output = output_of("announce Syawal-1448 2027-03-10")
    expect output.contains(
      "- Start of Ramadan 1448\n"
        + "  Not final: not announced, but no date other than Mon 2027-02-08 is possible.\n"
    )
    expect output.contains(
      "(evening of 1 Ramadan 1448)\n  Not final: the evening of Sun 2027-02-07.\n"
    )
    expect output.contains("Release Mon 2027-03-08 and Tue 2027-03-09.")
    expect output_of("announce Ramadan-1448 2027-02-08")
      .contains("Final: the evening of Sun 2027-02-07.\n")
  })
}

// This counts days by hand, and shares no code with the program.
test "each evening ends up on its civil day, whatever the committee decides" with scenarios {
  lengths = [each(29, 30), each(29, 30)]
  var start = time.Date.of(2027, 12, 29) else panic("that's a date")
  with_tool(() => {
    var nights = List<Text>(), expected = List<(Text, time.Date?)>()
    for index, month in ["Zulkaedah 1449", "Zulhijah 1449"] {
      given("announce '{month}' {start}")
      for day in 1..=30 {
        nights.push("Night,{day} {month},evening,0")
        evening = if day <= lengths[index] { start.plus_days(day - 2) } else { none }
        expected.push(("- Night (evening of {day} {month})", evening))
      }

      start = start.plus_days(lengths[index]) else panic("that's a date")
    }

    load_events(nights)
    given("announce Muharam-1450 {start}")
    status = output_of("status")
    lines = status.lines()
    for index, (heading, evening) in expected {
      expect lines[1 + 2 * index] == heading
      notice = lines[2 + 2 * index]
      match evening {
        some(date) =>
          expect notice.starts_with("  Final: the evening of ") and notice.ends_with(" {date}.")
        none => expect notice == "  Final: not held, as the month has 29 days."
      }
    }
  })
}
