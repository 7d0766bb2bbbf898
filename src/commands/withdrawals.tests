// Taking back a mistaken announcement.
import server/scenarios
import ../main {
  expect_refusal, given, output_of, start_book_with_raya, start_usual_book, with_tool,
}

test "a withdrawal reopens dates, and the history keeps the mistake" with scenarios {
  with_tool(() => {
    start_usual_book()
    given("announce Ramadan-1448 2027-02-07")
    expect output_of("withdraw Ramadan-1448 --reason mistyped").starts_with("""
      Changed notices:
      - Start of Ramadan 1448
        Not final: no longer certain.
      - First tarawih (evening of 1 Ramadan 1448)
        Not final: the evening of Sat 2027-02-06 or Sun 2027-02-07.
        Prepare from Sat 2027-01-30.
        Also hold Sun 2027-02-07.

      """)

    expect_refusal(
      "withdraw Ramadan-1448 --reason again",
      "Ramadan 1448 has no announcement to withdraw",
    )
    given("announce Ramadan-1448 2027-02-08")
    expect output_of("history") == """
      Entered     Month         Decision               Note
      2027-01-09  Syaaban 1448  starts Sat 2027-01-09
      2027-01-09  Ramadan 1448  starts Sun 2027-02-07
      2027-01-09  Ramadan 1448  withdrawn              mistyped
      2027-01-09  Ramadan 1448  starts Mon 2027-02-08

      """
  })
}

test "withdrawing the only announcement releases no date" with scenarios {
  with_tool(() => {
    start_usual_book()
    output = output_of("withdraw Syaaban-1448 --reason mistyped")
    expect output.count("no dates until") == 3 and not output.contains("Release")
  })
}

test "a withdrawal says to check the next month, if that's announced" with scenarios {
  changed = """
    Changed notices:
    - Start of Ramadan 1448
      Not final: no longer certain.
      Check Syawal 1448 too: it's still announced for Tue 2027-03-09, which may have been counted from this month.

    """

  outstanding = """
    Next observation: the evening of Tue 2027-04-06, for Zulkaedah 1448.

    Preparations due: none.

    Bookings that must hold two or more dates: none.

    """

  with_tool(() => {
    start_book_with_raya()
    given("announce Ramadan-1448 seen")
    given("announce Syawal-1448 {each("not-seen", "2027-03-09")}")
    expect output_of("withdraw Ramadan-1448 --reason 'It was not seen' --today 2027-03-08")
      == "{changed}\n{outstanding}"
    expect output_of("changes") == "From the withdrawal of Ramadan 1448.\n\n{changed}"
    expect output_of("withdraw Syaaban-1448 --reason 'To be checked' --today 2027-03-08")
      == "Changed notices:\n- Start of Syaaban 1448\n  Not final: no longer certain.\n\n{outstanding}"
    expect output_of("status").contains("- Raya (1 Syawal 1448)\n  Final: Tue 2027-03-09.\n")
  })
}
