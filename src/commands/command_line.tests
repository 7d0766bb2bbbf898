// The options, and the day that a command takes for today.
import server/scenarios { read_file, run_command }
import ../main { announce_syaaban, given, output_of, set_clock, with_tool }

test "a wrong command line records nothing" with scenarios {
  with_tool(() => {
    announce_syaaban()
    before = read_file("crescent.json")
    result = run_command(
      each(
        "announce Ramadan-1448",
        "announce Ramadan-1448 2027-02-30",
        "announce Ramadan-1448 2027-02-08 --source 'Two\nlines'",
        "withdraw Syaaban-1448",
        "withdraw Syaaban-1448 --reason ' '",
      )
    )

    expect (result.exit_code, result.stdout) == (2, "")
    expect read_file("crescent.json") == before
  })
}

test "today turns at midnight in Malaysia, and --today stamps no entry" with scenarios {
  with_tool(() => {
    announce_syaaban()
    set_clock("2027-02-06T23:59:00+08:00")
    expect output_of("status").contains("the evening of Sat 2027-02-06, for Ramadan 1448.\n\n")
    set_clock("2027-02-07T00:01:00+08:00")
    expect output_of("status").contains("No decision is recorded yet for Ramadan 1448.\n")

    given("announce Ramadan-1448 2027-02-08 --today 2030-01-01")
    given("withdraw Ramadan-1448 --reason mistyped --today 2030-01-01")
    expect output_of("history").count("\n2027-02-07  Ramadan 1448") == 2
  })
}
