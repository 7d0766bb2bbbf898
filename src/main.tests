// These tests run the real main on a simulated machine.
import server/scenarios {
  CommandResult, check_all_or_nothing, check_concurrent, move_clock, read_file, run_command,
  write_file,
}

// It's noon in Malaysia on 2027-01-09, the first day of Syaaban 1448.
fn with_tool(scene: fn()) {
  scenarios.run(main, autostart: false, () => {
    set_clock("2027-01-09T12:00:00+08:00")
    scene()
  })
}

fn set_clock(moment: Str) {
  move_clock((time.parse(moment) else panic("that's a time")) - Clock.now())
}

// Runs a command that has to succeed, and returns what it prints.
fn output_of(command: Str) -> Text {
  result = run_command(command)
  expect (result.exit_code, result.stderr) == (0, "")
  result.stdout
}

// Runs a command that has to fail with this message, and leave the book as it was.
fn expect_refusal(command: Str, message: Str, exit_code: Int = 1) {
  before = read_file("crescent.json")
  expect run_command(command) == CommandResult { exit_code, stderr: "crescent: {message}\n" }
  expect read_file("crescent.json") == before
}

test "announcements are kept in order, once each, with Malaysia's date" with scenarios {
  with_tool(() => {
    _ = output_of("announce Syaaban-1448 2027-01-09")
    set_clock("2027-02-07T00:30:00+08:00")
    _ = output_of("announce 1448-09 2027-02-08 --source 'Keeper of the Seal'")
    _ = output_of("announce 1448-09 2027-02-08")
    expect output_of("history") == """
      Entered     Month         Decision               Note
      2027-01-09  Syaaban 1448  starts Sat 2027-01-09
      2027-02-07  Ramadan 1448  starts Mon 2027-02-08  Keeper of the Seal

      """
  })
}

test "an announcement that contradicts the history is refused" with scenarios {
  with_tool(() => {
    _ = output_of("announce Syaaban-1448 2027-01-09")
    expect_refusal(
      "announce Ramadan-1448 2027-02-09",
      "Ramadan 1448 can't start on Tue 2027-02-09: months have 29 or 30 days, "
        + "so the other starts allow only Sun 2027-02-07 or Mon 2027-02-08",
    )
    expect_refusal(
      "announce Syaaban-1448 2027-01-10",
      "Syaaban 1448 is already announced to start on Sat 2027-01-09",
    )
  })
}

test "a missing book is reported, and --book names another" with scenarios {
  with_tool(() => {
    expect output_of("--book other.json announce 1448-08 2027-01-09")
      .starts_with("Started a new book.")
    expect output_of("history --book other.json").contains("Syaaban 1448")
    expect_refusal("history", "crescent.json: no such file or folder", exit_code: 2)
  })
}

test "a damaged book is never saved over" with scenarios {
  with_tool(() => {
    _ = output_of("announce Syaaban-1448 2027-01-09")
    _ = output_of("announce Ramadan-1448 2027-02-08")
    good = read_file("crescent.json") else panic("it was saved")
    damaged = each(
      "",
      good.first_bytes(60),
      good.replace("02-08", "02-18"),
      good.replace("02-08", "01-09").replace("Ramadan", "Syaaban"),
    )

    write_file("crescent.json", damaged)
    result = run_command("announce Syawal-1448 2027-03-10")
    expect result.exit_code == 2 and result.stderr.starts_with("crescent: the book is damaged: ")
    expect read_file("crescent.json") == damaged
  })
}

table Writer  | arguments: Str {
  short_month | "announce Ramadan-1448 2027-02-07"
  long_month  | "announce Ramadan-1448 2027-02-08"
  later_month | "announce Syawal-1448 2027-03-10"
}

const readers: List<Text> = ["history"]

test "two commands at once act as if one ran after the other" (first: Writer, second: Writer)
    with scenarios {
  with_tool(() => {
    _ = output_of("announce Syaaban-1448 2027-01-09")
    check_concurrent(first.arguments, second.arguments, reads: readers)
  })
}

test "whatever fails, the book is the old one or the new one" with scenarios {
  with_tool(() => {
    _ = output_of("announce Syaaban-1448 2027-01-09")
    check_all_or_nothing("announce Ramadan-1448 2027-02-08", reads: readers)
  })
}
