// These tests run the real main on a simulated machine.
import server/scenarios { CommandResult, move_clock, read_file, run_command, write_file }

pub const usual_events: List<Text> = [
  "Open house,1 Syawal 1448,daytime,30",
  "First tarawih,1 Ramadan 1448,evening,7",
  "Khatam,30 Ramadan 1448,daytime,0",
]

pub const usual_projection: List<Text> = [
  "Syaaban 1448,2027-01-09",
  "Ramadan 1448,2027-02-08",
  "Syawal 1448,2027-03-10",
]

pub const no_changes = "Changed notices: none.\n"

// It's noon in Malaysia on 2027-01-09, the first day of Syaaban 1448. There's no book yet, but
// events.csv and projection.csv have the usual rows.
pub fn with_tool(scene: fn()) {
  scenarios.run(
    main,
    autostart: false,
    files: [
      ("events.csv", events_sheet(usual_events)),
      ("projection.csv", projection_sheet(usual_projection)),
    ],
    () => {
      set_clock("2027-01-09T12:00:00+08:00")
      scene()
    },
  )
}

pub fn set_clock(moment: Str) {
  move_clock((time.parse(moment) else panic("that's a time")) - Clock.now())
}

// Runs a command that has to succeed, and returns what it prints.
pub fn output_of(command: Str) -> Text {
  result = run_command(command)
  expect (result.exit_code, result.stderr) == (0, "")
  result.stdout
}

// Runs a command that has to succeed, to set the scene for a test.
pub fn given(command: Str) { _ = output_of(command) }

// Runs a command that has to fail with this message, and leave the book as it was.
pub fn expect_refusal(command: Str, message: Str, exit_code: Int = 1) {
  before = read_file("crescent.json")
  expect run_command(command) == CommandResult { exit_code, stderr: "crescent: {message}\n" }
  expect read_file("crescent.json") == before
}

pub fn saved_book() -> Text { read_file("crescent.json") else panic("it was saved") }

fn events_sheet(rows: [Text]) -> Text { "name,date,time,preparation_days\n{rows.join("\n")}" }
fn projection_sheet(rows: [Text]) -> Text { "month,first_day\n{rows.join("\n")}" }

pub fn write_events(rows: [Text]) { write_file("events.csv", events_sheet(rows)) }
pub fn write_projection(rows: [Text]) { write_file("projection.csv", projection_sheet(rows)) }

pub fn load_events(rows: [Text]) {
  write_events(rows)
  given("events events.csv")
}

pub fn load_projection(rows: [Text]) {
  write_projection(rows)
  given("project projection.csv")
}

pub fn announce_syaaban() { given("announce Syaaban-1448 2027-01-09") }

pub fn start_usual_book() {
  load_events(usual_events)
  announce_syaaban()
}

pub fn start_book_with_raya() {
  announce_syaaban()
  load_events(["Raya,1 Syawal 1448,daytime,0"])
}

test "today turns at midnight in Malaysia, and --today stamps no entry" with scenarios {
  with_tool(() => {
    announce_syaaban()
    set_clock("2027-02-06T23:59:00+08:00")
    expect output_of("status").contains("the evening of Sat 2027-02-06, for Ramadan 1448.\n\n")
    set_clock("2027-02-07T00:01:00+08:00")
    expect output_of("status").contains("No decision is recorded yet for Ramadan 1448.\n")

    given("announce Ramadan-1448 2027-02-08 --today 2030-01-01")
    given("withdraw Ramadan-1448 --reason mistyped --today 2030-01-01")
    expect output_of("history").count("\n2027-02-07  Ramadan 1448") == 2
  })
}

test "a wrong command line records nothing" with scenarios {
  with_tool(() => {
    announce_syaaban()
    before = read_file("crescent.json")
    result = run_command(
      each(
        "announce Ramadan-1448",
        "announce Ramadan-1448 2027-02-30",
        "announce Ramadan-1448 2027-02-08 --source 'Two\nlines'",
        "withdraw Syaaban-1448",
        "withdraw Syaaban-1448 --reason ' '",
      )
    )

    expect (result.exit_code, result.stdout) == (2, "")
    expect read_file("crescent.json") == before
  })
}

test "status gives each event's dates, in order" with scenarios {
  with_tool(() => {
    load_events(usual_events)
    expect output_of("status").count("no dates until an announcement is recorded") == 3
    announce_syaaban()
    expect output_of("status") == """
      Notices:
      - First tarawih (evening of 1 Ramadan 1448)
        Not final: the evening of Sat 2027-02-06 or Sun 2027-02-07.
        Prepare from Sat 2027-01-30.
      - Khatam (30 Ramadan 1448)
        Not final: Mon 2027-03-08 or Tue 2027-03-09, if the month has 30 days.
      - Open house (1 Syawal 1448)
        Not final: Mon 2027-03-08 to Wed 2027-03-10.
        Prepare from Sat 2027-02-06.

      Next observation: the evening of Sat 2027-02-06, for Ramadan 1448.

      Preparations due: none.

      Bookings that must hold two or more dates:
      - First tarawih (evening of 1 Ramadan 1448)
        Hold 2 evenings: Sat 2027-02-06 and Sun 2027-02-07.
      - Khatam (30 Ramadan 1448)
        Hold 2 days: Mon 2027-03-08 and Tue 2027-03-09.
      - Open house (1 Syawal 1448)
        Hold 3 days: Mon 2027-03-08 to Wed 2027-03-10.

      """
  })
}

test "an event on the last day is listed where it happens" with scenarios {
  (syawal, order) = each(
    ("2027-03-09", ["Tarawih", "Khatam", "Bubur"]),
    ("2027-03-10", ["Khatam", "Tarawih", "Bubur"]),
  )

  with_tool(() => {
    load_events([
      "Khatam,29 Ramadan 1448,daytime,0",
      "Bubur,30 Ramadan 1448,daytime,0",
      "Tarawih,last Ramadan 1448,evening,0",
    ])
    given("announce Ramadan-1448 2027-02-08")
    given("announce Syawal-1448 {syawal}")
    status = output_of("status")
    expect status.lines().filter_map(line => line.strip_prefix("- ")?.cut(' ').0) == order
  })
}

test "an observation that passes with no decision is pointed out" with scenarios {
  with_tool(() => {
    announce_syaaban()
    expect output_of("status --today 2027-02-06").contains("Sat 2027-02-06, for Ramadan 1448.\n\n")
    expect output_of("status --today 2027-02-07").contains(
      "Next observation: the evening of Sun 2027-03-07 or Mon 2027-03-08, for Syawal 1448.\n"
        + "No decision is recorded yet for Ramadan 1448.\n"
    )
    expect output_of("status --today 2027-03-09").contains("yet for Ramadan 1448 to Syawal 1448.\n")
  })
}

test "a start that's announced ahead doesn't hide an earlier observation" with scenarios {
  with_tool(() => {
    expect output_of("announce Syawal-1448 2027-03-10")
      .contains("the evening of Thu 2027-01-07 to Sun 2027-01-10, for Syaaban 1448.\n\n")
    expect output_of("status --today 2027-01-11")
      .contains("the evening of Sat 2027-02-06 to Mon 2027-02-08, for Ramadan 1448.\n\n")
  })
}

test "a preparation and a booking are listed until the event's latest date" with scenarios {
  with_tool(() => {
    start_usual_book()
    (today, is_due, is_held) = each(
      ("2027-01-29", false, true),
      ("2027-01-30", true, true),
      ("2027-02-07", true, true),
      ("2027-02-08", false, false),
    )

    output = output_of("status --today {today}")
    expect output.contains("Preparations due:\n- First tarawih") == is_due
    expect output.contains("two or more dates:\n- First tarawih") == is_held
  })
}

test "dates at the ends of both calendars are reported" with scenarios {
  with_tool(() => {
    load_events(["A,1 0001-01,evening,3652424", "Z,last 9999-12,daytime,1"])
    given("announce {each("0001-01", "9999-12")} {each("0000-01-01", "9999-12-31")}")
    expect output_of("status --today {each("0000-01-01", "9999-12-31")}")
      .contains("Prepare from a day before the year 0.")
  })
}
