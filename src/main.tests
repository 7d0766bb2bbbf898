// Runs the real main on a simulated machine. The tests that use these helpers are in src/commands/,
// which has a file for each subject.
import server/scenarios { CommandResult, move_clock, read_file, run_command, write_file }

pub const usual_events: List<Text> = [
  "Open house,1 Syawal 1448,daytime,30",
  "First tarawih,1 Ramadan 1448,evening,7",
  "Khatam,30 Ramadan 1448,daytime,0",
]

pub const usual_projection: List<Text> = [
  "Syaaban 1448,2027-01-09",
  "Ramadan 1448,2027-02-08",
  "Syawal 1448,2027-03-10",
]

pub const no_changes = "Changed notices: none.\n"

// It's noon in Malaysia on 2027-01-09, the first day of Syaaban 1448. There's no book yet, but
// events.csv and projection.csv have the usual rows.
pub fn with_tool(scene: fn()) {
  scenarios.run(
    main,
    autostart: false,
    files: [
      ("events.csv", events_sheet(usual_events)),
      ("projection.csv", projection_sheet(usual_projection)),
    ],
    () => {
      set_clock("2027-01-09T12:00:00+08:00")
      scene()
    },
  )
}

pub fn set_clock(moment: Str) {
  move_clock((time.parse(moment) else panic("that's a time")) - Clock.now())
}

// Runs a command that has to succeed, and returns what it prints.
pub fn output_of(command: Str) -> Text {
  result = run_command(command)
  expect (result.exit_code, result.stderr) == (0, "")
  result.stdout
}

// Runs a command that has to succeed, to set the scene for a test.
pub fn given(command: Str) { _ = output_of(command) }

// Runs a command that has to fail with this message, and leave the book as it was.
pub fn expect_refusal(command: Str, message: Str, exit_code: Int = 1) {
  before = read_file("crescent.json")
  expect run_command(command) == CommandResult { exit_code, stderr: "crescent: {message}\n" }
  expect read_file("crescent.json") == before
}

pub fn saved_book() -> Text { read_file("crescent.json") else panic("it was saved") }

fn events_sheet(rows: [Text]) -> Text { "name,date,time,preparation_days\n{rows.join("\n")}" }
fn projection_sheet(rows: [Text]) -> Text { "month,first_day\n{rows.join("\n")}" }

pub fn write_events(rows: [Text]) { write_file("events.csv", events_sheet(rows)) }
pub fn write_projection(rows: [Text]) { write_file("projection.csv", projection_sheet(rows)) }

pub fn load_events(rows: [Text]) {
  write_events(rows)
  given("events events.csv")
}

pub fn load_projection(rows: [Text]) {
  write_projection(rows)
  given("project projection.csv")
}

pub fn announce_syaaban() { given("announce Syaaban-1448 2027-01-09") }

pub fn start_usual_book() {
  load_events(usual_events)
  announce_syaaban()
}

pub fn start_book_with_raya() {
  announce_syaaban()
  load_events(["Raya,1 Syawal 1448,daytime,0"])
}
