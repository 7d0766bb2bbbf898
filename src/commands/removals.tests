// The dates that are released when a new sheet drops, moves or renames an event.
import server/scenarios
import ../main { announce_syaaban, given, load_events, output_of, with_tool, write_events }

// Replaces the rows `was` with `now`, and returns the lines that release dates.
fn releases(was: [Text], now: [Text], today: Str = "2027-01-09") -> List<Text> {
  load_events(was.map(row => "{row},0"))
  write_events(now.map(row => "{row},0"))
  output = output_of("events events.csv --today {today}")
  output.lines().filter_map(line => line.strip_prefix("  Release ").map(dates => "{dates}"))
}

test "a removed event keeps the dates of events that are like it" with scenarios {
  with_tool(() => {
    given("announce Ramadan-1448 2027-02-08")
    first = "Talk,1 Syawal 1448,daytime"
    second = "Talk,2 Syawal 1448,daytime"
    both_days = "Tue 2027-03-09 and Wed 2027-03-10."
    expect releases([first], []) == [both_days]
    expect releases([first], [second]) == ["Tue 2027-03-09."]
    expect releases([first], ["Lecture,1 Syawal 1448,daytime"]).is_empty()
    expect releases([first], [second, "Talk,last Ramadan 1448,daytime"]).is_empty()

    // Civil dates are compared, whether daytime or evening.
    expect releases([first], ["Talk,1 Syawal 1448,evening"]) == ["Wed 2027-03-10."]
    expect releases([first], ["Talk,2 Syawal 1448,evening"]).is_empty()

    // An event of the same name counts even if it was already listed.
    expect releases([first, second], [second]) == ["Tue 2027-03-09."]

    // These are other events.
    expect releases([first], ["Lecture,1 Syawal 1448,evening"]) == [both_days]
    expect releases([first], ["Lecture,2 Syawal 1448,daytime"]) == [both_days]
    expect releases([first, "Tent,1 Syawal 1448,daytime"], [first]) == [both_days]
  })
}

test "talks that each move a day later release no date of either" with scenarios {
  with_tool(() => {
    given("announce Ramadan-1448 2027-02-08")
    talks = [1, 2, 3].map(day => "Talk,{day} Syawal 1448,daytime")
    expect releases(talks[..2], talks[1..]) == ["Tue 2027-03-09."]
  })
}

test "a removed event releases nothing if it had no dates, or all have passed" with scenarios {
  with_tool(() => {
    first = "Talk,1 Syawal 1448,daytime"
    thirtieth = "Talk,30 Ramadan 1448,daytime"
    expect releases([first], []).is_empty()

    given("announce Ramadan-1448 2027-02-08")
    expect releases([thirtieth], []) == ["Tue 2027-03-09."]
    expect releases([first], [], today: "2027-03-10") == ["Tue 2027-03-09 and Wed 2027-03-10."]
    expect releases([first], [], today: "2027-03-11").is_empty()

    // It's the event's latest date that counts, and not the latest one that's released.
    expect releases([first], ["Talk,2 Syawal 1448,daytime"], today: "2027-03-10")
      == ["Tue 2027-03-09."]

    given("announce Syawal-1448 2027-03-09")
    expect releases([thirtieth], []).is_empty()
    expect releases([first], [thirtieth]) == ["Tue 2027-03-09."]
  })
}

test "a run takes over the dates of the rows that it replaces" with scenarios {
  with_tool(() => {
    announce_syaaban()
    nights = List.filled_by(30, index => "Tarawih,{index + 1} Ramadan 1448,evening")
    run = "Tarawih,1 to last Ramadan 1448,evening"
    expect releases(nights, [run]).is_empty()
    expect releases([run], ["Terawih,1 to 30 Ramadan 1448,evening"]).is_empty()

    // Under another name, it has to be the same at both ends.
    other = each("1", "last", "1 to 29", "2 to last")
    expect releases([run], ["Terawih,{other} Ramadan 1448,evening"])
      == ["Sat 2027-02-06 to Mon 2027-03-08."]
  })
}

test "a moved event keeps its dates when its name gains a space that can't be seen" with scenarios {
  with_tool(() => {
    announce_syaaban()
    load_events([
      "Raya,1 Syawal 1448,daytime,0",
      "Open house,10 Syawal 1448,daytime,0",
      "Talk,20 Syawal 1448,daytime,0",
    ])
    write_events([
      "Raya\u{a0},2 Syawal 1448,daytime,0",
      "Open\u{200b}house,9 Syawal 1448,daytime,0",
      "Talks,21 Syawal 1448,daytime,0",
    ])
    expect output_of("events events.csv --today 2027-01-31") == """
      Changed notices:
      - Raya (1 Syawal 1448)
        Removed from the events.
        Release Mon 2027-03-08.
      - Raya\u{a0} (2 Syawal 1448)
        Not final: Tue 2027-03-09 to Thu 2027-03-11.
      - Open\u{200b}house (9 Syawal 1448)
        Not final: Tue 2027-03-16 to Thu 2027-03-18.
      - Open house (10 Syawal 1448)
        Removed from the events.
        Release Fri 2027-03-19.
      - Talk (20 Syawal 1448)
        Removed from the events.
        Release Sat 2027-03-27 to Mon 2027-03-29.
      - Talks (21 Syawal 1448)
        Not final: Sun 2027-03-28 to Tue 2027-03-30.

      Next observation: the evening of Sat 2027-02-06, for Ramadan 1448.

      Preparations due: none.

      Bookings that must hold two or more dates:
      - Raya\u{a0} (2 Syawal 1448)
        Hold 3 days: Tue 2027-03-09 to Thu 2027-03-11.
      - Open\u{200b}house (9 Syawal 1448)
        Hold 3 days: Tue 2027-03-16 to Thu 2027-03-18.
      - Talks (21 Syawal 1448)
        Hold 3 days: Sun 2027-03-28 to Tue 2027-03-30.

      """
  })
}
