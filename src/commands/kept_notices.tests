// The changed notices that the book keeps, and `changes` prints again.
import server/scenarios { read_file, run_command, write_file }
import ../main {
  announce_syaaban, given, load_events, load_projection, no_changes, output_of, usual_events,
  usual_projection, with_tool, write_events, write_projection,
}

// This was saved by a version that kept no changed notices.
const older_book = """
  \{
    "history": [
      \{
        "entered_on": "2027-01-09",
        "action": \{"announced": \{"month": "Syaaban 1448", "first_day": "2027-01-09"}}
      }
    ],
    "events": [
      \{"name": "First tarawih", "date": "1 Ramadan 1448", "time": "evening", "preparation_days": 7},
      \{"name": "Nuzul lecture", "date": "17 Ramadan 1448", "time": "evening", "preparation_days": 0},
      \{"name": "Last iftar supplies", "date": "last Ramadan 1448", "time": "daytime", "preparation_days": 3},
      \{"name": "Raya open house", "date": "1 Syawal 1448", "time": "daytime", "preparation_days": 30},
      \{"name": "Raya tent", "date": "1 Syawal 1448", "time": "daytime", "preparation_days": 0}
    ],
    "projection": []
  }
  """

test "changes prints an announcement's notices again, even after a repeat" with scenarios {
  changed = """
    Changed notices:
    - Start of Ramadan 1448
      Final: Mon 2027-02-08, beginning at sunset on Sun 2027-02-07.
    - First tarawih (evening of 1 Ramadan 1448)
      Final: the evening of Sun 2027-02-07.
      Prepare from Sun 2027-01-31.
      Release Sat 2027-02-06.
    - Nuzul lecture (evening of 17 Ramadan 1448)
      Final: the evening of Tue 2027-02-23.
      Release Mon 2027-02-22.
    - Last iftar supplies (last Ramadan 1448)
      Not final: Mon 2027-03-08 or Tue 2027-03-09.
      Prepare from Fri 2027-03-05.
      Release Sun 2027-03-07.
    - Raya open house (1 Syawal 1448)
      Not final: Tue 2027-03-09 or Wed 2027-03-10.
      Prepare from Sun 2027-02-07.
      Release Mon 2027-03-08.
    - Raya tent (1 Syawal 1448)
      Not final: Tue 2027-03-09 or Wed 2027-03-10.
      Release Mon 2027-03-08.

    """

  outstanding = """
    Next observation: the evening of Mon 2027-03-08, for Syawal 1448.

    Preparations due:
    - First tarawih (evening of 1 Ramadan 1448)

    Bookings that must hold two or more dates:
    - Last iftar supplies (last Ramadan 1448)
      Hold 2 days: Mon 2027-03-08 and Tue 2027-03-09.
    - Raya open house (1 Syawal 1448)
      Hold 2 days: Tue 2027-03-09 and Wed 2027-03-10.
    - Raya tent (1 Syawal 1448)
      Hold 2 days: Tue 2027-03-09 and Wed 2027-03-10.

    """

  with_tool(() => {
    write_file("crescent.json", older_book)
    expect output_of("changes --today 2027-02-06") == no_changes
    expect read_file("crescent.json") == older_book

    announce = "announce Ramadan-1448 2027-02-08 --today 2027-02-06"
    expect output_of(announce) == "{changed}\n{outstanding}"
    expect output_of(announce) == "{no_changes}\n{outstanding}"
    expect output_of("changes --today 2027-02-06")
      == "From the announcement of Ramadan 1448.\n\n{changed}"
  })
}

test "only a command that has changed notices replaces the kept ones" with scenarios {
  with_tool(() => {
    load_projection(usual_projection)
    expect output_of("changes") == no_changes

    announce_syaaban()
    kept = output_of("changes")
    expect kept.starts_with(
      "From the announcement of Syaaban 1448.\n\nChanged notices:\n- Start of"
    )

    // With no events, another projection is saved, but changes no notice.
    write_projection(usual_projection.map(row => row.replace("03-10", "03-09")))
    expect output_of("project projection.csv").starts_with(no_changes)
    expect run_command("announce Ramadan-1448 2027-02-09").exit_code == 1
    expect run_command("events projection.csv").exit_code == 1
    expect output_of("changes") == kept

    given("withdraw Syaaban-1448 --reason mistyped")
    expect output_of("changes") == """
      From the withdrawal of Syaaban 1448.

      Changed notices:
      - Start of Syaaban 1448
        Not final: no longer certain.

      """

    load_events(usual_events)
    expect output_of("changes").starts_with("From the events sheet.\n\nChanged notices:\n- First")
    load_projection(usual_projection)
    expect output_of("changes").starts_with("From the projection.\n\nChanged notices:\n- Khatam")
  })
}

test "removed events release their dates, and changes gives them months later" with scenarios {
  changed = """
    Changed notices:
    - First tarawih (evening of 1 Ramadan 1448)
      Removed from the events.
    - Nuzul lecture (evening of 17 Ramadan 1448)
      Removed from the events.
      Release Tue 2027-02-23.
    - Last iftar (last Ramadan 1448)
      Not final: Mon 2027-03-08 or Tue 2027-03-09.
      Prepare from Fri 2027-03-05.
    - Last iftar supplies (last Ramadan 1448)
      Removed from the events.
    - Raya open house (1 Syawal 1448)
      Removed from the events.
      Release Tue 2027-03-09.
    - Raya tent (1 Syawal 1448)
      Removed from the events.
      Release Tue 2027-03-09 and Wed 2027-03-10.
    - Raya open house (2 Syawal 1448)
      Not final: Wed 2027-03-10 or Thu 2027-03-11.
      Prepare from Mon 2027-02-08.

    """

  outstanding = """
    Next observation: the evening of Mon 2027-03-08, for Syawal 1448.

    Preparations due:
    - Raya open house (2 Syawal 1448)

    Bookings that must hold two or more dates:
    - Last iftar (last Ramadan 1448)
      Hold 2 days: Mon 2027-03-08 and Tue 2027-03-09.
    - Raya open house (2 Syawal 1448)
      Hold 2 days: Wed 2027-03-10 and Thu 2027-03-11.

    """

  with_tool(() => {
    write_file("crescent.json", older_book)
    given("announce Ramadan-1448 2027-02-08 --today 2027-02-06")
    write_events([
      "Last iftar,last Ramadan 1448,daytime,3",
      "Raya open house,2 Syawal 1448,daytime,30",
    ])
    expect output_of("events events.csv --today 2027-02-10") == "{changed}\n{outstanding}"

    refused = run_command("announce Syawal-1448 2027-03-11 --today 2027-03-08")
    expect (refused.exit_code, refused.stdout) == (1, "")
    expect output_of("changes --today 2027-06-01") == "From the events sheet.\n\n{changed}"
  })
}
