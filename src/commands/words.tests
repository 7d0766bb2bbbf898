// Recording a decision as `seen` or `not-seen`.
import time
import server/scenarios { read_file, write_file }
import ../main {
  announce_syaaban, expect_refusal, given, load_events, load_projection, output_of, saved_book,
  usual_projection, with_tool,
}

const ramadan_events: List<Text> = [
  "Tarawih,1 to last Ramadan 1448,evening,7",
  "Nuzul lecture,17 Ramadan 1448,evening,0",
  "Raya open house,1 Syawal 1448,daytime,30",
]

fn nothing_to_count_from(month: Str) -> Text {
  "the announcements don't settle the first day of {month}, so there's nothing to count from. "
    + "Give a date in place of the word"
}

test "Ramadan is announced as not seen, and Syawal as seen" with scenarios {
  syawal_changes = """
    Changed notices:
    - Start of Syawal 1448
      Final: Tue 2027-03-09, beginning at sunset on Mon 2027-03-08.
      The projection had Wed 2027-03-10.
    - Tarawih (evenings of 1 to last Ramadan 1448)
      Final: 29 evenings.
      First: Sun 2027-02-07.
      Last: Sun 2027-03-07.
      Prepare from Sun 2027-01-31.
      Release Mon 2027-03-08.
    - Raya open house (1 Syawal 1448)
      Final: Tue 2027-03-09.
      Prepare from Sun 2027-02-07.
      Release Wed 2027-03-10.

    """

  with_tool(() => {
    announce_syaaban()
    load_projection(usual_projection)
    load_events(ramadan_events)
    expect output_of("announce Ramadan-1448 not-seen --today 2027-02-06") == """
      Changed notices:
      - Start of Ramadan 1448
        Final: Mon 2027-02-08, beginning at sunset on Sun 2027-02-07.
      - Tarawih (evenings of 1 to last Ramadan 1448)
        Not final: 29 or 30 evenings.
        First: Sun 2027-02-07.
        Last: Sun 2027-03-07 or Mon 2027-03-08.
        Projected for Sun 2027-02-07 to Mon 2027-03-08.
        Prepare from Sun 2027-01-31.
        Release Sat 2027-02-06.
      - Nuzul lecture (evening of 17 Ramadan 1448)
        Final: the evening of Tue 2027-02-23.
        Release Mon 2027-02-22.
      - Raya open house (1 Syawal 1448)
        Not final: Tue 2027-03-09 or Wed 2027-03-10.
        Projected for Wed 2027-03-10.
        Prepare from Sun 2027-02-07.
        Release Mon 2027-03-08.

      Next observation: the evening of Mon 2027-03-08, for Syawal 1448.

      Preparations due:
      - Tarawih (evenings of 1 to last Ramadan 1448)

      Bookings that must hold two or more dates:
      - Tarawih (evenings of 1 to last Ramadan 1448)
        Hold 30 evenings: Sun 2027-02-07 to Mon 2027-03-08.
        Needed in any case: Sun 2027-02-07 to Sun 2027-03-07.
      - Raya open house (1 Syawal 1448)
        Hold 2 days: Tue 2027-03-09 and Wed 2027-03-10.

      """
    expect output_of("announce Ramadan-1448 not-seen --today 2027-02-07") == """
      Changed notices: none.

      Next observation: the evening of Mon 2027-03-08, for Syawal 1448.

      Preparations due:
      - Tarawih (evenings of 1 to last Ramadan 1448)
      - Raya open house (1 Syawal 1448)

      Bookings that must hold two or more dates:
      - Tarawih (evenings of 1 to last Ramadan 1448)
        Hold 30 evenings: Sun 2027-02-07 to Mon 2027-03-08.
        Needed in any case: Sun 2027-02-07 to Sun 2027-03-07.
      - Raya open house (1 Syawal 1448)
        Hold 2 days: Tue 2027-03-09 and Wed 2027-03-10.

      """
    expect_refusal(
      "announce Ramadan-1448 seen --today 2027-02-07",
      "Ramadan 1448 is already announced to start on Mon 2027-02-08. If that's wrong, withdraw it first",
    )

    source = `--source "Keeper of the Rulers' Seal"`
    expect output_of("announce Syawal-1448 SEEN {source} --today 2027-03-08") == """
      {syawal_changes}
      Next observation: the evening of Tue 2027-04-06, for Zulkaedah 1448.

      Preparations due:
      - Raya open house (1 Syawal 1448)

      Bookings that must hold two or more dates: none.

      """
    expect output_of("changes --today 2027-03-09")
      == "From the announcement of Syawal 1448.\n\n{syawal_changes}"
    expect output_of("history") == """
      Entered     Month         Decision               Note
      2027-01-09  Syaaban 1448  starts Sat 2027-01-09
      2027-01-09  Ramadan 1448  starts Mon 2027-02-08
      2027-01-09  Syawal 1448   starts Tue 2027-03-09  Keeper of the Rulers' Seal

      """
  })
}

test "Muharam counts from Zulhijah's announced start, and not its projected one" with scenarios {
  with_tool(() => {
    given("announce Zulhijah-1448 2027-05-07")
    load_projection(["Zulhijah 1448,2027-05-08", "Muharam 1449,2027-06-06"])
    load_events(["Maal Hijrah,1 Muharam 1449,evening,0"])
    expect output_of("announce Muharam-1449 seen --today 2027-06-10") == """
      Changed notices:
      - Start of Muharam 1449
        Final: Sat 2027-06-05, beginning at sunset on Fri 2027-06-04.
        The projection had Sun 2027-06-06.
      - Maal Hijrah (evening of 1 Muharam 1449)
        Final: the evening of Fri 2027-06-04.
        Release Sat 2027-06-05.

      Next observation: the evening of Sat 2027-07-03, for Safar 1449.

      Preparations due: none.

      Bookings that must hold two or more dates: none.

      """
  })
}

test "a word counts from a start that only arithmetic settles, which stays not final"
    with scenarios {
  with_tool(() => {
    announce_syaaban()
    given("announce Zulkaedah-1448 2027-04-09")
    given("announce Syawal-1448 not-seen")
    expect output_of("months").contains(
      "Ramadan 1448    not final  Mon 2027-02-08\nSyawal 1448     final      Wed 2027-03-10\n"
    )
  })
}

test "a word keeps its date when the month before is corrected" with scenarios {
  with_tool(() => {
    announce_syaaban()
    given("announce Ramadan-1448 not-seen")
    given("withdraw Syaaban-1448 --reason mistyped")
    expect_refusal("announce Ramadan-1448 not-seen", nothing_to_count_from("Syaaban 1448"))
    given("announce Syaaban-1448 2027-01-10")
    expect output_of("months").contains("Ramadan 1448  final  Mon 2027-02-08\n")
  })
}

// Whether the crescent was seen, for each month from Ramadan 1448 on.
type Sightings = List<Bool> where it.size <= 13

test "words leave the same book as their dates, and print the same" (
  sightings: Sightings,
  has_source: Bool,
) with scenarios {
  set_time_limit(120s)
  with_tool(() => {
    load_events(ramadan_events)
    load_projection(usual_projection)
    announce_syaaban()
    write_file("dates.json", saved_book())
    var start = time.Date.of(2027, 1, 9) else panic("that's a date")
    for index, is_seen in sightings {
      (word, days) = if is_seen { ("seen", 29) } else { ("not-seen", 30) }
      start = start.plus_days(days) else panic("that's a date")
      month = "{1448 + (8 + index) / 12}-{(8 + index) % 12 + 1}"
      options = if has_source { "--source radio" } else { "" }
      expect output_of("announce {month} {word} {options}")
        == output_of("announce {month} {start} {options} --book dates.json")
      expect read_file("crescent.json") == read_file("dates.json")
    }
  })
}

test "a word is refused while the month before has two possible starts, even if one is projected"
    with scenarios {
  with_tool(() => {
    announce_syaaban()
    load_events(ramadan_events)
    if each(false, true) { load_projection(usual_projection) }
    expect_refusal(
      "announce Syawal-1448 {each("seen", "not-seen")} --today 2027-03-08",
      nothing_to_count_from("Ramadan 1448"),
    )
  })
}

test "a word can't be a book's first announcement" with scenarios {
  with_tool(() => {
    given(each("events events.csv", "project projection.csv"))
    expect_refusal("announce Ramadan-1448 not-seen", nothing_to_count_from("Syaaban 1448"))
  })
}

test "a word is refused if its date contradicts a later announcement" with scenarios {
  with_tool(() => {
    announce_syaaban()
    given("announce Syawal-1448 2027-03-10")
    load_events(ramadan_events)
    expect_refusal(
      "announce Ramadan-1448 seen --today 2027-03-11",
      "Ramadan 1448 can't start on Sun 2027-02-07: months have 29 or 30 days, "
        + "so the other starts allow only Mon 2027-02-08",
    )
  })
}

test "a word is refused past the ends of both calendars" with scenarios {
  with_tool(() => {
    given("announce 0001-01 9999-12-02")
    expect_refusal("announce 0001-01 seen", nothing_to_count_from("Zulhijah 0"))
    expect_refusal("announce 0001-02 not-seen", "Safar 1 can't start after the year 9999")
    expect output_of("announce 0001-02 seen").contains("Final: Fri 9999-12-31,")
  })
}

test "the help gives the words, and so does the message for anything else" with scenarios {
  with_tool(() => {
    expect output_of(each("--help", "announce --help")).contains("a date, seen or not-seen")
    expect_refusal(
      "announce Ramadan-1448 {each("unseen", "2027-02-30")}",
      "FIRST-DAY must be a date, such as 2026-01-02, or the word seen or not-seen (see --help)",
      exit_code: 2,
    )
  })
}
