// A book that's missing or damaged, and one that's saved while other things go on or go wrong.
import server/scenarios {
  CommandResult, check_all_or_nothing, check_concurrent, read_file, run_command, write_file,
}
import ../main {
  announce_syaaban, expect_refusal, given, load_events, load_projection, output_of, saved_book,
  usual_events, usual_projection, with_tool,
}

table Request | arguments: Str                            | saves: Bool | starts_book: Bool {
  project     | "project projection.csv"                  | true        | true
  events      | "events events.csv"                       | true        | true
  short_month | "announce Ramadan-1448 2027-02-07"        | true        | true
  long_month  | "announce Ramadan-1448 2027-02-08"        | true        | true
  later_month | "announce Syawal-1448 2027-03-10"         | true        | true
  seen        | "announce Ramadan-1448 seen"              | true        | false
  not_seen    | "announce Ramadan-1448 not-seen"          | true        | false
  withdraw    | "withdraw Syaaban-1448 --reason mistyped" | true        | false
  status      | "status"                                  | false       | false
  changes     | "changes"                                 | false       | false
  months      | "months"                                  | false       | false
  history     | "history"                                 | false       | false
}

const writers: List<Text> =
  Request.all.filter(request => request.saves).map(request => "{request.arguments}")

const readers: List<Text> =
  Request.all.filter(request => not request.saves).map(request => "{request.arguments}")

fn no_book_at(file: Str, is_word: Bool = false) -> Text {
  "no book was found at {file}. Run this in the book's folder, or name the book with --book"
    + if is_word {
      ". If you have none yet, a new book's first announcement needs a date"
    } else {
      ""
    }
}

test "--book names another book, and the usual one isn't started" with scenarios {
  with_tool(() => {
    expect output_of("--book other.json announce 1448-08 2027-01-09")
      .starts_with("Started a new book.")
    expect output_of("history --book other.json").contains("Syaaban 1448")
    expect read_file("crescent.json") is none
  })
}

test "with no book, any command either says that it started one, or that none was found"
    with scenarios {
  request = each(Request.all)
  today = each("", "--today 2027-02-06")
  with_tool(() => {
    // A book by another name is never taken for the missing one.
    if each(false, true) {
      given("announce Syaaban-1448 2027-01-09 --book neighbor.json")
    }

    for file in ["crescent.json", "other.json", "nowhere/book.json", "events.csv/book.json"] {
      option = if file == "crescent.json" { "" } else { "--book {file}" }
      result = run_command("{request.arguments} {option} {today}")
      if not request.starts_book {
        stderr = "crescent: {no_book_at(file, is_word: request is :seen | :not_seen)}\n"
        expect result == CommandResult { exit_code: 2, stderr }
        expect read_file("{file}") is none
      } else if not file.has('/') {
        expect result.exit_code == 0 and result.stdout.starts_with("Started a new book.\n")
      }
    }
  })
}

test "a book whose text, history or kept notices are damaged is never saved over" with scenarios {
  with_tool(() => {
    announce_syaaban()
    given("announce Ramadan-1448 2027-02-08")
    good = saved_book()
    damaged = each(
      "",
      good.first_bytes(60),
      good.replace("02-08", "02-18"),
      good.replace("02-08", "01-09").replace("Ramadan", "Syaaban"),
      good.replace("Start of", `\u001b[2J`),
    )

    write_file("crescent.json", damaged)
    result = run_command("announce Syawal-1448 2027-03-10")
    expect result.exit_code == 2 and result.stderr.starts_with("crescent: the book is damaged: ")
    expect run_command("status") == result and run_command("changes") == result
    expect read_file("crescent.json") == damaged
  })
}

test "a book whose history gives a month 31 days is damaged" with scenarios {
  with_tool(() => {
    announce_syaaban()
    given("announce Ramadan-1448 2027-02-08")
    write_file("crescent.json", saved_book().replace("02-08", "02-09"))
    expect_refusal(
      "announce Syawal-1448 2027-03-10 --today 2027-03-09",
      "the book is damaged: entry 2: Ramadan 1448 can't start on Tue 2027-02-09: "
        + "months have 29 or 30 days, so the other starts allow only Sun 2027-02-07 or Mon 2027-02-08",
      exit_code: 2,
    )
  })
}

test "a book whose events or projection are damaged is never saved over" with scenarios {
  with_tool(() => {
    load_events(usual_events)
    load_projection(usual_projection)
    good = saved_book()
    (damaged, reason) = each(
      (
        good.replace("Khatam", "Open house").replace("30 Ramadan", "1 Syawal"),
        "Open house (1 Syawal 1448) is listed twice",
      ),
      (good.replace("Syaaban", "Ramadan"), "Ramadan 1448 is listed twice"),
    )

    write_file("crescent.json", damaged)
    expect_refusal("announce 1448-08 2027-01-09", "the book is damaged: {reason}", exit_code: 2)
  })
}

test "two commands at once act as if one ran after the other" with scenarios {
  set_time_limit(120s)
  with_tool(() => {
    announce_syaaban()
    check_concurrent(each(writers), each(writers), reads: readers)
  })
}

test "a word counts from the book as it is when its turn comes" with scenarios {
  with_tool(() => {
    announce_syaaban()
    given("announce Ramadan-1448 2027-02-08")
    check_concurrent(
      "announce Syawal-1448 seen",
      "withdraw Ramadan-1448 --reason mistyped",
      reads: readers,
    )
  })
}

test "two commands may both try to start the book" with scenarios {
  with_tool(
    () => check_concurrent("announce Syaaban-1448 2027-01-09", "events events.csv", reads: readers)
  )
}

test "a command that needs the book may come as another starts it" with scenarios {
  with_tool(
    () => check_concurrent(
      "announce Syaaban-1448 2027-01-09",
      each("announce Ramadan-1448 seen", "withdraw Syaaban-1448 --reason mistyped"),
      reads: readers,
    )
  )
}

test "whatever fails, the book is the old one or the new one" with scenarios {
  set_time_limit(120s)
  writer = each(writers)
  with_tool(() => {
    announce_syaaban()
    check_all_or_nothing(writer, reads: readers)
  })
}
