// The text that the commands print.
import unicode
import ./book { Book }
import ./civil { day_text }
import ./events { Event }
import ./notices { Notice }

pub fn status(book: Book) -> Text {
  section("Notices", notices.all(book).map(((event, notice)) => event_notice(event, notice)))
}

fn section(title: Str, items: [Text]) -> Text {
  if items.is_empty() { return "{title}: none.\n" }
  "{title}:\n" + items.map(item => "- {item}\n").join("")
}

fn event_notice(event: Event, notice: Notice) -> Text {
  evening = if event.time is :evening { "the evening of " } else { "" }
  dates = match notice.outlook.dates {
    :unknown => "no dates until an announcement is recorded"
    :within(range) => "{evening}{range}"
    :only_if_long(range) => "{evening}{range}, if the month has 30 days"
    :not_held => "not held, as the month has 29 days"
  }

  var text = "{event}\n  {if notice.outlook.is_final { "Final" } else { "Not final" }}: {dates}."
  if notice.preparation_days > 0 and notice.prepare_from() is some(day) {
    text.add("\n  Prepare from {day_text(day)}.")
  }

  text
}

pub fn history(book: Book) -> Text {
  if book.history.is_empty() { return "No announcement is recorded.\n" }
  var rows: List<List<Text>> = [["Entered", "Month", "Decision", "Note"]]
  for entry in book.history {
    rows.push(match entry.action {
      :announced(announcement) => [
        "{entry.entered_on}",
        "{announcement.month}",
        "starts {day_text(announcement.first_day.day_number())}",
        announcement.source else "",
      ]
    })
  }

  unicode.format_table(rows, [])
}
