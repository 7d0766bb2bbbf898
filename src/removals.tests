import time
import ./book { Announcement }
import ./label { Label }
import ./lunar

// White_Space and Default_Ignorable_Code_Point, as Unicode lists them.
const unseen: List<(Int, Int)> = [
  (0x9, 0xd),
  (0x20, 0x20),
  (0x85, 0x85),
  (0xa0, 0xa0),
  (0x1680, 0x1680),
  (0x2000, 0x200a),
  (0x2028, 0x2029),
  (0x202f, 0x202f),
  (0x205f, 0x205f),
  (0x3000, 0x3000),
  (0xad, 0xad),
  (0x34f, 0x34f),
  (0x61c, 0x61c),
  (0x115f, 0x1160),
  (0x17b4, 0x17b5),
  (0x180b, 0x180f),
  (0x200b, 0x200f),
  (0x202a, 0x202e),
  (0x2060, 0x206f),
  (0x3164, 0x3164),
  (0xfe00, 0xfe0f),
  (0xfeff, 0xfeff),
  (0xffa0, 0xffa0),
  (0xfff0, 0xfff8),
  (0x1bca0, 0x1bca3),
  (0x1d173, 0x1d17a),
  (0xe0000, 0xe0fff),
]

// Moves an event from 1 to 2 Syawal, and returns how many of its three dates are released.
fn count_released(old_name: Label, new_name: Label) -> Int {
  day = time.Date.of(2027, 1, 9) else panic("that's a date")
  was = on(old_name, "1 Syawal 1448")
  var book = Book()
  month = lunar.Month.read("Syaaban 1448") else panic("that's a month")
  book.announce(Announcement { month, first_day: day, source: none }, day)
  book.events[was] = 0

  var listed: Events = Map()
  listed[on(new_name, "2 Syawal 1448")] = 0
  released_by_removal(book, listed, day.day_number())[was].sum(range => range.size())
}

fn on(name: Label, date: Str) -> Event {
  Event { name, date: :single(lunar.Date.read(date) else panic("that's a date")), time: :daytime }
}

// This tries each of them, and the characters on either side, which can be seen.
test "a moved event keeps its dates, whichever unseen character its name gains or loses" {
  (start, end) = each(("", "Raya"), ("Ra", "ya"), ("Raya", ""))
  for (low, high) in unseen {
    for code in low - 1..=high + 1 {
      char = Char.of(u32(code)) else panic("that's a character")

      // A sheet is refused if a name has a control character, or a mark of the text's direction.
      pasted = Label.of("{start}{char}{end}") else continue
      expected = if unseen.any(range => range.0 <= code <= range.1) { 1 } else { 3 }
      expect (code, count_released("Raya", pasted)) == (code, expected)
      expect (code, count_released(pasted, "Raya")) == (code, expected)
    }
  }
}

test "case, accents and order still tell names apart, and a name may have nothing to see" {
  expect count_released("Raya", each("raya", "Ray\u{e1}", "Raya\u{301}", "Raay", "\u{200b}")) == 3
  expect count_released("\u{2060}", "\u{200b}") == 1
}
