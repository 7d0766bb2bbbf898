import ./label { Label }

data Guest { name: Label, seats: Int }
Guest is csv.Csv

const guest_headings: [Str; 2] = ["name", "seats"]

table Spreadsheet | separator: csv.Separator {
  commas          | ','
  semicolons      | ';'
  tabs            | '\t'
  bars            | '|'
}

// With few words, headings often repeat. Most of them look like part of a sheet's layout.
table Filler | text: Str {
  empty      | ""
  space      | " "
  word       | "Phone"
  lowercase  | "phone"
  commas     | "a,b,c,d,e,f"
  semicolons | "a;b;c;d;e;f"
  tabs       | "a\tb\tc\td\te\tf"
  bars       | "a|b|c|d|e|f"
  quote      | "6\" plates"
  two_lines  | "name\nseats"
}

type Place = Int where 0 <= it <= 7

type Clutter =
  | other_column(Place, heading: Filler, cell: Filler)
  | empty_row(Place, cells: Place, has_spaces: Bool)

test "a sheet gives the same rows, whatever is added around them" (
  spreadsheet: Spreadsheet,
  clutter: List<Clutter>,
) {
  // The last row has nothing but what the other columns put in it.
  var grid: List<List<Text>> = [["Seats", " name"], ["2", "Aminah"], ["5", "Tan, B"], ["", ""]]
  for item in clutter {
    :other_column(place, heading, cell) = item else continue
    for index, edit row in grid {
      row.insert(min(place, row.size), if index == 0 { heading.text } else { cell.text })
    }
  }

  for item in clutter {
    :empty_row(place, cells, has_spaces) = item else continue
    grid.insert(min(place, grid.size), List.filled(cells, if has_spaces { " " } else { "" }))
  }

  var text = ""
  for row in grid { csv.add_exact_row(edit text, row, spreadsheet.separator) }
  expect rows<Guest>(text, guest_headings)
    == [Guest { name: "Aminah", seats: 2 }, Guest { name: "Tan, B", seats: 5 }]
}

test "a sheet is refused if there's any doubt which cell is meant" {
  expect rows<Guest>(
    each(
      "name,seats,Seats\nAminah,2,3\n",
      "name,seats,phone\nAminah,2\n",
      "name,seats\nAminah,2,3\n",
      "name,seats\n,,Aminah\n",
    ),
    guest_headings,
  ) fails Mistake { .. }
}

test "a mistake is reported on its own line of the file" {
  text = "note,name,seats\n\"two\nlines\",Aminah,2\n\n,,\n,Tan,five\n"
  expect rows<Guest>(text, guest_headings) fails Mistake {
    reason: "seats: must be a whole number, on line 6",
  }
}

// What's typed by hand in a column that's ignored. A comma stands for the sheet's separator.
table Typed | text: Str {
  word      | "Hall"
  empty     | ""
  quoted    | "\"Tan, B\""
  two_lines | "\"Hall\nAnnex\""
}

table LineEnd | text: Str {
  lf          | "\n"
  crlf        | "\r\n"
  blank_line  | "\n\n"
}

type Few = Int where 1 <= it <= 3
type Spot = Int where 0 <= it <= 8

// This tries ditto marks in every choice of the other columns' cells, headings included. A row may
// also have a quote that's never closed, and a mark for inches.
test "a sheet that's accepted has every row that was typed, wherever it has stray quote marks" (
  spreadsheet: Spreadsheet,
  line_end: LineEnd,
  places: [Place; 3],
  guest_count: Few,
  typed: [Typed; 12],
  unclosed: Spot?,
  inches: Spot?,
  has_space: Bool,
) {
  set_time_limit(120s)
  guests = List.filled_by(guest_count, index => Guest { name: "Guest {index}", seats: index })
  var plain: List<List<Text>> = [["name", "seats"]]
  for guest in guests { plain.push([guest.name, "{guest.seats}"]) }

  for dittos in 0..(1 << (3 * plain.size)) {
    var others: List<Text> = typed[..].map(cell => "{cell.text}")
    if unclosed is some(spot) { others[3 + spot] = "\"Hall" }
    if inches is some(spot) { others[3 + spot] = "6\"" }
    for at, edit cell in others {
      if ((dittos >> at) & 1) == 1 {
        cell = if has_space { "\" " } else { "\"" }
      }
    }

    var text = ""
    for index, cells in plain {
      var row = copy cells
      for column, place in places {
        row.insert(place % (row.size + 1), others[3 * index + column])
      }

      text.add(row.join(",").replace(",", "{Char(spreadsheet.separator)}") + line_end.text)
    }

    read = rows<Guest>(text, guest_headings) catch _ {
      expect dittos != 0 or unclosed is not none or inches is not none
      continue
    }

    expect (text, read) == (text, guests)
  }
}

test "a cell of several lines is refused just when it has the separators for a whole row" (
  spreadsheet: Spreadsheet,
  line_end: LineEnd,
  other_columns: Few,
  before: Place,
  after: Place,
  in_row: Place,
  in_column: Place,
) {
  // Other separators don't count, and nor do those in other cells.
  separator = "{Char(spreadsheet.separator)}"
  others = ",;\t|".replace(separator, "").repeat(9)
  var grid: List<List<Text>> = [["name", "seats"], ["Aminah", "2"], ["", ""], ["Tan", "5"]]
  for edit row in grid { row.grow_by(other_columns, "a{separator.repeat(9)}b") }
  at = in_row % grid.size
  grid[at][2 + in_column % other_columns] =
    "a{others}{separator.repeat(before)}{line_end.text}{separator.repeat(after)}b"

  var text = ""
  for row in grid { csv.add_exact_row(edit text, row, spreadsheet.separator) }
  if before + after >= grid[0].size - 1 {
    expect rows<Guest>(text, guest_headings) fails Mistake { reason: joined_on(at + 1) }
  } else {
    expect rows<Guest>(text, guest_headings)
      == [Guest { name: "Aminah", seats: 2 }, Guest { name: "Tan", seats: 5 }]
  }
}

fn joined_on(line: Int) -> Text {
  "two rows seem to be joined into one, "
    + "so look for a stray quote mark in the row that begins on line {line}"
}

test "a joined row is named, even if it's empty, too long or takes the headings with it" {
  (text, line) = each(
    ("\"\t\n\"\nname\tseats\n", 1),
    ("name\tseats\n\"\t\n\"\t\n", 2),
    ("name,\",seats\nAminah,\",2\n", 1),
    ("name,seats,venue,\"\nAminah,2,\",012\n", 1),
    ("name,seats,venue\nAminah,\",Hall\nTan,5,\"\n", 2),
    ("name,seats,venue\n\nAminah,2,\"\rTan,5,\"\n", 3),
  )

  expect rows<Guest>(text, guest_headings) fails Mistake { reason: joined_on(line) }
}

test "a cell that only looks like ditto marks is read, unless its row could be two" {
  others = each(
    "\",,,,\",\"Hall\nAnnex\"",
    "\"Hall\nAnnex\",\",,,,\"",
    "\"Hall, 1\nJalan, Shah Alam\n\",\"Aminah, Tan, Lee\"",
  )

  expect rows<Guest>("name,seats,venue,contact\nAminah,2,{others}\n", guest_headings)
    == [Guest { name: "Aminah", seats: 2 }]
}
