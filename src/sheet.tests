data Guest { name: Text, seats: Int }
Guest is csv.Csv

const guest_headings: [Str; 2] = ["name", "seats"]

table Spreadsheet | separator: csv.Separator {
  commas          | ','
  semicolons      | ';'
  tabs            | '\t'
  bars            | '|'
}

// With few words, headings often repeat. Most of them look like part of a sheet's layout.
table Filler | text: Str {
  empty      | ""
  space      | " "
  word       | "Phone"
  lowercase  | "phone"
  commas     | "a,b,c,d,e,f"
  semicolons | "a;b;c;d;e;f"
  tabs       | "a\tb\tc\td\te\tf"
  bars       | "a|b|c|d|e|f"
  quote      | "6\" plates"
  two_lines  | "name\nseats"
}

type Place = Int where 0 <= it <= 7

type Clutter =
  | other_column(Place, heading: Filler, cell: Filler)
  | empty_row(Place, cells: Place, has_spaces: Bool)

test "a sheet gives the same rows, whatever is added around them" (
  spreadsheet: Spreadsheet,
  clutter: List<Clutter>,
) {
  // The last row has nothing but what the other columns put in it.
  var grid: List<List<Text>> = [["Seats", " name"], ["2", "Aminah"], ["5", "Tan, B"], ["", ""]]
  for item in clutter {
    :other_column(place, heading, cell) = item else continue
    for index, edit row in grid {
      row.insert(min(place, row.size), if index == 0 { heading.text } else { cell.text })
    }
  }

  for item in clutter {
    :empty_row(place, cells, has_spaces) = item else continue
    grid.insert(min(place, grid.size), List.filled(cells, if has_spaces { " " } else { "" }))
  }

  var text = ""
  for row in grid { csv.add_exact_row(edit text, row, spreadsheet.separator) }
  expect rows<Guest>(text, guest_headings)
    == [Guest { name: "Aminah", seats: 2 }, Guest { name: "Tan, B", seats: 5 }]
}

test "a sheet is refused if there's any doubt which cell is meant" {
  expect rows<Guest>(
    each(
      "name,seats,Seats\nAminah,2,3\n",
      "name,seats,phone\nAminah,2\n",
      "name,seats\nAminah,2,3\n",
      "name,seats\n,,Aminah\n",
    ),
    guest_headings,
  ) fails Mistake { .. }
}

test "a mistake is reported on its own line of the file" {
  text = "note,name,seats\n\"two\nlines\",Aminah,2\n\n,,\n,Tan,five\n"
  expect rows<Guest>(text, guest_headings) fails Mistake {
    reason: "seats: must be a whole number, on line 6",
  }
}
