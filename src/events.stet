// The events to prepare for, and the sheet that lists them.
import csv
import ./calendar { Calendar }
import ./label { Label }
import ./lunar
import ./outlook { Time }
import ./sheet

pub data Event { name: Label, date: lunar.Date, time: Time }

// The limit is the length of the whole civil calendar, from the year 0 to 9999.
pub type PreparationDays = Int where 0 <= it <= 3_652_424

pub type Events = Map<Event, PreparationDays>

// Sorts events in the order that they happen. A month is taken to have 30 days while it still may.
pub fn Event.order(self, announced: Calendar) -> (Int, Int, Int, Text, Bool) {
  day = match @date.day {
    :numbered(number) => number
    :thirtieth => 30
    :last => if outlook.must_be_short(announced, @date.month) { 29 } else { 30 }
  }

  (@date.month.number, day, -@time.days_early, @name, @date.day is :last)
}

pub Event is Shown {
  fn text(self) -> Text {
    "{@name} ({if @time is :evening { "evening of " } else { "" }}{@date})"
  }
}

// No column has a default. With one, a misspelled heading could turn an evening into a daytime.
pub data Row { name: Label, date: lunar.Date, time: Time, preparation_days: PreparationDays }
pub Row is csv.Csv

pub fn read_sheet(text: Str) -> Events {
  from_rows(sheet.rows<Row>(text, ["name", "date", "time", "preparation_days"]))
}

pub fn from_rows(rows: [Row]) -> Events {
  claim if succeeds {
    result.size == rows.size and every row in rows {
      result.get(Event { name: row.name, date: row.date, time: row.time }) == row.preparation_days
    }
  }

  var events = Map<Event, PreparationDays>()
  for row in rows {
    event = Event { name: row.name, date: row.date, time: row.time }
    if events.has(event) { fail sheet.Mistake { reason: "{event} is listed twice" } }
    events[event] = row.preparation_days
  }

  events
}

pub fn to_rows(events: Events) -> List<Row> {
  events.map((event, preparation_days) => {
    Row { name: event.name, date: event.date, time: event.time, preparation_days }
  })
}
