// The events to prepare for, and the sheet that lists them.
import csv
import ./calendar { Calendar }
import ./label { Label }
import ./lunar
import ./outlook { Outlook, Time }
import ./runs
import ./sheet

pub data Event { name: Label, date: lunar.Period, time: Time }

// The limit is the length of the whole civil calendar, from the year 0 to 9999.
pub type PreparationDays = Int where 0 <= it <= 3_652_424

pub type Events = Map<Event, PreparationDays>

pub fn Event.outlook(self, announced: Calendar) -> Outlook {
  // Other claims are stated in terms of this function, so it needs its own.
  claim if @date is :single(date) { result == outlook.of(announced, date, @time) }
  claim if @date is :run(run) { result == runs.outlook_of(announced, run, @time) }

  match @date {
    :single(date) => outlook.of(announced, date, @time)
    :run(run) => runs.outlook_of(announced, run, @time)
  }
}

// Whether this is one of the event's days, if `truth` lists every month's first day.
pub spec fn Event.falls_on(self, truth: [Int], day: Int) -> Bool {
  match @date {
    :single(date) => outlook.true_day(truth, date, @time) == day
    :run(run) => runs.has_day(truth, run, @time, day)
  }
}

// Whatever the committee goes on to decide, each day of the event is one that she was told to hold.
pub proof fn every_day_is_held(known: Calendar, truth: [Int], event: Event) {
  require not known.starts.is_empty()
  require known.could_become(truth), event.date.last().month.number + 1 < truth.size
  claim every day: Int {
    if event.falls_on(truth, day) { event.outlook(known).dates.names(day) }
  }

  match event.date {
    :single(date) => outlook.outlook_comes_true(known, truth, date, event.time)
    :run(run) => runs.run_comes_true(known, truth, run, event.time)
  }
}

// Sorts events in the order that they begin. A month is taken to have 30 days while it still may.
// Ties go by the end, which puts a single day before any run.
pub fn Event.order(self, announced: Calendar) -> (Int, Int, Int, Text, Bool, Int) {
  first = @date.first()
  day = match first.day {
    :numbered(number) => number
    :thirtieth => 30
    :last => if outlook.must_be_short(announced, first.month) { 29 } else { 30 }
  }

  (first.month.number, day, -@time.days_early, @name, first.day is :last, @date.last().place())
}

pub Event is Shown {
  fn text(self) -> Text {
    evenings = if @date is :run(_) { "evenings of " } else { "evening of " }
    "{@name} ({if @time is :evening { evenings } else { "" }}{@date})"
  }
}

// No column has a default. With one, a misspelled heading could turn an evening into a daytime.
pub data Row { name: Label, date: lunar.Period, time: Time, preparation_days: PreparationDays }
pub Row is csv.Csv

pub fn read_sheet(text: Str) -> Events {
  from_rows(sheet.rows<Row>(text, ["name", "date", "time", "preparation_days"]))
}

pub fn from_rows(rows: [Row]) -> Events {
  claim if succeeds {
    result.size == rows.size and every row in rows {
      result.get(Event { name: row.name, date: row.date, time: row.time }) == row.preparation_days
    }
  }

  var events = Map<Event, PreparationDays>()
  for row in rows {
    event = Event { name: row.name, date: row.date, time: row.time }
    if events.has(event) { fail sheet.Mistake { reason: "{event} is listed twice" } }
    events[event] = row.preparation_days
  }

  events
}

pub fn to_rows(events: Events) -> List<Row> {
  events.map((event, preparation_days) => {
    Row { name: event.name, date: event.date, time: event.time, preparation_days }
  })
}
