// Runs series of commands, and compares all that they print with src/model.tests.
import server/scenarios { run_command, write_file }
import ../main { given, no_changes, output_of, with_tool }
import ../model { AnnouncedMonth, Model, ModelEvent, Preparation, Slip, Today }

type Step =
  | announce(AnnouncedMonth, Slip)
  | announce_word(AnnouncedMonth, is_seen: Bool)
  | withdraw(AnnouncedMonth)
  | project(Slip, left_out: List<AnnouncedMonth>)
  | set_event(ModelEvent, Preparation?)
  | look_on(Today)

type Steps = List<Step> where it.size <= 10

// Takes the step in the model, and returns its command line, and whether that should succeed.
fn take_step(edit expected: Model, step: Step) -> (Text, Bool) {
  match step {
    :announce(month, slip) => {
      day = model.start_near(month, slip)
      ("announce '{model.month_name(month)}' {model.date(day)}", expected.announce(month, day))
    }
    :announce_word(month, is_seen) => (
      "announce '{model.month_name(month)}' {if is_seen { "seen" } else { "not-seen" }}",
      expected.day_for_word(month, is_seen) is some(day) and expected.announce(month, day),
    )
    :withdraw(month) =>
      ("withdraw '{model.month_name(month)}' --reason slip", expected.withdraw(month))
    :project(slip, left_out) => {
      expected.projected = Map()
      for month in 1..=6 {
        if not left_out.any(other => other == month) {
          expected.projected[month] = model.start_near(month, slip)
        }
      }

      write_file("projection.csv", expected.projection_sheet())
      ("project projection.csv", true)
    }
    :set_event(event, preparation) => {
      match preparation {
        some(days) => expected.events[event] = days
        none => _ = expected.events.swap_remove(event)
      }

      write_file("events.csv", expected.events_sheet())
      ("events events.csv", true)
    }
    :look_on(today) => {
      // The sheet hasn't changed, so this reports only what's outstanding on the new day.
      expected.today = today
      ("events events.csv", true)
    }
  }
}

fn cause_of(step: Step) -> Text {
  match step {
    :announce(month, _) | :announce_word(month, _) =>
      "the announcement of {model.month_name(month)}"
    :withdraw(month) => "the withdrawal of {model.month_name(month)}"
    :project(_, _) => "the projection"
    :set_event(_, _) | :look_on(_) => "the events sheet"
  }
}

// Starts with an event of every kind in every month, and some runs, and compares each byte that's
// printed.
fn expect_as_modeled(today: Today, steps: [Step]) {
  var expected = Model { today }
  for index, event in model.every_event(:talk) + model.some_runs(:feast) {
    expected.events[event] = [0, 1, 20][index % 3]
  }

  with_tool(() => {
    write_file("events.csv", expected.events_sheet())
    given("events events.csv")
    var kept = "From the events sheet.\n\n{expected.changes_since(Model { today })}"
    for step in steps {
      before = copy expected
      (command, is_accepted) = take_step(edit expected, step)
      as_of = "--today {model.date(expected.today)}"
      if is_accepted {
        expect output_of("{command} {as_of}") == expected.report_since(before)
        changes = expected.changes_since(before)
        if changes != no_changes { kept = "From {cause_of(step)}.\n\n{changes}" }
      } else {
        result = run_command(command)
        expect (result.exit_code, result.stdout) == (1, "")
      }

      expect output_of("status {as_of}") == expected.status()
      expect output_of("months") == expected.months()
      expect output_of("changes {as_of}") == kept
    }
  })
}

test "all that's printed agrees with the model" (today: Today, steps: Steps) with scenarios {
  set_time_limit(120s)
  expect_as_modeled(today, steps)
}

// Generated steps seldom fill a gap between two announcements, or take one back.
test "the model agrees as a gap between announcements is filled and opened again" with scenarios {
  set_time_limit(120s)
  expect_as_modeled(100, [
    :announce(2, 0),
    :announce(5, each(-1, 0, 1)),
    :project(0, left_out: [4]),
    :announce(3, each(0, 1)),
    :look_on(150),
    :withdraw(5),
    :withdraw(2),
    :withdraw(3),
  ])
}

// Generated steps seldom give a word for the month after one that's settled.
test "the model agrees as words fill a gap, in any order" with scenarios {
  set_time_limit(120s)
  is_seen = each(true, false)
  expect_as_modeled(100, [
    :project(0, left_out: []),
    :announce(2, 0),
    :announce(5, each(-1, 0, 1)),
    :announce_word(4, is_seen),
    :announce_word(3, is_seen),
    :announce_word(4, is_seen),
    :announce_word(5, is_seen),
    :withdraw(2),
  ])
}

// Generated steps seldom withdraw a month from among its neighbors. If all the months are short,
// one that's withdrawn may stay certain. Month 5 is in the next year.
test "the model agrees as any month is withdrawn, whichever others are announced" with scenarios {
  set_time_limit(120s)
  is_seen = each(true, false)
  expect_as_modeled(100, [
    :announce(2, 0),
    :announce_word(3, is_seen: true),
    :announce_word(4, is_seen),
    :announce_word(5, is_seen: true),
    :withdraw(each(2, 3, 4, 5)),
    :withdraw(each(2, 3, 4, 5)),
  ])
}

// Month 3 isn't announced, though only one start is left for it.
test "the model agrees as one projection replaces another, after the announcements" with scenarios {
  set_time_limit(120s)
  expect_as_modeled(100, [
    :announce(2, 0),
    :announce(4, 1),
    :project(each(-1, 0, 1), left_out: []),
    :project(each(-1, 0, 1), left_out: [each(2, 5)]),
  ])
}

// A step changes one event at a time, so it never moves or renames one.
test "the model agrees as one sheet replaces another" (
  today: Today,
  announced: (AnnouncedMonth, Slip),
  was: List<ModelEvent>,
  now: List<ModelEvent>,
) with scenarios {
  set_time_limit(120s)
  var expected = Model { today }
  with_tool(() => {
    given(take_step(edit expected, :announce(announced.0, announced.1)).0)
    for listed in [was, now] {
      before = copy expected
      expected.events = Map()
      for event in listed { expected.events[event] = 0 }
      write_file("events.csv", expected.events_sheet())
      expect output_of("events events.csv --today {model.date(today)}")
        == expected.report_since(before)
    }
  })
}
