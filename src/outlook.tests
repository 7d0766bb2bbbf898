import ./calendar { all_futures, calendar_of, muharam_1448 }

fn outlook_of(starts: [(Int, Int)], day: lunar.Day, time: Time = :daytime) -> Outlook {
  known = calendar_of(starts.map(((month, start)) => (muharam_1448 + month, start)))
  of(known, lunar.Date { month: lunar.Month { number: muharam_1448 }, day }, time)
}

fn one_day(day: Int) -> Range { Range { earliest: day, latest: day } }

test "the evening of the 1st is on the civil day before the month's first" {
  expect outlook_of([(0, 100)], :numbered(1), :evening)
    == Outlook { dates: :within(one_day(99)), is_final: true }
}

test "the 30th and the last day wait for the next month's announcement" {
  expect outlook_of([(0, 100)], :thirtieth)
    == Outlook { dates: :only_if_long(one_day(129)), is_final: false }
  expect outlook_of([(0, 100)], :last)
    == Outlook { dates: :within(Range { earliest: 128, latest: 129 }), is_final: false }
  expect outlook_of([(0, 100), (1, 129)], :thirtieth)
    == Outlook { dates: :not_held, is_final: true }
}

test "every date in a range can happen, and no other" {
  futures = all_futures(months: 4, anchor: 4, day: 1000)
  truth = futures[each(0..16)]
  announced_bits = each(0..16)
  announced = [0, 1, 2, 3, 4].filter(month => month == 4 or ((announced_bits >> month) & 1) == 1)
  open = futures.filter(future => announced.all(month => future[month] == truth[month]))
  starts = announced.map(month => (month - 1, truth[month]))

  days: [lunar.Day; 4] = [:numbered(1), :numbered(29), :thirtieth, :last]
  for day in days {
    var possible = Set<Int>(), may_lapse = false
    for future in open {
      length = future[2] - future[1]
      number = match day {
        :numbered(n) => n
        :thirtieth => 30
        :last => length
      }

      if number <= length { possible.add(future[1] + number - 1) } else { may_lapse = true }
    }

    dates = outlook_of(starts, day).dates
    earliest = possible.keys().min() else {
      expect dates == :not_held
      continue
    }

    range = Range { earliest, latest: earliest + possible.size - 1 }
    expect dates == if may_lapse { Dates.only_if_long(range) } else { Dates.within(range) }
  }
}
