// What the secretary enters as a month's first day: a date, or the committee's word on the
// crescent.
import time
import ./calendar { Calendar }
import ./civil
import ./lunar { MonthNumber }

// The crescent is looked for after the 29th day of a month, and if it's seen, there's no 30th.
pub table Sighting | word: Str  | days_in_month_before: Int {
  seen             | "seen"     | 29
  not_seen         | "not-seen" | 30
}

pub type Decision = date(time.Date) | sighting(Sighting)

pub Decision is Shown {
  fn text(self) -> Text {
    match self {
      :date(date) => "{date}"
      :sighting(sighting) => sighting.word
    }
  }
}

pub Decision is FromText {
  misfit = "must be a date, such as 2026-01-02, or the word seen or not-seen"

  fn read(text: Str) -> Decision? {
    match Sighting.all.first_where(sighting => sighting.word.equals_no_case_ascii(text)) {
      some(sighting) => :sighting(sighting)
      none => :date(try time.Date.read(text))
    }
  }
}

// Why a sighting gives no date.
pub type Undated = uncertain_start(month_before: MonthNumber) | past_last_date(lunar.Month)

pub Undated is Shown {
  fn text(self) -> Text {
    match self {
      :uncertain_start(month_before) =>
        "the announcements don't settle the first day of {lunar.month_name(month_before)}, "
          + "so there's nothing to count from. Give a date in place of the word"
      :past_last_date(month) => "{month} can't start after the year 9999"
    }
  }
}

const last_day = 2_932_896  // 9999-12-31

// This date becomes final, so it's counted from the announcements alone, and never from the
// projection, which may be a day out.
pub fn Decision.first_day(self, month: lunar.Month, announced: Calendar) -> time.Date {
  claim match self {
    :date(date) => succeeds and result == date
    :sighting(sighting) => if announced.start_range(month.number - 1) is some(before)
        and before.earliest == before.latest {
      day = before.earliest + if sighting is :seen { 29 } else { 30 }
      if day <= last_day { succeeds and result.day_number() == day } else { fails }
    } else {
      fails
    }
  }

  match self {
    :date(date) => date
    :sighting(sighting) => {
      month_before = month.number - 1
      start: civil.Day = match announced.certainty(month_before) {
        :recorded(day) | :implied(day) => day
        :open => fail Undated.uncertain_start(month_before)
      }

      day = time.DayNumber.of(start + sighting.days_in_month_before)
        else fail Undated.past_last_date(month)
      time.Date.from_day_number(day)
    }
  }
}

// If the committee's word was entered truly, the month really does start on the date that it gives,
// whatever was decided about the months that aren't recorded.
pub fn word_gives_true_start(
  sighting: Sighting,
  month: lunar.Month,
  announced: Calendar,
  truth: [Int],
) -> Int {
  proved require announced.could_become(truth) and month.number < truth.size
  proved require (sighting is :seen) == (truth[month.number] - truth[month.number - 1] == 29)
  claim if succeeds { result == truth[month.number] }

  proof calendar.truth_is_allowed(announced, truth, month.number - 1)
  Decision.sighting(sighting).first_day(month, announced).day_number()
}
