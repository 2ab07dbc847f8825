pub fn date(text: Str) -> Date { Date.parse(text) else panic("that isn't a date") }

// Scenes start on Monday 1 March 2027.
pub fn march(day: Int) -> Date { Date { year: 2027, month: 3, day } }

pub fn in_march(first: Int, last: Int) -> Period {
  Period { first: march(first), last: march(last) }
}

// Midnight in Addis Ababa is 9 pm in UTC.
fn end_of(day: Date) -> Moment { day.start_of_day() + 21h }

// How long a scene has to wait for that day to be over.
pub fn time_until_end_of(day: Date) -> Duration { end_of(day) - Clock.now() }

test "the day changes at midnight in Addis Ababa" {
  expect today_at(end_of(march(1)) - 1ms) == march(1)
  expect today_at(end_of(march(1))) == march(2)
}

test "periods overlap if they share a day" {
  expect in_march(3, 5)
    .overlaps(each(in_march(5, 9), in_march(1, 3), in_march(4, 4), in_march(1, 9)))
  expect not in_march(3, 5).overlaps(each(in_march(6, 9), in_march(1, 2)))
}

test "a period's label doesn't repeat its month or its year" {
  expect in_march(3, 3).label() == "3 Mar 2027"
  expect in_march(3, 5).label() == "3–5 Mar 2027"
  expect Period { first: march(30), last: date("2027-04-02") }.label() == "30 Mar – 2 Apr 2027"
  expect Period { first: march(3), last: date("2028-03-05") }.label() == "3 Mar 2027 – 5 Mar 2028"
}
