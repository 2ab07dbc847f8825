// Dates and runs of days, as the company sees them.
import json { Json }
import time { Date }

// Addis Ababa is three hours ahead of UTC all year.
pub fn today_at(now: Moment) -> Date { time.date(now + 3h) }

// A period includes its first day and its last.
pub data Period { first: Date, last: Date }
  where first <= last, "The last day can't be before the first."

pub Period is Json

pub fn Period.has(self, day: Date) -> Bool {
  claim result == not (day < @first or day > @last)

  @first <= day <= @last
}

pub fn Period.overlaps(self, other: Period) -> Bool {
  claim result == any day: Date { @has(day) and other.has(day) }

  spec later_start = if @first < other.first { other.first } else { @first }
  prove if @first <= other.last and other.first <= @last {
    @has(later_start) and other.has(later_start)
  }

  @first <= other.last and other.first <= @last
}

pub fn Period.day_count(self) -> Int { time.days_between(@first, @last) + 1 }

// The days on which a contract may be signed.
pub type SigningDays = Period where it.day_count() <= 31, "A contract can have 31 days at most."

pub fn Period.label(self) -> Text {
  if @first == @last { return label(@last) }
  if @first.year != @last.year { return "{label(@first)} – {label(@last)}" }
  if @first.month != @last.month { return "{day_and_month(@first)} – {label(@last)}" }
  "{@first.day}–{label(@last)}"
}

// The server writes dates too, in refusals and in the history, so these don't use the page's
// locale.
pub fn label(day: Date) -> Text { "{day_and_month(day)} {day.year}" }

fn day_and_month(day: Date) -> Text { "{day.day} {time.month_names[day.month - 1].first_bytes(3)}" }
