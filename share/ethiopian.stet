// The Ethiopian calendar, which the office lives by while its contracts use the Gregorian one. It
// has twelve months of 30 days and then one of five, which has a sixth in every fourth year.
import time { Date }

const month_names: [Str] = [
  "Meskerem", "Tikimt", "Hidar", "Tahsas", "Tir", "Yekatit", "Megabit", "Miyazya", "Ginbot", "Sene",
  "Hamle", "Nehase", "Pagume",
]

const days_in_four_years = 4 * 365 + 1

// How many days 1 January 1970 is after 1 Meskerem of the year 0.
const days_before_1970 = 716_732

pub data EthiopianDate { year: Int, month: Text, day: Int }

pub fn from_gregorian(date: Date) -> EthiopianDate {
  days = date.day_number() + days_before_1970
  day_of_cycle = days.floor_mod(days_in_four_years)
  year_of_cycle = min(day_of_cycle / 365, 3)
  day_of_year = day_of_cycle - 365 * year_of_cycle
  EthiopianDate {
    year: 4 * days.floor_div(days_in_four_years) + year_of_cycle,
    month: month_names[day_of_year / 30],
    day: day_of_year % 30 + 1,
  }
}

pub fn EthiopianDate.label(self) -> Text { "{@day} {@month} {@year} E.C." }
pub fn EthiopianDate.short_label(self) -> Text { "{@day} {@month.first_bytes(3)}" }
