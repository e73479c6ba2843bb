// Turns week numbers into dates. The office has been running since week 0, and the manager takes it
// over for two years.
import time { Date }

pub const handover = 78
pub const last_week = handover + 104

const handover_date = Date.of(2027, 1, 4) else panic("that's a date")

const month_names: List<Text> = [
  "January", "February", "March", "April", "May", "June", "July", "August", "September", "October",
  "November", "December",
]

fn monday(week: Int) -> Date {
  handover_date.plus_days((week - handover) * 7) else panic("the week is within a few years")
}

fn month_name(week: Int) -> Text { month_names[monday(week).month - 1] }

// As in "January 2027".
pub fn month(week: Int) -> Text { "{month_name(week)} {monday(week).year}" }

// As in "Jan 2027".
pub fn short_month(week: Int) -> Text { "{month_name(week).first_bytes(3)} {monday(week).year}" }

// As in "4 Jan 2027".
pub fn day(week: Int) -> Text { "{monday(week).day} {short_month(week)}" }

pub fn begins_month(week: Int) -> Bool { monday(week).day <= 7 }

pub fn begins_quarter(week: Int) -> Bool { begins_month(week) and monday(week).month % 3 == 1 }

pub fn begins_year(week: Int) -> Bool { begins_month(week) and monday(week).month == 1 }

// The first week of the next month.
pub fn next_month(week: Int) -> Int {
  var next = week + 1
  while not begins_month(next) { next += 1 }
  next
}

// The latest week before this one that begins a month.
pub fn previous_month(week: Int) -> Int {
  var previous = week - 1
  while not begins_month(previous) { previous -= 1 }
  previous
}

expect day(handover) == "4 Jan 2027" and day(last_week) == "1 Jan 2029"
expect day(next_month(handover)) == "1 Feb 2027"
expect month(previous_month(handover)) == "December 2026"
expect previous_month(handover + 2) == handover
