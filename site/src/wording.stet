// How dates are written. They're the same for every reader, so that a class can compare its notes.
import time { Date }

const month_names = [
  "Jan", "Feb", "Mar", "Apr", "May", "Jun", "Jul", "Aug", "Sep", "Oct", "Nov", "Dec",
]

pub fn month_text(date: Date) -> Text { "{month_names[date.month - 1]} {date.year}" }

pub fn day_text(day: Int) -> Text {
  date = Date.from_day_number(day)
  "{date.day} {month_text(date)}"
}

expect day_text(21_914) == "31 Dec 2029"
