// How dates and sizes are written. They're the same for every reader, so that a class can compare
// its notes.
import time { Date }

const month_names = [
  "Jan", "Feb", "Mar", "Apr", "May", "Jun", "Jul", "Aug", "Sep", "Oct", "Nov", "Dec",
]

pub fn month_text(date: Date) -> Text { "{month_names[date.month - 1]} {date.year}" }

pub fn day_text(day: Int) -> Text {
  date = Date.from_day_number(day)
  "{date.day} {month_text(date)}"
}

// For where the year goes without saying.
pub fn short_day_text(day: Int) -> Text {
  date = Date.from_day_number(day)
  "{date.day} {month_names[date.month - 1]}"
}

pub fn size_text(meters: Int) -> Text {
  if meters < 1000 { "{meters} m" } else { "{(F64(meters) / 1000.0).to_fixed(1)} km" }
}

pub fn miss_text(km: F64) -> Text {
  if km < 0.001 { "under a meter" } else { size_text((km * 1000.0).ceil().to_int_clamped()) }
}

expect miss_text(0.0009) == "under a meter" and miss_text(0.0421) == "43 m"
expect size_text(990) == "990 m" and size_text(1000) == "1.0 km" and size_text(12_370) == "12.4 km"
expect day_text(21_914) == "31 Dec 2029" and short_day_text(21_914) == "31 Dec"
