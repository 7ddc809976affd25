// The shortlist as a file for a spreadsheet.
import csv
import time { Date }
import ./search/entry { Entry }
import ./search/transfer { Goal }

const headings: List<Text> = [
  "Asteroid",
  "Family",
  "Made of",
  "Size (m)",
  "Goal",
  "Launch",
  "Arrival",
  "Days",
  "Launch burn (km/s)",
  "Arrival speed (km/s)",
  "Total (km/s)",
  "Full laps",
  "Window opens",
  "Window closes",
  "Picked",
]

pub fn as_csv(listed: [Entry], goal: Goal) -> Text {
  var writer = csv.Writer.for_programs(',')
  writer.write_row(headings)
  for entry in listed { writer.write_row(cells(entry, goal)) }
  writer.take_text()
}

fn cells(entry: Entry, goal: Goal) -> List<Text> {
  (asteroid, trip) = (entry.asteroid, entry.trip())
  [
    asteroid.name,
    asteroid.family.label,
    asteroid.makeup.label,
    "{asteroid.meters_across}",
    goal.name,
    "{Date.from_day_number(trip.dates.launch)}",
    "{Date.from_day_number(trip.dates.arrival)}",
    "{trip.dates.flight_days()}",
    "{trip.launch_burn}",
    "{trip.passing_speed}",
    "{entry.cost}",
    "{trip.laps}",
    "{Date.from_day_number(entry.window.opens)}",
    "{Date.from_day_number(entry.window.closes)}",
    if entry.is_picked() { "yes" } else { "no" },
  ]
}
