// The shortlist as a file for a spreadsheet.
import csv
import time { Date }
import ./search/shortlist { Candidate }
import ./search/transfer { Goal }

const headings: List<Text> = [
  "Asteroid",
  "Family",
  "Made of",
  "Size (m)",
  "Goal",
  "Launch",
  "Arrival",
  "Days",
  "Launch burn (km/s)",
  "Arrival speed (km/s)",
  "Total (km/s)",
  "Full laps",
  "Window opens",
  "Window closes",
]

pub fn as_csv(listed: [Candidate], goal: Goal) -> Text {
  var writer = csv.Writer.for_programs(',')
  writer.write_row(headings)
  for candidate in listed { writer.write_row(cells(candidate, goal)) }
  writer.take_text()
}

fn cells(candidate: Candidate, goal: Goal) -> List<Text> {
  (asteroid, trip) = (candidate.asteroid, candidate.transfer)
  [
    asteroid.name,
    asteroid.family.label,
    asteroid.makeup.label,
    "{asteroid.meters_across}",
    goal.name,
    "{Date.from_day_number(trip.dates.launch)}",
    "{Date.from_day_number(trip.dates.arrival)}",
    "{trip.dates.flight_days()}",
    "{trip.launch_burn}",
    "{trip.passing_speed}",
    "{candidate.cost}",
    "{trip.laps}",
    "{Date.from_day_number(candidate.window.opens)}",
    "{Date.from_day_number(candidate.window.closes)}",
  ]
}
