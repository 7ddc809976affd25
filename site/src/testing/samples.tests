// The asteroids, dates, missions and surveys that tests share.
import time { Date }
import ../mission { Mission }
import ../search/catalog { Asteroid }
import ../search/finding
import ../search/grid { Grid }
import ../search/speed { Speed }
import ../search/survey { Survey }
import ../search/terms { Terms }
import ../search/transfer { Dates }

pub fn asteroid_named(name: Str) -> Asteroid {
  catalog.asteroids.first_where(it => it.name == name) else panic("no asteroid is named {name}")
}

// The day that's written as in 2029-07-20.
pub fn day_number(code: Str) -> Int {
  (Date.parse(code) else panic("{code} isn't a date")).day_number()
}

pub fn dates_of(launch: Str, arrival: Str) -> Dates {
  Dates { launch: day_number(launch), arrival: day_number(arrival) }
}

// A mission that's quick to search, with launches in March and April 2030.
pub const spring_mission = Mission {
  first_month: 26,
  last_month: 27,
  longest_flight: 200,
  budget: 8.0,
}

// Its grid has six launch days from March 7, and eighteen lengths of flight.
pub const spring = Grid { first_day: 21_974, last_day: 22_034, longest_flight: 200 }

// This is the grid of the first mission, which the page opens with.
pub const year_2029 = Grid { first_day: 21_550, last_day: 21_914, longest_flight: 450 }

// The same launches, with time for up to five laps.
pub const long_2029 = Grid { ..year_2029, longest_flight: 720 }

// A survey of the catalog that has examined its first `count` asteroids.
pub fn surveyed(count: Int, grid: Grid = spring, fastest_pass: Speed? = none) -> Survey {
  terms = Terms { grid, fastest_pass }
  var survey = Survey(terms, catalog.asteroids)
  for asteroid in catalog.asteroids[..count] { survey.record(finding.examine(asteroid, terms)) }
  survey
}
