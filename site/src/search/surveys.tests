// The grids and surveys that the search's tests share.
import ./catalog
import ./finding
import ./grid { Grid }
import ./speed { Speed }
import ./survey { Survey }
import ./terms { Terms }

// The launches are in March and April 2030.
pub const spring = Grid { first_day: 21_974, last_day: 22_034, longest_flight: 200 }

// This is the first mission's.
pub const year_2029 = Grid { first_day: 21_550, last_day: 21_914, longest_flight: 450 }

// The same launches, with time for up to five laps.
pub const long_2029 = Grid { ..year_2029, longest_flight: 720 }

// A survey of the catalog that has examined its first `count` asteroids.
pub fn surveyed(
  count: Int,
  grid: Grid = spring,
  fastest_pass: Speed? = none,
  window_days: Int = 0,
) -> Survey {
  terms = Terms { grid, fastest_pass, window_days }
  var survey = Survey(terms, catalog.asteroids)
  for asteroid in catalog.asteroids[..count] { survey.record(finding.examine(asteroid, terms)) }
  survey
}
