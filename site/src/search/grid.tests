import ../mission { Mission, month_count, most_flight }
import ./catalog

test "the grid has the tenth days within the period, each with every length of flight" {
  grid = Grid { first_day: 101, last_day: 120, longest_flight: 49 }
  pairs = grid.all_dates().map(it => (it.launch, it.arrival))
  expect pairs == [(110, 140), (110, 150), (120, 150), (120, 160)]
}

test "its size is the number of its dates, even if that's none" (first: i8, last: i8, flight: i8) {
  grid = Grid { first_day: first, last_day: last, longest_flight: flight }
  expect grid.size() == grid.all_dates().size
}

// Every mission's dates are among the widest one's, so this leaves no case out. A path that the
// solver gave up on, or that the check refused, would break the run of 0, 1, 1, 2, 2 and so on,
// unless both of the last two went. agreement.tests looks for that.
test "every asteroid has its paths on every date, so that none is lost to a solver giving up" {
  set_time_limit(5m)
  grid = Mission { first_month: 0, last_month: month_count - 1, longest_flight: most_flight }.grid()
  expect (grid.launch_count(), grid.flight_count()) == (365, 70)
  for asteroid in catalog.asteroids {
    all = grid.routes_to(asteroid.orbit).paths
    lost = all.find_where(paths => not has_two_for_each_lap(paths))
    expect (asteroid.name, all.size, lost) == (asteroid.name, grid.size(), none)
  }
}

fn has_two_for_each_lap(paths: [Transfer]) -> Bool {
  for place, path in paths {
    if path.laps != (place + 1) / 2 { return false }
  }

  paths.size % 2 == 1
}

// The check of these once failed to converge.
test "even a dash that swings tightly around the sun is followed" {
  (id, launch, days) = each((3, 22_190, 60), (20, 23_840, 30), (0, 23_770, 60), (5, 23_380, 80))
  dates = Dates { launch, arrival: launch + days }
  expect transfer.paths_on(catalog.asteroids[id].orbit, dates).size == 1
}
