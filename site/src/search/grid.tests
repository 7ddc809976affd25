import ../mission { Mission, month_count, most_flight }
import ./catalog

test "the grid has the tenth days within the period, each with every length of flight" {
  grid = Grid { first_day: 101, last_day: 120, longest_flight: 49 }
  pairs = grid.all_dates().map(it => (it.launch, it.arrival))
  expect pairs == [(110, 140), (110, 150), (120, 150), (120, 160)]
}

test "its size is the number of its dates, even if that's none" (first: i8, last: i8, flight: i8) {
  grid = Grid { first_day: first, last_day: last, longest_flight: flight }
  expect grid.size() == grid.all_dates().size
}

// Every mission's dates are among the widest one's, so this leaves no case out.
test "every asteroid has a transfer on every date, so that none is lost to a solver giving up" {
  set_time_limit(3m)
  grid = Mission { first_month: 0, last_month: month_count - 1, longest_flight: most_flight }.grid()
  expect (grid.launch_count(), grid.flight_count()) == (365, 70)
  lost = catalog.asteroids.filter(it => grid.transfers_to(it.orbit).size != grid.size())
  expect lost.map(it => it.name) == []
}

// The check of these once failed to converge.
test "even a dash that swings tightly around the sun is followed" {
  (id, launch, days) = each((3, 22_190, 60), (20, 23_840, 30), (0, 23_770, 60), (5, 23_380, 80))
  dates = Dates { launch, arrival: launch + days }
  expect transfer.on_dates(catalog.asteroids[id].orbit, dates) is not none
}
