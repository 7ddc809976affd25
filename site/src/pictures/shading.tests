import ../mission { Budget, Mission }
import ../search/catalog
import ./axes { Upward }
import ../testing/paths { cells_in }

const scale = Scale { cheapest: 4.0, budget: 5.6 }

test "the bright bands divide the costs up to the budget, and the dim ones go on from there" {
  costs: List<Speed> = [4.0, 4.2, 4.21, 5.6, 5.61, 7.6, 7.61, 11.61, 90.0]
  expect costs.map(it => scale.band(it)) == [0, 0, 1, 7, 8, 8, 9, 11, 11]
}

expect Scale { cheapest: 4.0, budget: 4.0 }.band(4.0) == 0

fn price(launch: Int, arrival: Int, cost: Speed) -> Price {
  Price { dates: Dates { launch, arrival }, cost, is_too_fast: false }
}

test "cells of one band are joined, but not over a gap or into the next column" {
  axes = Axes { grid: Grid { first_day: 0, last_day: 10, longest_flight: 60 }, upward: :arrival }
  all = [price(0, 30, 4.0), price(0, 40, 4.1), price(0, 60, 4.0), price(10, 70, 4.0)]
  expect band_paths(all, axes, scale)[0] == "M0 3h1v2h-1zM0 1h1v1h-1zM1 0h1v1h-1z"

  paths = band_paths([price(0, 30, 5.6), price(0, 40, 5.61)], axes, scale)
  expect paths[7] == "M0 4h1v1h-1z" and paths[8] == "M0 3h1v1h-1z" and paths[0] == ""
}

test "what's drawn under the pointer is the band of the trip that pointing there shows" (
  mission: Mission,
  upward: Upward,
  n: u16,
) {
  set_time_limit(2m)
  target = catalog.asteroids[Int(n) % 480].orbit
  axes = Axes { grid: mission.grid(), upward }
  shared = Scale { cheapest: 3.0, budget: mission.budget }
  (goal, pass) = (mission.goal, mission.terms().fastest_pass)
  var seen = Set<Dates>()
  for band, path in band_paths(prices(target, axes.grid, goal, pass), axes, shared) {
    for (column, row) in cells_in(path) {
      across = (F64(column) + 0.5) / F64(axes.columns())
      dates = axes.dates_at(across, 1.0 - (F64(row) + 0.5) / F64(axes.rows()))
      trip =
        transfer.on_dates(target, dates, goal, pass) else panic("a cell with no trip was drawn")
      expected = if trip.is_too_fast(goal, pass) { 12 } else { shared.band(trip.cost(goal)) }
      expect band == expected and not seen.has(dates)
      seen.add(dates)
    }
  }

  expect seen.size == axes.grid.size()
}
