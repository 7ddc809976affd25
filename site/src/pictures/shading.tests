const scale = Scale { cheapest: 4.0, budget: 5.6 }

test "the bright bands divide the costs up to the budget, and the dim ones go on from there" {
  costs: List<Speed> = [4.0, 4.2, 4.21, 5.6, 5.61, 7.6, 7.61, 11.61, 90.0]
  expect costs.map(it => scale.band(it)) == [0, 0, 1, 7, 8, 8, 9, 11, 11]
}

expect Scale { cheapest: 4.0, budget: 4.0 }.band(4.0) == 0

fn price(launch: Int, arrival: Int, cost: Speed) -> Price {
  Price { dates: Dates { launch, arrival }, cost }
}

test "cells of one band are joined, but not over a gap or into the next column" {
  axes = Axes { grid: Grid { first_day: 0, last_day: 10, longest_flight: 60 }, upward: :arrival }
  all = [price(0, 30, 4.0), price(0, 40, 4.1), price(0, 60, 4.0), price(10, 70, 4.0)]
  expect band_paths(all, axes, scale)[0] == "M0 3h1v2h-1zM0 1h1v1h-1zM1 0h1v1h-1z"

  paths = band_paths([price(0, 30, 5.6), price(0, 40, 5.61)], axes, scale)
  expect paths[7] == "M0 4h1v1h-1z" and paths[8] == "M0 3h1v1h-1z" and paths[0] == ""
}
