expect Mission {}.grid() == Grid { first_day: 21_550, last_day: 21_914, longest_flight: 450 }

test "a launch period of one month is all of that month, even a leap February or the last" {
  (month, first, last) = each((1, "2028-02-01", "2028-02-29"), (119, "2037-12-01", "2037-12-31"))
  grid = Mission { first_month: month, last_month: month }.grid()
  expect "{Date.from_day_number(grid.first_day)}" == first
  expect "{Date.from_day_number(grid.last_day)}" == last
}

test "every mission has dates to try" (mission: Mission) { expect mission.grid().size() > 0 }

expect fuel_percent(3.2) == 63 and fuel_percent(6.4) == 86
