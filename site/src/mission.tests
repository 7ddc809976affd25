expect Mission {}.grid() == Grid { first_day: 21_550, last_day: 21_914, longest_flight: 450 }

test "a launch period of one month is all of that month, even a leap February or the last" {
  (month, first, last) = each((1, "2028-02-01", "2028-02-29"), (119, "2037-12-01", "2037-12-31"))
  grid = Mission { first_month: month, last_month: month }.grid()
  expect "{Date.from_day_number(grid.first_day)}" == first
  expect "{Date.from_day_number(grid.last_day)}" == last
}

test "every launch period runs from its first month's first day to its last month's last" {
  // January 1, 2028 is 58 years and 14 leap days after the start of 1970.
  var starts: List<Int> = [58 * 365 + 14]
  for year in 2028..=2037 {
    for days in [31, if year % 4 == 0 { 29 } else { 28 }, 31, 30, 31, 30, 31, 31, 30, 31, 30, 31] {
      starts.push(starts[starts.size - 1] + days)
    }
  }

  for first_month in 0..120 {
    for last_month in first_month..120 {
      grid = Mission { first_month, last_month }.grid()
      expect (grid.first_day, grid.last_day) == (starts[first_month], starts[last_month + 1] - 1)
    }
  }
}

test "every mission has dates to try" (mission: Mission) { expect mission.grid().size() > 0 }

expect fuel_percent(3.2) == 63 and fuel_percent(6.4) == 86
