import ../mission { Mission }
import ../testing/samples { spring }

fn described(ticks: [Tick]) -> List<Text> { ticks.map(it => "{it.label} {it.along.to_fixed(3)}") }

test "the chart slants when arrival dates go up its side" {
  dates = Dates { launch: 22_000, arrival: 22_130 }
  (slanted, square) =
    (Axes { grid: spring, upward: :arrival }, Axes { grid: spring, upward: :flight })
  expect (slanted.rows(), slanted.cell_of(dates)) == (23, Cell { column: 2, row: 12 })
  expect (square.rows(), square.cell_of(dates)) == (18, Cell { column: 2, row: 10 })
}

test "pointing at where dates are drawn gives those dates" (
  mission: Mission,
  upward: Upward,
  n: u16,
) {
  axes = Axes { grid: mission.grid(), upward }
  dates = axes.grid.all_dates()[Int(n) % axes.grid.size()]
  (across, up) = axes.place_of(dates)
  expect 0.0 < across < 1.0 and 0.0 < up < 1.0 and axes.dates_at(across, up) == dates
}

test "pointing outside the slant gives the nearest flight from that launch" {
  axes = Axes { grid: spring, upward: :arrival }
  expect axes.dates_at(-1.0, 1.0) == Dates { launch: 21_980, arrival: 22_180 }
  expect axes.dates_at(1.0, 0.0) == Dates { launch: 22_030, arrival: 22_060 }
}

test "labels are where their days are" {
  axes = Axes { grid: spring, upward: :arrival }
  expect described(axes.ticks_across())
    == ["7 Mar 2030 0.083", "27 Mar 2030 0.417", "16 Apr 2030 0.750"]

  // The bottom edge is April 1, and the axis is 230 days long.
  expect described(axes.ticks_up())
    == ["May 2030 0.130", "Jul 2030 0.396", "Sep 2030 0.665", "Nov 2030 0.930"]
  expect described(Axes { ..axes, upward: :flight }.ticks_up())
    == ["50 days 0.139", "100 days 0.417", "150 days 0.694", "200 days 0.972"]
}

test "every axis has from two to five labels" (mission: Mission, upward: Upward) {
  axes = Axes { grid: mission.grid(), upward }
  for ticks in [axes.ticks_across(), axes.ticks_up()] {
    expect 2 <= ticks.size <= 5 and ticks.all(it => 0.0 <= it.along <= 1.0)
  }
}

test "a card has the 37 launch days that are nearest to its own" (mission: Mission, n: u16) {
  whole = mission.grid()
  launches = Grid { ..whole, longest_flight: 30 }.all_dates().map(it => it.launch)
  own = launches[Int(n) % launches.size]
  nearest = launches.sorted_by(it => (it - own).abs())[..min(37, launches.size)]
  expect card_grid(whole, own).all_dates() == whole.all_dates().filter(it => nearest.has(it.launch))
}

test "any period of a year is shown whole, from either end" {
  for first_month in 0..=108 {
    whole = Mission { first_month, last_month: first_month + 11, longest_flight: 60 }.grid()
    for launch in [whole.first_launch(), whole.last_launch()] {
      expect card_grid(whole, launch).all_dates() == whole.all_dates()
    }
  }
}
