// The search gives the answers of the slow reference, which shares none of its working.
import ../mission { Mission, most_budget }
import ../reference
import ../space/newton
import ./catalog
import ./finding
import ./grid { Grid }
import ./shortlist { shortlist }
import ./speed { Speed }
import ./surveys { spring, surveyed, year_2029 }
import ./transfer { Goal }

// The two solvers may differ by a millimeter a second, and so round either way at a hundredth.
fn is_rounded_up(speed: Speed, exact: F64) -> Bool {
  -1e-6 < F64(speed.units) / 100.0 - exact < 0.01 + 1e-6
}

fn expect_same_trips(id: Int, grid: Grid) {
  target = catalog.asteroids[id].orbit
  (found, expected) = (grid.transfers_to(target), reference.trips(target, grid))
  expect found.size == expected.size
  for i, trip in found {
    expect (trip.dates.launch, trip.dates.flight_days()) == (expected[i].launch, expected[i].days)
    expect is_rounded_up(trip.launch_burn, expected[i].burn)
    expect is_rounded_up(trip.passing_speed, expected[i].passing)
  }
}

test "every trip of the spring mission has the reference's burns" {
  for id in 0..480 { expect_same_trips(id, spring) }
}

test "so has every trip to an asteroid in any month" (month: mission.Month, n: u16) {
  asked = Mission { first_month: month, last_month: month, longest_flight: 720 }
  expect_same_trips(Int(n) % 480, asked.grid())
}

test "the missions that the tests use have the reference's shortlists, whatever the budget" {
  set_time_limit(3m)
  (grid, goal) = (each(spring, year_2029), each(Goal.all))
  found = shortlist(surveyed(480, grid: grid), goal, most_budget).map(it => {
    dates = it.transfer.dates
    "{it.asteroid.name} {it.cost} on day {dates.launch}, for {dates.flight_days()} days"
  })

  expect not found.is_empty()
  expect found == reference.listed(grid, goal, most_budget).map(reference.describe)
}

test "on any mission, gravity takes a listed trip to where the reference has its asteroid" (
  asked: Mission,
  n: u16,
) {
  set_time_limit(2m)
  asteroid = catalog.asteroids[Int(n) % 480]
  best = finding.examine(asteroid, asked.grid()).best(asked.goal) else panic("no transfer")
  if best.cost(asked.goal) > most_budget { return }
  end = newton.fly(best.start, best.dates.flight_days(), steps_a_day: 32)
  expect (end.position - reference.locate(asteroid.orbit, best.dates.arrival).0).length() < 100.0
}
