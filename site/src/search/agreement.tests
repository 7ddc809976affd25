// The search gives the answers of the slow reference, which shares none of its working.
import ../mission { Mission, most_budget }
import ../reference
import ../space/newton
import ./catalog
import ./finding
import ./grid { Grid }
import ./shortlist { shortlist }
import ./speed { Speed }
import ../testing/samples { spring, surveyed, year_2029 }
import ./terms { Terms }
import ./transfer { Dates, Goal, Transfer }

// The two solvers may differ by a millimeter a second, and so round either way at a hundredth.
fn is_rounded_up(speed: Speed, exact: F64) -> Bool {
  -1e-6 < F64(speed.units) / 100.0 - exact < 0.01 + 1e-6
}

fn is_same_path(found: Transfer, expected: reference.Trip) -> Bool {
  (found.dates.launch, found.dates.flight_days(), found.laps)
      == (expected.launch, expected.days, expected.laps)
    and is_rounded_up(found.launch_burn, expected.burn)
    and is_rounded_up(found.passing_speed, expected.passing)
}

fn expect_same_trips(id: Int, grid: Grid, pass: Speed? = none) {
  target = catalog.asteroids[id].orbit
  for goal in Goal.all {
    found = grid.routes_to(target).trips(goal, pass).filter(it => not it.is_too_fast(goal, pass))
    expected = reference.trips(target, grid, goal, pass: pass)
    expect found.size == expected.size
    for i, trip in found { expect is_same_path(trip, expected[i]) }
  }
}

// Each has its own launch days, and together they're spread over the ten years.
test "every asteroid has just the reference's paths, on flights of every length" {
  set_time_limit(2m)
  for asteroid in catalog.asteroids {
    for launch in 21_190 + asteroid.id % 73 * 10..24_840 by 730 {
      for days in 30..=720 by 10 {
        found = transfer.paths_on(asteroid.orbit, Dates { launch, arrival: launch + days })
        expected = reference.paths(asteroid.orbit, launch, days)
        expect found.size == expected.size
        expect expected.all(path => found.any(it => is_same_path(it, path)))
      }
    }
  }
}

test "every trip of the spring mission has the reference's burns" {
  for id in 0..480 { expect_same_trips(id, spring) }
}

test "so has every trip to an asteroid in any month, with any fastest pass" (
  month: mission.Month,
  n: u16,
  tenths: u8,
) {
  asked = Mission { first_month: month, last_month: month, longest_flight: 720 }
  expect_same_trips(Int(n) % 480, asked.grid())
  expect_same_trips(Int(n) % 480, asked.grid(), pass: Speed.units(Int(tenths) * 10))
}

test "the missions that the tests use have the reference's shortlists, whatever the budget" {
  set_time_limit(3m)
  (grid, goal) = (each(spring, year_2029), each(Goal.all))
  found = shortlist(surveyed(480, grid: grid), goal, most_budget).map(it => {
    dates = it.trip().dates
    "{it.asteroid.name} {it.cost} on day {dates.launch}, for {dates.flight_days()} days"
  })

  expect not found.is_empty()
  expect found == reference.listed(grid, goal, most_budget).map(reference.describe)
}

// Flybys often cost the same to the hundredth, so this tries the rules for ties many times over.
test "every asteroid has the reference's window, for each length and with several fastest passes" {
  set_time_limit(3m)
  passes: List<Speed?> = [none, 2.0, 5.0, 9.5]
  for asteroid in catalog.asteroids {
    for window_days in [asteroid.id % 7 * 10, (asteroid.id + 3) % 7 * 10] {
      first_month = (asteroid.id + window_days) % 114
      grid = Mission { first_month, last_month: first_month + asteroid.id % 6 }.grid()
      terms = Terms { grid, fastest_pass: passes[asteroid.id / 6 % 4], window_days }
      for goal in Goal.all { expect_same_window(asteroid.id, terms, goal) }
    }
  }
}

fn expect_same_window(id: Int, terms: Terms, goal: Goal) {
  found = finding.examine(catalog.asteroids[id], terms).best(goal)
  expected = reference.best_row(id, terms.grid, goal, terms.fastest_pass, terms.window_days)
  expect (id, found is none) == (id, expected is none)
  (some(window), some(row)) = (found, expected) else return
  expect (window.opens, window.closes) == (row.days[0].launch, row.days[row.days.size - 1].launch)
  expect is_same_path(window.worst, row.trip) and window.trips.size == row.days.size
  for step, trip in window.trips { expect is_same_path(trip, row.days[step]) }
}

test "on any mission, gravity takes a listed trip to where the reference has its asteroid" (
  asked: Mission,
  n: u16,
) {
  set_time_limit(2m)
  asteroid = catalog.asteroids[Int(n) % 480]
  best = finding.examine(asteroid, Terms { grid: asked.grid() }).best(asked.goal)?.worst
    else panic("no transfer")
  if best.cost(asked.goal) > most_budget { return }
  end = newton.fly(best.start, best.dates.flight_days(), steps_a_day: 32)
  expect (end.position - reference.locate(asteroid.orbit, best.dates.arrival).0).length() < 100.0
}

test "on any mission, gravity takes each day's trip of a window to the asteroid, slowly enough" (
  asked: Mission,
  n: u16,
) {
  set_time_limit(2m)
  (asteroid, terms) = (catalog.asteroids[Int(n) % 480], asked.terms())
  found = finding.examine(asteroid, terms)
  window = found.best(asked.goal) else return
  if window.worst.cost(asked.goal) > most_budget { return }
  for trip in window.trips {
    end = newton.fly(trip.start, trip.dates.flight_days(), steps_a_day: 32)
    (position, velocity) = reference.locate(asteroid.orbit, trip.dates.arrival)
    expect (end.position - position).length() < 100.0
    if (asked.goal, asked.fastest_pass) is (:flyby, some(limit)) {
      expect (end.velocity - velocity).length() < F64(limit.units) / 10.0 + 1e-4
    }
  }
}
