import ../space/newton
import ./grid { Grid }
import ../testing/samples { long_2029, year_2029 }

fn summary(id: Int, goal: Goal) -> Text {
  best =
    examine(catalog.asteroids[id], Terms { grid: year_2029 }).best(goal)?.worst else return "none"
  "{best.cost(goal)} on day {best.dates.launch}, for {best.dates.flight_days()} days"
}

// These come from ../reference.tests, which has its own ephemeris and its own Lambert solver.
expect summary(23, :stop) == "4.28 on day 21740, for 180 days"
expect summary(37, :stop) == "4.56 on day 21750, for 250 days"
expect summary(37, :flyby) == "3.23 on day 21580, for 220 days"
expect summary(386, :flyby) == "3.21 on day 21880, for 220 days"

test "of two trips that cost the same, the shorter wins, though the longer leaves first" {
  rosette = catalog.asteroids[386]
  ties =
    year_2029.routes_to(rosette.orbit).trips(:flyby, none).filter(it => it.cost(:flyby) == 3.21)
  expect ties.map(it => (it.dates.launch, it.dates.flight_days())) == [(21_870, 230), (21_880, 220)]
  expect examine(rosette, Terms { grid: year_2029 }).best(:flyby)?.worst.dates == ties[1].dates
}

test "a grid with no dates finds nothing" {
  finding = examine(catalog.asteroids[0], Terms { grid: Grid { ..year_2029, longest_flight: 29 } })
  expect finding.best(each(Goal.all)) is none
}

test "gravity alone takes each asteroid's best transfers to within 100 km of it" {
  set_time_limit(120s)
  grid = each(year_2029, long_2029)
  for asteroid in catalog.asteroids {
    finding = examine(asteroid, Terms { grid })
    for goal in Goal.all {
      best = finding.best(goal)?.worst else panic("{asteroid.name} has no transfer")
      end = newton.fly(best.start, best.dates.flight_days())
      there = asteroid.orbit.state_on(F64(best.dates.arrival))
      expect (end.position - there.position).length() < 100.0
    }
  }
}
