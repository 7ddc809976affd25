import vectors { vec3 }
import ../reference
import ../space/newton
import ../space/orbit { mars }
import ../testing/samples { asteroid_named, dates_of }

// These are Perseverance's dates, July 30, 2020 and February 18, 2021.
const to_mars = Dates { launch: 18_473, arrival: 18_676 }

fn trip_to_mars() -> Transfer {
  on_dates(mars, to_mars, :stop, none) else panic("no transfer")
}

test "flying past pays for the launch, and stopping for the arrival too" {
  trip = trip_to_mars()
  exact = reference.trip(mars, to_mars.launch, 203, :stop) else panic("no transfer")
  expect (exact.burn.to_fixed(5), exact.passing.to_fixed(5)) == ("3.83995", "2.55825")
  expect (trip.launch_burn, trip.passing_speed) == (3.84, 2.56)
  expect (trip.cost(:flyby), trip.cost(:stop)) == (3.84, 6.40)
}

test "gravity alone takes the craft to its target" {
  end = newton.fly(trip_to_mars().start, 203)
  expect (end.position - mars.state_on(18_676.0).position).length() < 1.0
}

// Over 203 days, an error of a millimeter a second grows to some 50 km.
test "a proposal is refused if it misses by more than the tolerance" {
  (from, to) = (Waypoint(earth, to_mars.launch), Waypoint(mars, to_mars.arrival))
  aim = trip_to_mars().start.velocity
  near = checked(from, to, aim + vec3(1e-6, 0.0, 0.0)) else panic("refused")
  expect 10.0 < near.miss_km < 100.0
  expect checked(from, to, aim + vec3(1e-5, 0.0, 0.0)) is none
  expect checked(from, to, vec3(F64.nan(), 0.0, 0.0)) is none
}

expect on_dates(mars, Dates { launch: 18_473, arrival: 18_473 }, :stop, none) is none
expect on_dates(mars, Dates { launch: 18_676, arrival: 18_473 }, :stop, none) is none

fn described(trip: Transfer) -> Text { "{trip.launch_burn} {trip.passing_speed} {trip.laps}" }

test "the two goals may take different paths on the same dates" {
  (talella, dates) = (asteroid_named("Talella").orbit, dates_of("2029-04-21", "2031-03-02"))
  expect on_dates(talella, dates, :flyby, none).map(described) == "3.83 5.54 1"
  expect on_dates(talella, dates, :stop, none).map(described) == "4.41 0.72 2"
}

test "of two paths that cost the same, the slower arrival wins, even with more laps" {
  (name, dates, slower, faster) = each(
    ("Dorus", dates_of("2029-04-01", "2030-06-05"), "5.28 1.23 1", "5.28 13.20 0"),
    ("Lumina", dates_of("2029-05-21", "2031-04-21"), "5.01 1.69 1", "5.01 10.45 1"),
  )

  expect paths_on(asteroid_named(name).orbit, dates).map(described).has(faster)
  expect on_dates(asteroid_named(name).orbit, dates, :flyby, none).map(described) == slower
}

test "a flyby takes the best path that's slow enough, or if none is, the cheapest" {
  (talella, dates) = (asteroid_named("Talella").orbit, dates_of("2029-04-21", "2031-03-02"))
  limits: List<Speed> = [5.54, 5.53, 0.72, 0.71]
  trips = limits.filter_map(limit => {
    trip = try on_dates(talella, dates, :flyby, limit)
    "{described(trip)} {trip.is_too_fast(:flyby, limit)}"
  })

  expect trips
    == ["3.83 5.54 1 false", "4.41 0.72 2 false", "4.41 0.72 2 false", "3.83 5.54 1 true"]
}

test "stopping ignores the fastest pass" {
  trip = on_dates(mars, to_mars, :stop, 0.5) else panic("no transfer")
  expect trip.cost(:stop) == 6.40 and not trip.is_too_fast(:stop, 0.5)
}
