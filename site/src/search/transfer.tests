import vectors { vec3 }
import ../reference
import ../space/newton
import ../space/orbit { mars }

// These are Perseverance's dates, July 30, 2020 and February 18, 2021.
const to_mars = Dates { launch: 18_473, arrival: 18_676 }

fn trip_to_mars() -> Transfer { on_dates(mars, to_mars) else panic("no transfer") }

test "flying past pays for the launch, and stopping for the arrival too" {
  (trip, exact) = (trip_to_mars(), reference.trip(mars, to_mars.launch, 203))
  expect (exact.burn.to_fixed(5), exact.passing.to_fixed(5)) == ("3.83995", "2.55825")
  expect (trip.launch_burn, trip.passing_speed) == (3.84, 2.56)
  expect (trip.cost(:flyby), trip.cost(:stop)) == (3.84, 6.40)
}

test "gravity alone takes the craft to its target" {
  end = newton.fly(trip_to_mars().start, 203)
  expect (end.position - mars.state_on(18_676.0).position).length() < 1.0
}

// Over 203 days, an error of a millimeter a second grows to some 50 km.
test "a proposal is refused if it misses by more than the tolerance" {
  (from, to) = (Waypoint(earth, to_mars.launch), Waypoint(mars, to_mars.arrival))
  aim = trip_to_mars().start.velocity
  near = checked(from, to, aim + vec3(1e-6, 0.0, 0.0)) else panic("refused")
  expect 10.0 < near.miss_km < 100.0
  expect checked(from, to, aim + vec3(1e-5, 0.0, 0.0)) is none
  expect checked(from, to, vec3(F64.nan(), 0.0, 0.0)) is none
}

expect on_dates(mars, Dates { launch: 18_473, arrival: 18_473 }) is none
expect on_dates(mars, Dates { launch: 18_676, arrival: 18_473 }) is none
