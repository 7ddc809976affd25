// A second, slow working of README.md's "What it calculates", from which the tests' expected costs
// come. It takes only the catalog's orbits and the grid's three numbers from the program. Keep its
// constants and its methods its own, so that no one slip can change both. To print its answers:
//
//     stet eval site/src/reference.tests 'listed(samples.spring, :stop, 8.0).map(describe)'
import math { pi }
import vectors { Vec3, vec3 }
import ./search/catalog
import ./search/grid { Grid }
import ./search/speed { Speed }
import ./search/transfer { Goal }
import ./space/orbit { Orbit }

const sun = 132_712_440_018.0
const km_an_au = 149_597_870.7

// JPL's table gives Earth's longitude of perihelion, and its mean longitude.
const home = Orbit {
  axis: 1.00000261,
  eccentricity: 0.01671123,
  perihelion_angle: 102.93768193,
  phase: 100.46457166 - 102.93768193,
}

// A body's position and velocity, from its true anomaly and the directions out and along its orbit.
pub fn locate(body: Orbit, day: Int) -> (Vec3<F64>, Vec3<F64>) {
  (axis, stretch) = (body.axis * km_an_au, body.eccentricity)
  seconds = (F64(day) - (30.0 * 365.0 + 7.5)) * 86_400.0
  mean = body.phase.to_radians() + seconds * (sun / axis.powi(3)).sqrt()
  eccentric = bisect(mean - 1.0, mean + 1.0, it => it - stretch * it.sin() < mean)
  anomaly = 2.0 * (((1.0 + stretch) / (1.0 - stretch)).sqrt() * (eccentric / 2.0).tan()).atan()

  (node, tilt) = (body.node.to_radians(), body.inclination.to_radians())
  to_node = vec3(node.cos(), node.sin(), 0.0)
  to_summit = vec3(-node.sin() * tilt.cos(), node.cos() * tilt.cos(), tilt.sin())
  angle = body.perihelion_angle.to_radians() + anomaly
  outward = to_node * angle.cos() + to_summit * angle.sin()
  onward = to_summit * angle.cos() - to_node * angle.sin()

  width = axis * (1.0 - stretch * stretch)
  swell = 1.0 + stretch * anomaly.cos()
  velocity = (outward * (stretch * anomaly.sin()) + onward * swell) * (sun / width).sqrt()
  (outward * (width / swell), velocity)
}

fn bisect(least: F64, most: F64, is_too_low: fn(F64) -> Bool) -> F64 {
  var low = least, high = most
  for _ in 0..60 {
    middle = (low + high) / 2.0
    if is_too_low(middle) { low = middle } else { high = middle }
  }

  high
}

data Arc { laps: Int, leaving: Vec3<F64>, arriving: Vec3<F64> }

// Every arc, by bisecting on the universal variable z, as in chapter 5 of Bate, Mueller and White's
// Fundamentals of Astrodynamics. The root of z is the angle that's swept, so each number of laps
// has its own range, in which the time falls to a least value and rises again.
fn arcs(from: Vec3<F64>, to: Vec3<F64>, seconds: F64) -> List<Arc> {
  (near, far) = (from.length(), to.length())
  size = (near * far + from.dot(to)).sqrt()
  a = if from.cross(to).z >= 0.0 { size } else { -size }
  var roots: List<(Int, F64)> = [
    (0, bisect(-2000.0, swept(1), it => progress(it, a, near + far).1 < seconds)),
  ]

  // An ellipse is longer than the greatest distance on it from the sun.
  quickest_lap = 2.0 * pi * ((max(near, far) / 2.0).powi(3) / sun).sqrt()
  for laps in 1..=(seconds / quickest_lap).to_int_clamped() {
    (low, high) = (swept(laps), swept(laps + 1))
    bottom = bisect(low, high - 1e-5, it => {
      progress(it + 1e-5, a, near + far).1 < progress(it, a, near + far).1
    })

    if progress(bottom, a, near + far).1 > seconds { break }
    roots.push((laps, bisect(low, bottom, it => progress(it, a, near + far).1 > seconds)))
    roots.push((laps, bisect(bottom, high, it => progress(it, a, near + far).1 < seconds)))
  }

  roots.map(((laps, z)) => {
    y = progress(z, a, near + far).0
    g = a * (y / sun).sqrt()
    Arc {
      laps,
      leaving: (to - from * (1.0 - y / near)) / g,
      arriving: (to * (1.0 - y / far) - from) / g,
    }
  })
}

fn swept(laps: Int) -> F64 { (2.0 * pi * F64(laps)).powi(2) }

// The book's y, and the seconds that the arc takes, or 0 if no arc has this z.
fn progress(z: F64, a: F64, distances: F64) -> (F64, F64) {
  root = z.abs().sqrt()
  (c, s) = if z.abs() < 1e-4 {
    (1.0 / 2.0 - z / 24.0 + z * z / 720.0, 1.0 / 6.0 - z / 120.0 + z * z / 5040.0)
  } else if z > 0.0 {
    (2.0 * (root / 2.0).sin().powi(2) / z, (root - root.sin()) / root.powi(3))
  } else {
    (2.0 * (root / 2.0).sinh().powi(2) / -z, (root.sinh() - root) / root.powi(3))
  }

  y = distances + a * (z * s - 1.0) / c.sqrt()
  (y, if y < 0.0 { 0.0 } else { ((y / c).sqrt().powi(3) * s + a * y.sqrt()) / sun.sqrt() })
}

// The speeds are in km/s, and aren't rounded.
pub data Trip { launch: Int, days: Int, laps: Int, burn: F64, passing: F64 }

pub fn Trip.cost(self, goal: Goal) -> Speed {
  hundredths = (@burn * 100.0).ceil() + if goal == :stop { (@passing * 100.0).ceil() } else { 0.0 }
  Speed.units(hundredths.to_int() else panic("a cost is a number"))
}

pub fn paths(target: Orbit, launch: Int, days: Int) -> List<Trip> {
  (from, earth_velocity) = locate(home, launch)
  (to, target_velocity) = locate(target, launch + days)

  // Low in Earth's well, the craft needs the energy to escape and that of its speed afterward.
  circling = (398_600.4418 / (6378.137 + 300.0)).sqrt()
  arcs(from, to, F64(days) * 86_400.0).map(arc => {
    burn = (circling * 2.0.sqrt()).hypot((arc.leaving - earth_velocity).length()) - circling
    Trip { launch, days, laps: arc.laps, burn, passing: (arc.arriving - target_velocity).length() }
  })
}

pub fn Trip.shown_passing(self) -> Speed { Speed.units((@passing * 100.0).ceil().to_int_clamped()) }

// The cheapest path that counts. A tie goes to the slower arrival, and then to fewer laps.
pub fn trip(target: Orbit, launch: Int, days: Int, goal: Goal, pass: Speed? = none) -> Trip? {
  var counted = paths(target, launch, days)
  if (goal, pass) is (:flyby, some(limit)) { counted.retain(it => it.shown_passing() <= limit) }
  counted.sorted_by(it => (it.cost(goal).units, it.shown_passing().units, it.laps)).first()
}

// A launch on every tenth day of the calendar, and flights from 30 days up, in tens.
pub fn trips(target: Orbit, grid: Grid, goal: Goal, pass: Speed? = none) -> List<Trip> {
  var all = List<Trip>()
  for launch in grid.first_day..=grid.last_day {
    if launch % 10 != 0 { continue }
    for days in 30..=grid.longest_flight by 10 {
      if trip(target, launch, days, goal, pass: pass) is some(found) { all.push(found) }
    }
  }

  all
}

// From the best to the worst, by cost, then by the length of the flight, and then by launch.
fn in_order(all: [Trip], goal: Goal) -> List<Trip> {
  all.sorted_by(it => (it.cost(goal).units, it.days, it.launch))
}

// An asteroid's window has a trip for each of its days, and `trip` is the worst of them.
pub data Row { id: Int, days: List<Trip>, trip: Trip, cost: Speed }

// Tries a window from each launch day in turn, and keeps it only if it's better than those before.
pub fn best_row(id: Int, grid: Grid, goal: Goal, pass: Speed?, window: Int) -> Row? {
  all = in_order(trips(catalog.asteroids[id].orbit, grid, goal, pass: pass), goal)
  var kept: Row? = none
  for opens in grid.first_day..=grid.last_day - window {
    if opens % 10 != 0 { continue }
    var days = List<Trip>()
    for launch in opens..=opens + window by 10 {
      if all.first_where(it => it.launch == launch) is some(best) { days.push(best) }
    }

    if days.size * 10 <= window { continue }
    worst = in_order(days, goal)[days.size - 1]
    if kept is some(row) and in_order([row.trip, worst], goal)[0] == row.trip { continue }
    kept = Row { id, days, trip: worst, cost: worst.cost(goal) }
  }

  kept
}

// The shortlist. A tie goes to the shorter flight, and then to the lower id.
pub fn listed(
  grid: Grid,
  goal: Goal,
  budget: Speed,
  pass: Speed? = none,
  window: Int = 0,
) -> List<Row> {
  rows = catalog.asteroids.filter_map(it => best_row(it.id, grid, goal, pass, window))
  rows.filter(it => it.cost <= budget).sorted_by(it => (it.cost.units, it.trip.days, it.id))
}

// The trip of `days` from `launch`, if it would stand in for the row's own when there's no window.
pub fn picked_trip(
  row: Row,
  launch: Int,
  days: Int,
  goal: Goal,
  budget: Speed,
  pass: Speed?,
) -> Trip? {
  found = try trip(catalog.asteroids[row.id].orbit, launch, days, goal, pass: pass)
  if found != row.trip and found.cost(goal) <= budget { found } else { none }
}

pub fn describe(row: Row) -> Text {
  "{catalog.asteroids[row.id].name} {row.cost} on day {row.trip.launch}, for {row.trip.days} days"
}
