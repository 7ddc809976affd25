// Lambert's problem: how fast to leave one point so as to reach another in a given time. The method
// and its symbols are from Izzo's "Revisiting Lambert's problem" (2015).
import math { pi }
import ./orbit { Vector, sun_gravity }

// The velocities at the two ends of an arc, in km/s.
pub data Arc { leaving: Vector, arriving: Vector }

// Finds every arc that goes around the sun the way that Earth does, from the fewest full laps up.
// There are none if the two points are in line with the sun, since no one plane holds all three.
pub fn solve(from: Vector, to: Vector, seconds: F64) -> List<Arc> {
  (from_distance, to_distance) = (from.length(), to.length())
  chord = (to - from).length()
  half_perimeter = (from_distance + to_distance + chord) / 2.0

  normal = from.cross(to).normalize() else return []
  way = if normal.z >= 0.0 { 1.0 } else { -1.0 }
  lambda = way * max(1.0 - chord / half_perimeter, 0.0).sqrt()
  time = seconds * (2.0 * sun_gravity / half_perimeter).sqrt() / half_perimeter
  gamma = (sun_gravity * half_perimeter / 2.0).sqrt()
  rho = (from_distance - to_distance) / chord

  find_every_x(lambda, time).map(x => {
    y = y_for(x, lambda)

    // Each velocity has a part that points away from the sun, and a part that goes around it.
    outward_from = gamma * ((lambda * y - x) - rho * (lambda * y + x))
    outward_to = -gamma * ((lambda * y - x) + rho * (lambda * y + x))
    around = normal * (way * gamma * (1.0 - rho * rho).sqrt() * (y + lambda * x))

    Arc {
      leaving: (from * outward_from + around.cross(from)) / (from_distance * from_distance),
      arriving: (to * outward_to + around.cross(to)) / (to_distance * to_distance),
    }
  })
}

// Each orbit through the points has its own x, which is between -1 and 1 for an ellipse. With no
// full lap, the time falls as x grows, so just one x takes `time`. With laps, it falls and then
// rises without bound, so either none does, or there's one on each side of any x that's quicker.
fn find_every_x(lambda: F64, time: F64) -> List<F64> {
  var found = List<F64>()
  direct = Curve { lambda, laps: 0.0 }
  if direct.find_x(time, first_guess(lambda, time), slow: -1.0, quick: F64.infinity()) is some(x) {
    found.push(x)
  }

  // No lap takes less than pi.
  for laps in 1..=(time / pi).floor().to_int_clamped() {
    curve = Curve { lambda, laps: F64(laps) }
    quick = curve.find_quicker_x(time) else break
    for slow in [-1.0, 1.0] {
      guess = guess_with_laps(curve.laps, time, slow)
      if curve.find_x(time, guess, slow, quick) is some(x) { found.push(x) }
    }
  }

  found
}

// How the time of flight depends on x, for one number of full laps.
data Curve { lambda: F64, laps: F64 }

// The time at x, and its first two derivatives.
fn Curve.at(self, x: F64) -> (F64, F64, F64) {
  (y, cube, rest) = (y_for(x, @lambda), @lambda * @lambda * @lambda, 1.0 - x * x)
  lapping = if @laps > 0.0 { @laps * pi / (rest * rest.sqrt()) } else { 0.0 }
  taken = time_for(x, y, @lambda) + lapping
  slope = (3.0 * taken * x - 2.0 + 2.0 * cube * x / y) / rest
  bend =
    (3.0 * taken + 5.0 * x * slope + 2.0 * (1.0 - @lambda * @lambda) * cube / (y * y * y)) / rest

  (taken, slope, bend)
}

// Finds the x that takes `time`, by Halley's method. It lies between `slow`, which takes longer,
// and `quick`. Those close in, and a step that would leave them halves them instead.
fn Curve.find_x(self, time: F64, guess: F64, slow: F64, quick: F64) -> F64? {
  var x = guess, too_slow = slow, too_quick = quick
  for _ in 0..60 {
    if not (min(too_slow, too_quick) < x < max(too_slow, too_quick)) {
      x = (too_slow + too_quick) / 2.0
    }

    (taken, slope, bend) = @at(x)
    error = taken - time
    if error.abs() <= 1e-11 * time { return x }
    if error > 0.0 { too_slow = x } else { too_quick = x }

    // Far from the answer, Halley's correction can point the wrong way.
    correction = (1.0 - error * bend / (2.0 * slope * slope)).clamp(0.5, 2.0)
    x -= error / (slope * correction)
  }

  none
}

// Heads for the least time by Newton's method, and stops at the first x that takes less than
// `time`. The least is between 0 and 1, since the slope at 0 is always -2.
fn Curve.find_quicker_x(self, time: F64) -> F64? {
  var x = 0.0, low = 0.0, high = 1.0
  for _ in 0..60 {
    (taken, slope, bend) = @at(x)
    if taken < time { return x }
    if slope.abs() < 1e-7 { break }

    if slope < 0.0 { low = x } else { high = x }
    x -= slope / bend
    if not (low < x < high) { x = (low + high) / 2.0 }
  }

  none
}

// `side` is -1 for the lesser of the two answers, and 1 for the greater.
fn guess_with_laps(laps: F64, time: F64, side: F64) -> F64 {
  ratio = if side < 0.0 { (laps + 1.0) * pi / (8.0 * time) } else { 8.0 * time / (laps * pi) }
  power = (ratio * ratio).cbrt()
  (power - 1.0) / (power + 1.0)
}

fn first_guess(lambda: F64, time: F64) -> F64 {
  time_at_0 = lambda.acos() + lambda * (1.0 - lambda * lambda).sqrt()
  time_at_1 = 2.0 / 3.0 * (1.0 - lambda.powi(3))
  if time >= time_at_0 {
    (time_at_0 / time).powi(2).cbrt() - 1.0
  } else if time <= time_at_1 {
    2.5 * time_at_1 * (time_at_1 - time) / (time * (1.0 - lambda.powi(5))) + 1.0
  } else {
    ((time / time_at_0).ln() / (time_at_1 / time_at_0).ln()).exp2() - 1.0
  }
}

fn y_for(x: F64, lambda: F64) -> F64 { (1.0 - lambda * lambda * (1.0 - x * x)).sqrt() }

// The time with no full lap.
fn time_for(x: F64, y: F64, lambda: F64) -> F64 {
  if (x - 1.0).abs() < 0.01 { return time_near_parabola(x, y, lambda) }

  root = (1.0 - x * x).abs().sqrt()
  sine = (y - x * lambda) * root
  psi = if x < 1.0 { sine.atan2(x * y + lambda * (1.0 - x * x)) } else { sine.asinh() }
  (psi / root - x + lambda * y) / (1.0 - x * x)
}

// Near x = 1 the usual formula divides zero by zero, so this sums Battin's series.
fn time_near_parabola(x: F64, y: F64, lambda: F64) -> F64 {
  eta = y - lambda * x
  ratio = (1.0 - lambda - x * eta) / 2.0
  var term = 4.0 / 3.0, sum = 0.0
  for n in 0..12 {
    sum += term
    term *= (F64(n) + 3.0) / (F64(n) + 2.5) * ratio
  }

  (eta * eta * eta * sum + 4.0 * lambda * eta) / 2.0
}
