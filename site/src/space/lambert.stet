// Lambert's problem: how fast to leave one point so as to reach another in a given time. The method
// and its symbols are from Izzo's "Revisiting Lambert's problem" (2015).
import ./orbit { Vector, sun_gravity }

// The velocities at the two ends of an arc, in km/s.
pub data Arc { leaving: Vector, arriving: Vector }

// Finds the arc that goes around the sun the way that Earth does, by less than one lap. There's
// none if the two points are in line with the sun, since no one plane holds all three.
pub fn solve(from: Vector, to: Vector, seconds: F64) -> Arc? {
  (from_distance, to_distance) = (from.length(), to.length())
  chord = (to - from).length()
  half_perimeter = (from_distance + to_distance + chord) / 2.0

  normal = try from.cross(to).normalize()
  way = if normal.z >= 0.0 { 1.0 } else { -1.0 }
  lambda = way * max(1.0 - chord / half_perimeter, 0.0).sqrt()
  x = try find_x(lambda, seconds * (2.0 * sun_gravity / half_perimeter).sqrt() / half_perimeter)
  y = y_for(x, lambda)

  // Each velocity has a part that points away from the sun, and a part that goes around it.
  gamma = (sun_gravity * half_perimeter / 2.0).sqrt()
  rho = (from_distance - to_distance) / chord
  outward_from = gamma * ((lambda * y - x) - rho * (lambda * y + x))
  outward_to = -gamma * ((lambda * y - x) + rho * (lambda * y + x))
  around = normal * (way * gamma * (1.0 - rho * rho).sqrt() * (y + lambda * x))

  Arc {
    leaving: (from * outward_from + around.cross(from)) / (from_distance * from_distance),
    arriving: (to * outward_to + around.cross(to)) / (to_distance * to_distance),
  }
}

// Each arc between the points has its own x, which is under 1 for an ellipse. This finds the one
// that takes `time`, by Halley's method.
fn find_x(lambda: F64, time: F64) -> F64? {
  var x = first_guess(lambda, time)
  cube = lambda * lambda * lambda
  for _ in 0..30 {
    y = y_for(x, lambda)
    taken = time_for(x, y, lambda)
    error = taken - time
    if error.abs() <= 1e-11 * time { return x }

    slope = (3.0 * taken * x - 2.0 + 2.0 * cube * x / y) / (1.0 - x * x)
    bend = (3.0 * taken + 5.0 * x * slope + 2.0 * (1.0 - lambda * lambda) * cube / (y * y * y))
      / (1.0 - x * x)

    // Far from the answer, Halley's correction can point the wrong way or pass the pole at -1.
    correction = (1.0 - error * bend / (2.0 * slope * slope)).clamp(0.5, 2.0)
    x = max(x - error / (slope * correction), (x - 1.0) / 2.0)
  }

  none
}

fn first_guess(lambda: F64, time: F64) -> F64 {
  time_at_0 = lambda.acos() + lambda * (1.0 - lambda * lambda).sqrt()
  time_at_1 = 2.0 / 3.0 * (1.0 - lambda.powi(3))
  if time >= time_at_0 {
    (time_at_0 / time).powi(2).cbrt() - 1.0
  } else if time <= time_at_1 {
    2.5 * time_at_1 * (time_at_1 - time) / (time * (1.0 - lambda.powi(5))) + 1.0
  } else {
    ((time / time_at_0).ln() / (time_at_1 / time_at_0).ln()).exp2() - 1.0
  }
}

fn y_for(x: F64, lambda: F64) -> F64 { (1.0 - lambda * lambda * (1.0 - x * x)).sqrt() }

fn time_for(x: F64, y: F64, lambda: F64) -> F64 {
  if (x - 1.0).abs() < 0.01 { return time_near_parabola(x, y, lambda) }

  root = (1.0 - x * x).abs().sqrt()
  sine = (y - x * lambda) * root
  psi = if x < 1.0 { sine.atan2(x * y + lambda * (1.0 - x * x)) } else { sine.asinh() }
  (psi / root - x + lambda * y) / (1.0 - x * x)
}

// Near x = 1 the usual formula divides zero by zero, so this sums Battin's series.
fn time_near_parabola(x: F64, y: F64, lambda: F64) -> F64 {
  eta = y - lambda * x
  ratio = (1.0 - lambda - x * eta) / 2.0
  var term = 4.0 / 3.0, sum = 0.0
  for n in 0..12 {
    sum += term
    term *= (F64(n) + 3.0) / (F64(n) + 2.5) * ratio
  }

  (eta * eta * eta * sum + 4.0 * lambda * eta) / 2.0
}
