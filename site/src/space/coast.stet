// Flies a spacecraft forward with its engine off. This checks the transfers that lambert.stet
// proposes, so the two share no code, and use different methods.
import math { tau }
import ./orbit { State, sun_gravity }

// Where a craft is after some seconds, on an ellipse or a hyperbola alike. It's none if the
// equation for that doesn't converge. The method is that of universal variables, as in chapter 3 of
// Curtis's Orbital Mechanics for Engineering Students.
pub fn coast(start: State, seconds: F64) -> State? {
  root_gravity = sun_gravity.sqrt()
  distance = start.position.length()
  inverse_axis = 2.0 / distance - start.velocity.length_squared() / sun_gravity
  climb = start.position.dot(start.velocity) / root_gravity

  anomaly = try universal_anomaly(distance, inverse_axis, climb, root_gravity * seconds)
  squared = anomaly * anomaly
  (c, s) = stumpff(inverse_axis * squared)

  // The new state is a mix of the old position and velocity, by Lagrange's coefficients.
  f = 1.0 - squared * c / distance
  g = seconds - squared * anomaly * s / root_gravity
  position = start.position * f + start.velocity * g
  new_distance = position.length()
  f_rate = root_gravity * anomaly * (inverse_axis * squared * s - 1.0) / (distance * new_distance)
  g_rate = 1.0 - squared * c / new_distance
  State { position, velocity: start.position * f_rate + start.velocity * g_rate }
}

// How many times a craft comes back to where it started. One on a hyperbola never does.
pub fn full_laps(start: State, seconds: F64) -> Int {
  inverse_axis = 2.0 / start.position.length() - start.velocity.length_squared() / sun_gravity
  if inverse_axis <= 0.0 { return 0 }
  (seconds * inverse_axis * (sun_gravity * inverse_axis).sqrt() / tau).floor().to_int_clamped()
}

// Solves the universal form of Kepler's equation by Laguerre's method. That can leap about on a
// path that grazes the sun, so the answer is kept between two bounds, and a leap past one halves
// them.
fn universal_anomaly(distance: F64, inverse_axis: F64, climb: F64, time: F64) -> F64? {
  shape = 1.0 - inverse_axis * distance

  // On a hyperbola, time grows exponentially with the anomaly, so a long stride would overflow.
  stride = 3.0 / inverse_axis.abs().sqrt()
  var anomaly = if inverse_axis > 0.0 { inverse_axis * time } else { min(time / distance, stride) }
  var low = 0.0, high = F64.infinity()
  for _ in 0..60 {
    squared = anomaly * anomaly
    z = inverse_axis * squared
    (c, s) = stumpff(z)
    error = climb * squared * c + shape * squared * anomaly * s + distance * anomaly - time
    slope = climb * anomaly * (1.0 - z * s) + shape * squared * c + distance
    bend = climb * (1.0 - z * c) + shape * anomaly * (1.0 - z * s)
    step = 5.0 * error / (slope + (16.0 * slope * slope - 20.0 * error * bend).abs().sqrt())
    if step.abs() <= 1e-9 * anomaly { return anomaly - step }

    if error < 0.0 { low = anomaly } else { high = anomaly }
    anomaly -= max(step, -stride)
    if not (low < anomaly < high) { anomaly = (low + high) / 2.0 }
  }

  none
}

// Stumpff's functions C and S. Near zero their formulas lose digits, so a series takes over.
fn stumpff(z: F64) -> (F64, F64) {
  if z.abs() < 0.01 {
    return (
      1.0 / 2.0 - z * (1.0 / 24.0 - z * (1.0 / 720.0 - z / 40_320.0)),
      1.0 / 6.0 - z * (1.0 / 120.0 - z * (1.0 / 5040.0 - z / 362_880.0)),
    )
  }

  root = z.abs().sqrt()
  (cosine, sine) = if z > 0.0 { (root.cos(), root.sin()) } else { (root.cosh(), root.sinh()) }
  ((1.0 - cosine) / z, (root - sine) / (z * root))
}
