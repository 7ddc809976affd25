// Where a body that circles the sun is on a given day. The x-y plane is that of Earth's orbit.
import math { pi, tau }
import vectors { Vec3, vec3 }

// The astronomical unit, in km.
pub const au = 149_597_870.7

// The sun's mass times the constant of gravity, in km³/s².
pub const sun_gravity = 1.32712440018e11

pub const seconds_a_day = 86_400.0

// Days count from January 1, 1970. This one is noon on January 1, 2000, which astronomers call
// J2000.
const epoch = 10_957.5

pub type Vector = Vec3<F64>

// A position in km and a velocity in km/s, both relative to the sun.
pub data State { position: Vector, velocity: Vector }

// An ellipse around the sun. Its angles are in degrees.
pub data Orbit {
  // Half the ellipse's length, in au.
  axis: F64,
  eccentricity: F64 = 0.0,
  inclination: F64 = 0.0,
  // The direction in which the body rises through Earth's plane.
  node: F64 = 0.0,
  // How far past the node the body comes nearest to the sun.
  perihelion_angle: F64 = 0.0,
  // How much of a lap had passed at the epoch since that nearest point, which is the mean anomaly.
  phase: F64 = 0.0,
}

// The planets have their mean elements at the epoch, from JPL's table of approximate positions.
pub const earth = Orbit {
  axis: 1.00000261,
  eccentricity: 0.01671123,
  perihelion_angle: 102.93768193,
  phase: -2.47311027,
}

pub const mars = Orbit {
  axis: 1.52371034,
  eccentricity: 0.0933941,
  inclination: 1.84969142,
  node: 49.55953891,
  perihelion_angle: -73.5031685,
  phase: 19.39019754,
}

// The least and the greatest distance from the sun, in au.
pub fn Orbit.nearest(self) -> F64 { @axis * (1.0 - @eccentricity) }
pub fn Orbit.farthest(self) -> F64 { @axis * (1.0 + @eccentricity) }

pub fn Orbit.days_a_lap(self) -> F64 {
  tau * ((@axis * au).powi(3) / sun_gravity).sqrt() / seconds_a_day
}

pub fn Orbit.state_on(self, day: F64) -> State {
  mean_anomaly = @phase.to_radians() + tau * (day - epoch) / @days_a_lap()
  @state_at(eccentric_anomaly(mean_anomaly.floor_mod(tau), @eccentricity))
}

// The state at an eccentric anomaly, which goes from 0 to tau around the ellipse.
pub fn Orbit.state_at(self, anomaly: F64) -> State {
  long_radius = @axis * au
  short_radius = long_radius * (1.0 - @eccentricity * @eccentricity).sqrt()
  (sine, cosine) = (anomaly.sin(), anomaly.cos())
  radians_a_second = tau / (@days_a_lap() * seconds_a_day) / (1.0 - @eccentricity * cosine)

  State {
    position: @in_space(long_radius * (cosine - @eccentricity), short_radius * sine),
    velocity: @in_space(-long_radius * sine, short_radius * cosine) * radians_a_second,
  }
}

// Turns a vector in the orbit's own plane, where x points to the perihelion, into one in space.
fn Orbit.in_space(self, x: F64, y: F64) -> Vector {
  (along_node, across_node) = rotated(x, y, @perihelion_angle)
  (level, height) = rotated(across_node, 0.0, @inclination)
  (space_x, space_y) = rotated(along_node, level, @node)
  vec3(space_x, space_y, height)
}

fn rotated(x: F64, y: F64, degrees: F64) -> (F64, F64) {
  (sine, cosine) = (degrees.to_radians().sin(), degrees.to_radians().cos())
  (x * cosine - y * sine, x * sine + y * cosine)
}

// Solves Kepler's equation by Newton's method, which converges from pi for every ellipse.
fn eccentric_anomaly(mean_anomaly: F64, eccentricity: F64) -> F64 {
  var anomaly = pi
  for _ in 0..50 {
    error = anomaly - eccentricity * anomaly.sin() - mean_anomaly
    anomaly -= error / (1.0 - eccentricity * anomaly.cos())
    if error.abs() < 1e-12 { break }
  }

  anomaly
}
