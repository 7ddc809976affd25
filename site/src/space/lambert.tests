import math { pi }
import vectors { vec3 }
import ./newton
import ./orbit { State, au, earth, mars, seconds_a_day }

fn point(distance: F64, degrees: F64, height: F64 = 0.0) -> Vector {
  vec3(distance * degrees.to_radians().cos(), distance * degrees.to_radians().sin(), height) * au
}

test "nearly half a lap, in Hohmann's time, is Hohmann's transfer" {
  seconds = pi * ((1.262 * au).powi(3) / sun_gravity).sqrt()
  arc = solve(point(1.0, 0.0), point(1.524, each(179.999, 180.001)), seconds) else panic("no arc")
  expect arc.leaving.y.is_near(32.731, 0.001) and arc.arriving.y.is_near(-21.477, 0.001)
}

// It left on July 30, 2020, and landed 203 days later. Published figures for that launch day put
// its energy between 14 and 15 km²/s².
test "Perseverance's trip to Mars needs the launch energy that it had" {
  (from, to) = (earth.state_on(18_473.5), mars.state_on(18_676.9))
  arc = solve(from.position, to.position, 203.4 * seconds_a_day) else panic("no arc")
  expect 14.0 < (arc.leaving - from.velocity).length_squared() < 15.0
}

test "the arc that a planet follows is found from two of its positions" {
  days = each(1.0, 100.0, 340.0, 350.0, 686.0)
  (from, to) = (mars.state_on(22_000.0), mars.state_on(22_000.0 + days))
  arc = solve(from.position, to.position, days * seconds_a_day) else panic("no arc")
  expect (arc.leaving - from.velocity).length() < 1e-6
  expect (arc.arriving - to.velocity).length() < 1e-6
}

test "gravity carries a craft along the arc, be it an ellipse or a hyperbola" {
  (from, days) = (point(1.0, 0.0), each(40, 109, 110, 111, 300, 720))
  to = point(each(0.8, 1.5, 3.0), each(40.0, 90.0, 150.0), height: 0.2)
  arc = solve(from, to, F64(days) * seconds_a_day) else panic("no arc")
  end = newton.fly(State { position: from, velocity: arc.leaving }, days)
  expect newton.agree(end, State { position: to, velocity: arc.arriving })
}

test "there's an arc for any two points out of line with the sun" (turn: u8, far: u8, days: u8) {
  from = point(1.0, 0.0)
  to = point(0.5 + F64(far) / 100.0, 0.01 + F64(turn) * 359.98 / 255.0)
  arc = solve(from, to, F64(Int(days) * 3 + 10) * seconds_a_day) else panic("no arc")
  expect from.cross(arc.leaving).z > 0.0
}

expect solve(vec3(au, 0.0, 0.0), vec3(-2.0 * au, 0.0, 0.0), 2e7) is none
expect solve(vec3(au, 0.0, 0.0), vec3(au, 0.0, 0.0), 2e7) is none
