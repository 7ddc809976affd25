import math { pi }
import vectors { vec3 }
import ./newton
import ./orbit { Orbit, State, au, earth, mars, seconds_a_day }

fn point(distance: F64, degrees: F64, height: F64 = 0.0) -> Vector {
  vec3(distance * degrees.to_radians().cos(), distance * degrees.to_radians().sin(), height) * au
}

test "nearly half a lap, in Hohmann's time, is Hohmann's transfer" {
  seconds = pi * ((1.262 * au).powi(3) / sun_gravity).sqrt()
  [arc] =
    solve(point(1.0, 0.0), point(1.524, each(179.999, 180.001)), seconds) else panic("not one arc")
  expect arc.leaving.y.is_near(32.731, 0.001) and arc.arriving.y.is_near(-21.477, 0.001)
}

// It left on July 30, 2020, and landed 203 days later. Published figures for that launch day put
// its energy between 14 and 15 km²/s².
test "Perseverance's trip to Mars needs the launch energy that it had" {
  (from, to) = (earth.state_on(18_473.5), mars.state_on(18_676.9))
  [arc] = solve(from.position, to.position, 203.4 * seconds_a_day) else panic("not one arc")
  expect 14.0 < (arc.leaving - from.velocity).length_squared() < 15.0
}

test "the arc that a planet follows is found from two of its positions" {
  days = each(1.0, 100.0, 340.0, 350.0, 686.0)
  (from, to) = (mars.state_on(22_000.0), mars.state_on(22_000.0 + days))
  arc = solve(from.position, to.position, days * seconds_a_day).first() else panic("no arc")
  expect (arc.leaving - from.velocity).length() < 1e-6
  expect (arc.arriving - to.velocity).length() < 1e-6
}

test "so is that of any body, however many laps it makes" (stretch: u8, phase: u8, time: u16) {
  body = Orbit {
    axis: 0.7,
    eccentricity: F64(stretch) / 270.0,
    inclination: 9.0,
    phase: F64(phase),
  }

  days = 10.0 + F64(time % 1500)
  (from, to) = (body.state_on(22_000.0), body.state_on(22_000.0 + days))
  own = solve(from.position, to.position, days * seconds_a_day).count(arc => {
    (arc.leaving - from.velocity).length() < 1e-5 and (arc.arriving - to.velocity).length() < 1e-5
  })

  expect own == 1
}

test "gravity carries a craft along the arc, be it an ellipse or a hyperbola" {
  (from, days) = (point(1.0, 0.0), each(40, 109, 110, 111, 300, 720))
  to = point(each(0.8, 1.5, 3.0), each(40.0, 90.0, 150.0), height: 0.2)
  arc = solve(from, to, F64(days) * seconds_a_day).first() else panic("no arc")
  end = newton.fly(State { position: from, velocity: arc.leaving }, days)
  expect newton.agree(end, State { position: to, velocity: arc.arriving })
}

// The least ellipse through these takes 248 days a lap, so there's no time for a third.
test "gravity carries it along each of the two arcs of one lap, and of two" {
  (from, to) = (point(1.0, 0.0), point(0.8, 90.0, height: 0.1))
  arcs = solve(from, to, 720.0 * seconds_a_day)
  expect Set.of(arcs.map(it => it.leaving.x.to_fixed(3))).size == 5 and arcs.size == 5
  for arc in arcs {
    end = newton.fly(State { position: from, velocity: arc.leaving }, 720, steps_a_day: 64)
    expect newton.agree(end, State { position: to, velocity: arc.arriving })
  }
}

test "two arcs are found as soon as there's time for a lap, though they're nearly one" {
  curve = Curve { lambda: each(-0.999, -0.7, 0.0, 0.3, 0.9, 0.999), laps: each(1.0, 2.0, 5.0) }
  times = List.filled_by(20_000, i => curve.at(F64(i) / 40_000.0).0)
  least = times.min_by(it => it.ordered_bits()) else panic("there are times")
  expect F64(find_every_x(curve.lambda, least + 1e-9).size) == 2.0 * curve.laps + 1.0
  expect F64(find_every_x(curve.lambda, least - 1e-6).size) == 2.0 * curve.laps - 1.0
}

test "there's an arc for any two points out of line with the sun" (turn: u8, far: u8, days: u8) {
  from = point(1.0, 0.0)
  to = point(0.5 + F64(far) / 100.0, 0.01 + F64(turn) * 359.98 / 255.0)
  arcs = solve(from, to, F64(Int(days) * 3 + 10) * seconds_a_day)
  expect arcs.size % 2 == 1 and arcs.all(arc => from.cross(arc.leaving).z > 0.0)
}

expect solve(vec3(au, 0.0, 0.0), vec3(-2.0 * au, 0.0, 0.0), 2e7).is_empty()
expect solve(vec3(au, 0.0, 0.0), vec3(au, 0.0, 0.0), 2e7).is_empty()
