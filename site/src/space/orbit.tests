import ../testing/samples { day_number }
import ./newton

expect earth.days_a_lap().is_near(365.256, 0.01)
expect mars.days_a_lap().is_near(686.98, 0.02)

test "Earth is nearest to the sun in January, and farthest in July" {
  for (date, distance) in [("2030-01-03", 0.9833), ("2030-07-04", 1.0167)] {
    expect (earth.state_on(F64(day_number(date))).position.length() / au).is_near(distance, 0.0002)
  }
}

test "Earth is on the negative x axis at the March equinox of 2000" {
  position = earth.state_on(F64(day_number("2000-03-20")) + 7.6 / 24.0).position / au
  expect position.x < -0.99 and position.y.abs() < 0.0005 and position.z == 0.0
}

test "Mars is 0.3727 au from Earth at its close approach of 2003" {
  closest = F64(day_number("2003-08-27")) + 0.4
  gap = mars.state_on(closest).position - earth.state_on(closest).position
  expect (gap.length() / au).is_near(0.3727, 0.001)
}

test "a body moves as gravity would move it" (stretch: u8, tilt: u8, turn: u8, phase: u16) {
  body = Orbit {
    axis: 1.7,
    eccentricity: F64(stretch) / 320.0,
    inclination: F64(tilt) / 4.0,
    node: F64(turn),
    perihelion_angle: 300.0 - F64(turn) * 2.0,
    phase: F64(phase),
  }

  expect newton.agree(newton.fly(body.state_on(22_000.0), 200), body.state_on(22_200.0))
}
