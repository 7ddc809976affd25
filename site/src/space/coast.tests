import vectors { vec3 }
import ./newton
import ./orbit { au, earth, seconds_a_day }

fn coasts_as_gravity_says(start: State, days: Int) -> Bool {
  end = coast(start, F64(days) * seconds_a_day) else return false
  newton.agree(end, newton.fly(start, days))
}

test "a craft coasts as gravity would move it" (forward: u8, outward: i8, upward: i8, time: u8) {
  velocity = vec3(F64(outward) / 12.0, 24.0 + F64(forward) / 8.0, F64(upward) / 12.0)
  expect coasts_as_gravity_says(State { position: vec3(au, 0.0, 0.0), velocity }, Int(time) * 3)
}

test "it does so at the speed of escape, and on either side of that" {
  speed = (2.0 * sun_gravity / au).sqrt() * each(0.999, 1.0 - 1e-9, 1.0, 1.0 + 1e-9, 1.001, 4.0)
  start = State { position: vec3(au, 0.0, 0.0), velocity: vec3(0.0, speed, 0.0) }
  expect coasts_as_gravity_says(start, each(0, 30, 720))
}

test "a velocity that isn't a number leads nowhere" {
  start = State { position: vec3(au, 0.0, 0.0), velocity: vec3(F64.nan(), 30.0, 0.0) }
  expect coast(start, 1e6) is none
}

test "a lap is full only once it's over, and a craft that escapes makes none" {
  home = earth.state_on(22_000.0)
  expect [1.0, 365.0, 366.0, 730.0, 731.0].map(days => full_laps(home, days * seconds_a_day))
    == [0, 0, 1, 1, 2]
  expect full_laps(State { ..home, velocity: home.velocity * 1.5 }, 1e12) == 0
}
