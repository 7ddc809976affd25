// Changes of speed, which are what a mission pays with.

// In km/s. Costs and budgets are exact hundredths, so the figures that the page shows are the very
// ones that it adds up and compares.
pub type Speed = Decimal(2)

// The height of the circular orbit around Earth that every mission starts from.
pub const parking_height_km = 300

const earth_gravity = 398_600.4418
const parking_radius = 6378.137 + F64(parking_height_km)

// The burn in the parking orbit that leaves a craft with `excess` km/s once it's clear of Earth.
pub fn escape_burn(excess: F64) -> F64 {
  orbiting_squared = earth_gravity / parking_radius
  (excess * excess + 2.0 * orbiting_squared).sqrt() - orbiting_squared.sqrt()
}

// No burn is more than this, so adding two can't overflow.
pub const most_speed: Speed = 300_000.01

// It's none for what no speed can be, such as NaN, or one that's faster than light.
pub fn rounded_up(km_a_second: F64) -> Speed? {
  // A cost is never understated, and is overstated by about a hundredth at most.
  claim if result is some(speed) {
    speed.units >= 0 and km_a_second * 100.0 <= F64(speed.units) <= km_a_second * 100.0 + 1.001
  }

  claim if result is some(speed) { speed <= most_speed }
  claim (result is not none) == (0.0 <= km_a_second <= 300_000.0)

  if not (0.0 <= km_a_second <= 300_000.0) { return none }
  Speed.units(try (km_a_second * 100.0).ceil().to_int())
}

expect escape_burn(0.0).is_near(3.2, 0.001)
expect escape_burn(2.945).is_near(3.59, 0.001)  // That's the textbook figure for going to Mars.
expect rounded_up(3.2001) == some(3.21) and rounded_up(3.25) == some(3.25)
expect rounded_up(F64.nan()) is none and rounded_up(-0.001) is none
