test "there are 480 asteroids, each with its own name, and its position as its id" {
  expect asteroids.size == 480 and Set.of(asteroids.map(it => it.name)).size == 480
  for position, asteroid in asteroids { expect asteroid.id == position }
}

test "each is on an ellipse that astronomers would put in its family" {
  for asteroid in asteroids {
    orbit = asteroid.orbit
    expect 0.0 < orbit.eccentricity < 0.8 and 0.0 < orbit.inclination < 40.0
    expect match asteroid.family {
      :aten => orbit.axis < 1.0 and orbit.farthest() > 0.983
      :apollo => orbit.axis > 1.0 and orbit.nearest() < 1.017
      :amor => 1.017 < orbit.nearest() < 1.3
      :mars_crosser => 1.3 < orbit.nearest() < 1.666
      :main_belt => orbit.nearest() > 1.666 and 2.0 < orbit.axis < 3.3
    }
  }
}

expect Family.all.all(family => asteroids.count(it => it.family == family) >= 40)
