// The solar system seen from above, as SVG paths. The sun is at the origin.
import math { tau }
import ../search/transfer { Transfer }
import ../space/coast { coast }
import ../space/orbit { Orbit, State, Vector, au, seconds_a_day, sun_gravity }

// How far from the sun the picture shows for certain, in its own units.
pub const radius = 130.0

pub data Point { x: F64, y: F64 }

// `reach` is the distance, in au, that `radius` stands for.
pub data Sky { reach: F64 }

// The closest view that has all of the course in it, with a margin.
pub fn Sky.around(course: [Vector]) -> Sky {
  farthest = course.map(it => it.length() / au).max_by(it => it.ordered_bits()) else 1.0
  Sky { reach: farthest * 1.08 }
}

// SVG's y points down, and turning that over makes the planets go counterclockwise.
pub fn Sky.point(self, position: Vector) -> Point {
  scale = radius / (@reach * au)
  Point { x: position.x * scale, y: -position.y * scale }
}

pub fn Sky.line(self, positions: [Vector]) -> Text { "M{@coordinates(positions).join("L")}" }

// A line of no length is drawn as a dot, by its round ends.
pub fn Sky.dots(self, positions: [Vector]) -> Text {
  @coordinates(positions).map(it => "M{it}h0").join("")
}

fn Sky.coordinates(self, positions: [Vector]) -> List<Text> {
  positions.map(position => {
    point = @point(position)
    "{point.x.to_fixed(1)} {point.y.to_fixed(1)}"
  })
}

const segments = 120

pub fn lap(body: Orbit) -> List<Vector> {
  List.filled_by(segments + 1, i => body.state_at(tau * F64(i) / F64(segments)).position)
}

// The craft's path over a part of its flight, where 1 is the whole. Even steps of time would cut
// the corners, since a craft turns fastest near the sun, and may pass it several times.
pub fn course(trip: Transfer, part: F64 = 1.0) -> List<Vector> {
  seconds = F64(trip.dates.flight_days()) * seconds_a_day * part
  var positions: List<Vector> = [trip.start.position]
  var time = 0.0, state = trip.start
  while time < seconds {
    time = min(time + smooth_step(state), seconds)
    state = coast(trip.start, time) else continue
    positions.push(state.position)
  }

  positions
}

// In radians. It's about two degrees.
const most_turn = 0.04

// A step of fewer seconds than this would be too small to see.
const least_step = 600.0

// The seconds in which a craft can turn only a little, and go only a little way around the sun.
fn smooth_step(state: State) -> F64 {
  (distance, speed) = (state.position.length(), state.velocity.length())
  pull = sun_gravity / (distance * distance)
  max(most_turn * min(speed / pull, distance / speed), least_step)
}
