import vectors { vec3 }
import ../search/catalog
import ../search/transfer { Dates }
import ../space/newton
import ../space/orbit { earth, mars }

test "north of the sun is up, and the view's reach is its radius" {
  positions = [vec3(2.0, 1.0, 0.3) * au, vec3(-1.0, -0.5, 0.0) * au]
  expect Sky { reach: 2.0 }.line(positions) == "M130.0 -65.0L-65.0 32.5"
  expect Sky { reach: 2.0 }.dots(positions) == "M130.0 -65.0h0M-65.0 32.5h0"
}

test "a course runs from Earth to its target, and fits the view around it" {
  trip = transfer.on_dates(mars, Dates { launch: 18_473, arrival: 18_676 }, :stop, none)
    else panic("no trip")
  whole = course(trip)
  expect whole[0] == earth.state_on(18_473.0).position
  expect (whole[whole.size - 1] - mars.state_on(18_676.0).position).length() < 1.0
  part = course(trip, part: 100.0 / 203.0)
  expect (part[part.size - 1] - newton.fly(trip.start, 100).position).length() < 1.0

  points = whole.map(it => Sky.around(whole).point(it))
  expect points.all(it => it.x.hypot(it.y) < radius) and points.any(it => it.x.hypot(it.y) > 115.0)
}

// The laps that a line makes about an axis. One step may swing most of the way around, if it's deep
// inside the sun's disk.
fn laps_of(line: [Vector], axis: Vector) -> F64 {
  var angle = 0.0
  for i in 1..line.size {
    step = angle_between(line[i - 1], line[i])
    angle += if line[i - 1].cross(line[i]).dot(axis) >= 0.0 { step } else { tau - step }
  }

  angle / tau
}

fn angle_between(a: Vector, b: Vector) -> F64 { a.cross(b).length().atan2(a.dot(b)) }

test "every path is drawn to its end, with all of its laps and no corner outside the sun's disk" (
  n: u16,
  launch: u16,
  flight: u8,
) {
  target = catalog.asteroids[Int(n) % 480].orbit
  day = 21_190 + Int(launch) % 365 * 10
  dates = Dates { launch: day, arrival: day + 720 - Int(flight) % 70 * 10 }
  for path in transfer.paths_on(target, dates) {
    line = course(path)
    expect (line[line.size - 1] - target.state_on(F64(dates.arrival)).position).length() < 100.0
    expect laps_of(line, path.start.position.cross(path.start.velocity)).floor() == F64(path.laps)
      and line.size < 3000
    for i in 1..line.size - 1 {
      (before, after) = (line[i] - line[i - 1], line[i + 1] - line[i])

      // The tip of a hairpin is a corner at any scale that the map has.
      if line[i].length() < 0.03 * au or before.length() + after.length() < 1e-5 * au { continue }
      expect angle_between(before, after).to_degrees() < 3.0
    }
  }
}
