import vectors { vec3 }
import ../search/transfer { Dates }
import ../space/orbit { earth, mars }

test "north of the sun is up, and the view's reach is its radius" {
  positions = [vec3(2.0, 1.0, 0.3) * au, vec3(-1.0, -0.5, 0.0) * au]
  expect Sky { reach: 2.0 }.line(positions) == "M130.0 -65.0L-65.0 32.5"
  expect Sky { reach: 2.0 }.dots(positions) == "M130.0 -65.0h0M-65.0 32.5h0"
}

test "a course runs from Earth to its target, and fits the view around it" {
  trip =
    transfer.on_dates(mars, Dates { launch: 18_473, arrival: 18_676 }, :stop) else panic("no trip")
  whole = course(trip)
  expect whole[0] == earth.state_on(18_473.0).position
  expect (whole[120] - mars.state_on(18_676.0).position).length() < 1.0
  expect (course(trip, part: 0.5)[120] - whole[60]).length() < 1.0

  points = whole.map(it => Sky.around(whole).point(it))
  expect points.all(it => it.x.hypot(it.y) < radius) and points.any(it => it.x.hypot(it.y) > 115.0)
}
