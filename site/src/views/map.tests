import test_tabs { BrowserTab, css, wait }
import ../testing/browsing { figures, open_mission, open_spring_mission, set_budget }
import ../testing/charts { plot }
import ../testing/paths { corners_in }

with test_tabs

fn center(tab: BrowserTab, selector: Str) -> Point {
  [x, y] = ["cx", "cy"].filter_map(name => tab.attribute(css(selector), name)?.to_float())
    else panic("a circle has a center")
  Point { x, y }
}

fn craft_is_at(tab: BrowserTab, body: Str) -> Bool {
  (craft, there) = (center(tab, ".craft"), center(tab, "g.{body} circle"))
  (craft.x - there.x).hypot(craft.y - there.y) < 0.01
}

fn date(tab: BrowserTab) -> Text { tab.texts(css("time")).join("") }

test "the flight plays once by itself, and ends at the asteroid" {
  tab = open_spring_mission()
  tab.set_frame_rate(10)
  expect tab.is_visible("Pause") and not craft_is_at(tab, "target")
  wait(6s)
  expect date(tab) == "4 Aug 2030" and craft_is_at(tab, "target")

  tab.click("Play the flight")
  wait(1s)
  tab.click("Pause")
  paused_on = date(tab)
  wait(1s)
  expect paused_on.ends_with("Apr 2030") and date(tab) == paused_on
}

test "the slider stops the flight on a day, and the first finds the craft at Earth" {
  tab = open_spring_mission()
  wait(1s)
  tab.type("Day of the flight", "0")
  wait(1s)
  expect date(tab) == "27 Mar 2030" and craft_is_at(tab, "earth") and not craft_is_at(tab, "target")

  // A week after the March equinox, Earth is some 6 degrees past the left of the sun.
  home = center(tab, "g.earth circle")
  expect home.y.atan2(-home.x).to_degrees().is_near(6.0, 0.5)
}

test "taking hold of the slider stops the flight, even before it has been moved" {
  tab = open_spring_mission()
  tab.fire_event("Day of the flight", "pointerdown")
  wait(1s)
  expect date(tab) == "27 Mar 2030" and tab.is_visible("Play the flight")
}

test "the map follows the dates that are picked on the chart" {
  tab = open_spring_mission()
  tab.type("Day of the flight", "130")
  tab.press_in(plot, "up")
  expect date(tab) == "14 Aug 2030" and tab.value("Day of the flight") == "140"
  expect craft_is_at(tab, "target")
}

test "someone who asks for less motion sees the finished flight" {
  tab = open_spring_mission()
  tab.set_reduced_motion(true)
  tab.click("Fly past")
  expect tab.is_visible("Play the flight") and craft_is_at(tab, "target")
}

test "the map has a dot for each asteroid, even when none is within reach" {
  tab = open_spring_mission()
  (goal, budget, in_reach) =
    each(("Stop there", "8", 8), ("Stop there", "3", 0), ("Fly past", "8", 151))
  tab.click(goal)
  set_budget(tab, budget)
  dots = ["in_reach", "nothing_found"].map(standing => {
    path = tab.attribute(css("#detail .dots.{standing}"), "d") else ""
    path.bytes.count(byte => byte == 'M')
  })

  expect dots == [in_reach, 480 - in_reach]
  expect tab.is_visible("The catalog") == (in_reach == 0)
}

// How near a path's nearest corner is to a point.
fn gap(tab: BrowserTab, path: Str, point: Point) -> F64 {
  steps = tab.attribute(css("#detail {path}"), "d") else panic("a path has steps")
  var least = F64.infinity()
  for (x, y) in corners_in(steps) { least = min(least, (x - point.x).hypot(y - point.y)) }

  least
}

test "in mid-flight, each body is on its own line, and the solid course ends at the craft" {
  tab = open_spring_mission()
  tab.type("Day of the flight", "130")
  arrival = center(tab, ".craft")
  tab.type("Day of the flight", "65")
  expect gap(tab, ".course", arrival) < 0.1 and gap(tab, ".flown", arrival) > 20.0
  expect gap(tab, ".flown", center(tab, ".craft")) < 0.1
  expect gap(tab, ".dots.in_reach", center(tab, "g.target circle")) < 0.1
  for body in ["earth", "mars", "target"] {
    expect gap(tab, ".orbit.{body}", center(tab, "g.{body} circle")) < 5.0
  }
}

test "the map draws the path that the figures are of, with every lap, in small steps" {
  set_time_limit(2m)
  (goal, laps) = each(("flyby", 1), ("stop", 2))
  tab = open_mission(
    "goal={goal}&from=2029-04&to=2029-04&days=720&show=Talella&launch=2029-04-21&arrival=2031-03-02"
  )
  tab.type("Day of the flight", "680")
  expect figures(tab)[1].contains(", {laps} full lap") and craft_is_at(tab, "target")

  line = corners_in(tab.attribute(css(each(".course", ".flown")), "d") else "")
  var swept = 0.0
  for i in 1..line.size {
    ((x, y), (next_x, next_y)) = (line[i - 1], line[i])
    step = (y * next_x - x * next_y).atan2(x * next_x + y * next_y).to_degrees()
    expect 0.0 <= step < 3.0
    swept += step
  }

  expect (swept / 360.0).floor() == F64(laps)
}
