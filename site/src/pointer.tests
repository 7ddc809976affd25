// The mouse and a finger on the large chart, in a real browser. The figures for Fenis are the
// owner's.
import random { Rng }
import test_tabs { BoundingBox, BrowserTab, becomes_true, css, open_tab, wait }
import ./testing/browsing { figures, line, open_mission, row, shown_name }
import ./testing/charts { click_in_place, dates_at, day_of, pixels_of, plot, ringed }

with test_tabs

// Fenis is examined first, so there's no need to wait for the rest.
fn open_fenis(width: Int, height: Int, scale: F64 = 1.0) -> BrowserTab {
  tab = open_tab("/?goal=stop&days=720&show=Fenis")
  tab.resize(width, height, pixel_ratio: scale)
  expect becomes_true(1s, () => shown_name(tab) == "Fenis")
  tab
}

// Goes down through a cell by the screen's own pixels, and wherever the figures give its dates,
// clicks and then checks.
fn click_all_over(tab: BrowserTab, scale: F64, launch: Str, arrival: Str, check: fn()) {
  (x, y) = pixels_of(tab, launch, arrival)
  top = tab.bounding_box(plot).y
  var clicks = 0
  for step in -3..=3 {
    tab.point_at(plot, x, (((top + y) * scale).round() + F64(step)) / scale - top)
    if ringed(tab) != (day_of(launch), day_of(arrival)) { continue }
    click_in_place(tab)
    check()
    clicks += 1
  }

  expect clicks >= 2
}

test "on a high-resolution screen, a click lists the trip of 250 days that the figures give" {
  set_time_limit(2m)
  scale = each(2.0, 1.25)
  tab = open_fenis(1440, 900, scale: scale)
  click_all_over(tab, scale, "20 Jul 2029", "27 Mar 2030", () => {
    expect tab.texts(css("td:has(.your-dates)")) == ["Fenis Your dates"]
    expect line(tab, "Fenis")
      == "stop,2029-07-20,2030-03-27,250,3.39,1.17,4.56,0,2029-07-20,2029-07-20,yes"
  })
}

test "on a high-resolution screen, a click on a trip with 0.34 to spare isn't over budget" {
  set_time_limit(2m)
  tab = open_fenis(1440, 900, scale: 2.0)
  click_all_over(tab, 2.0, "20 Jul 2029", "26 Apr 2030", () => {
    expect figures(tab)[2] == "Total 5.16 km/s 0.34 to spare"
    expect row(tab, "Fenis") == "20 Jul 2029 280 5.16" and not tab.has_text(css(".trip"), "over")
  })
}

test "after the wheel scrolls the chart, the figures and a click give the trip under the mouse" {
  set_time_limit(2m)
  tab = open_fenis(1366, 650)
  (x, y) = pixels_of(tab, "30 Jul 2029", "20 Jul 2031")
  tab.point_at(plot, x, y)
  expect figures(tab)[2] == "Total 4.89 km/s 0.61 to spare"
  top = tab.bounding_box(plot).y

  tab.scroll_by(plot, 0.0, 60.0)
  wait(1s)
  expect tab.bounding_box(plot).y == top - 60.0

  // That's 44 cells further down.
  expect ringed(tab) == (day_of("30 Jul 2029"), day_of("6 May 2030"))
  expect figures(tab)[2] == "Total 5.17 km/s 0.33 to spare"
  click_in_place(tab)
  expect row(tab, "Fenis") == "30 Jul 2029 280 5.17"
}

// Gives the window any size and scale, and brings the plot into sight.
fn resize_at_random(tab: BrowserTab, edit rng: Rng) {
  scale = [1.0, 1.1, 1.25, 1.5, 2.0, 3.0][rng.below(6)]
  tab.resize(320 + rng.below(1300), 500 + rng.below(600), pixel_ratio: scale)
  tab.hover(css(".chart .axis"))
}

// A point that's far enough from the plot's top and bottom to stay on it through a short scroll.
fn any_point(tab: BrowserTab, edit rng: Rng) -> (F64, F64) {
  box = tab.bounding_box(plot)
  (1.0 + rng.float() * (box.width - 2.0), 31.0 + rng.float() * (box.height - 62.0))
}

test "in any window, and whatever came before it, a click picks the trip that the figures gave" {
  set_time_limit(3m)
  tab = open_fenis(1440, 900)
  var rng = random.new(26)
  for round in 0..60 {
    if round % 3 == 0 { resize_at_random(tab, edit rng) }
    (x, y) = any_point(tab, edit rng)
    tab.point_at(plot, x, y)
    expect ringed(tab) == dates_at(tab, x, y)

    match rng.below(5) {
      0 | 1 => {
        top = tab.bounding_box(plot).y
        tab.scroll_by(plot, 0.0, F64(rng.below(61) - 30))
        under = dates_at(tab, x, y + top - tab.bounding_box(plot).y)
        expect becomes_true(100ms, () => ringed(tab) == under)
      }
      2 => {
        click_in_place(tab)
        tab.press(["left", "right", "up", "down"][rng.below(4)])
      }
      else => {}
    }

    shown = figures(tab)
    click_in_place(tab)
    expect figures(tab) == shown
    tab.hover(css(".chart .axis"))
    expect figures(tab) == shown
  }
}

test "in any window, a tap picks the cell that it lands on, wherever the mouse is" {
  set_time_limit(3m)
  tab = open_fenis(390, 800)
  var rng = random.new(26)
  for round in 0..30 {
    if round % 3 == 0 { resize_at_random(tab, edit rng) }
    if rng.below(2) == 0 {
      (mouse_x, mouse_y) = any_point(tab, edit rng)
      tab.point_at(plot, mouse_x, mouse_y)
    }

    (x, y) = any_point(tab, edit rng)
    tab.finger_down(plot, x, y)
    if rng.below(2) == 0 { tab.finger_move(plot, x, y + 3.0) }
    tab.finger_up()
    expect ringed(tab) == dates_at(tab, x, y)
    tab.hover(css(".chart .axis"))
    expect ringed(tab) == dates_at(tab, x, y)
  }
}

test "in a narrow window, the chart holds still while the mouse goes down it, and clicks" {
  set_time_limit(2m)
  tab = open_fenis(each(320, 400, 870), 900)
  tab.hover(css(".chart .axis"))
  box = tab.bounding_box(plot)
  (x, top) = pixels_of(tab, "9 Aug 2029", "2 Nov 2030")
  bottom = pixels_of(tab, "9 Aug 2029", "4 Aug 2030").1
  var arrival = day_of("2 Nov 2030")
  for step in 0..(bottom - top).to_int_clamped() {
    tab.point_at(plot, x, top + F64(step))
    expect tab.bounding_box(plot) == box and ringed(tab).1 <= arrival
    arrival = ringed(tab).1
  }

  for (y, flight, total) in [
    (top, "450 days later 2 Nov 2030", "Total 33.36 km/s"),
    (bottom, "360 days later, 1 full lap 4 Aug 2030", "Total 4.84 km/s"),
  ] {
    tab.point_at(plot, x, y)
    shown = figures(tab)
    expect shown[1].starts_with(flight) and shown[2].starts_with(total)
    click_in_place(tab)
    expect figures(tab) == shown and tab.bounding_box(plot) == box
  }

  expect row(tab, "Fenis") == "9 Aug 2029 360 4.84"
}

// A page that changes its length or its scroll moves the chart in some window, if not in this one.
fn layout(tab: BrowserTab) -> List<BoundingBox> {
  tab.bounding_boxes(css(".finder, .finalists, .results, .trip, .plot"))
}

test "at any width and scroll position, pointing and clicking move no part of the page" {
  set_time_limit(4m)
  goal = each("stop", "flyby&pass=3.0")
  tab = open_mission("from=2029-07&to=2029-08&days=720&budget=7&show=Fenis&goal={goal}")
  var rng = random.new(26)
  for width in [320, 345, 370, 390, 410, 430, 460, 600, 864, 900, 1216, 1440] {
    tab.resize(width, 600 + rng.below(400))
    tab.scroll_by(css(".results tbody tr:first-child"), 0.0, F64(rng.below(600)))
    tab.hover(css(".chart .axis"))
    tab.hover(plot)
    (before, box) = (layout(tab), tab.bounding_box(plot))

    // The shortest flight costs the most, and the longest makes the most laps.
    for down in [0.99, 0.01, rng.float(), rng.float()] {
      tab.point_at(plot, 1.0 + rng.float() * (box.width - 2.0), 1.0 + down * (box.height - 2.0))
      expect (width, layout(tab)) == (width, before)
      expect not tab.overflows_horizontally(css(".trip, .trip dl > div"))
      click_in_place(tab)
      expect (width, layout(tab)) == (width, before)
    }
  }
}
