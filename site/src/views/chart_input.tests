// The mouse, a finger and the keys on the large chart. test/pen.mjs has the pen.
import random { Rng }
import test_tabs { BrowserTab, becomes_true, css, wait }
import ../testing/browsing {
  fenis_picked, figures, line, note, open_fenis, open_mission, open_spring_mission, row,
}
import ../testing/charts { click_in_place, dates_at, day_of, pixels_of, plot, ringed, spring_chart }

with test_tabs

// Goes down through a cell by the screen's own pixels, and wherever the figures give its dates,
// clicks and then checks.
fn click_all_over(tab: BrowserTab, scale: F64, launch: Str, arrival: Str, check: fn()) {
  (x, y) = pixels_of(tab, launch, arrival)
  top = tab.bounding_box(plot).y
  var clicks = 0
  for step in -3..=3 {
    tab.point_at(plot, x, (((top + y) * scale).round() + F64(step)) / scale - top)
    if ringed(tab) != (day_of(launch), day_of(arrival)) { continue }
    click_in_place(tab)
    check()
    clicks += 1
  }

  expect clicks >= 2
}

test "on a high-resolution screen, a click lists the trip of 250 days that the figures give" {
  set_time_limit(2m)
  scale = each(2.0, 1.25)
  tab = open_fenis(1440, 900, scale: scale)
  click_all_over(tab, scale, "20 Jul 2029", "27 Mar 2030", () => {
    expect tab.texts(css("td:has(.your-dates)")) == ["Fenis Your dates"]
    expect line(tab, "Fenis")
      == "stop,2029-07-20,2030-03-27,250,3.39,1.17,4.56,0,2029-07-20,2029-07-20,yes"
  })
}

test "on a high-resolution screen, a click on a trip with 0.34 to spare isn't over budget" {
  set_time_limit(2m)
  tab = open_fenis(1440, 900, scale: 2.0)
  click_all_over(tab, 2.0, "20 Jul 2029", "26 Apr 2030", () => {
    expect figures(tab)[2] == "Total 5.16 km/s 0.34 to spare"
    expect row(tab, "Fenis") == "20 Jul 2029 280 5.16" and not tab.has_text(css(".trip"), "over")
  })
}

test "after the wheel scrolls the chart, the figures and a click give the trip under the mouse" {
  set_time_limit(2m)
  tab = open_fenis(1366, 650)
  (x, y) = pixels_of(tab, "30 Jul 2029", "20 Jul 2031")
  tab.point_at(plot, x, y)
  expect figures(tab)[2] == "Total 4.89 km/s 0.61 to spare"
  top = tab.bounding_box(plot).y

  tab.scroll_by(plot, 0.0, 60.0)
  wait(1s)
  expect tab.bounding_box(plot).y == top - 60.0

  // That's 44 cells further down.
  expect ringed(tab) == (day_of("30 Jul 2029"), day_of("6 May 2030"))
  expect figures(tab)[2] == "Total 5.17 km/s 0.33 to spare"
  click_in_place(tab)
  expect row(tab, "Fenis") == "30 Jul 2029 280 5.17"
}

// Gives the window any size and scale, and brings the plot into sight.
fn resize_at_random(tab: BrowserTab, edit rng: Rng) {
  scale = [1.0, 1.1, 1.25, 1.5, 2.0, 3.0][rng.below(6)]
  tab.resize(320 + rng.below(1300), 500 + rng.below(600), pixel_ratio: scale)
  tab.hover(css(".chart .axis"))
}

// A point that's far enough from the plot's top and bottom to stay on it through a short scroll.
fn any_point(tab: BrowserTab, edit rng: Rng) -> (F64, F64) {
  box = tab.bounding_box(plot)
  (1.0 + rng.float() * (box.width - 2.0), 31.0 + rng.float() * (box.height - 62.0))
}

test "in any window, and whatever came before it, a click picks the trip that the figures gave" {
  set_time_limit(3m)
  tab = open_fenis(1440, 900)
  var rng = random.new(26)
  for round in 0..60 {
    if round % 3 == 0 { resize_at_random(tab, edit rng) }
    (x, y) = any_point(tab, edit rng)
    tab.point_at(plot, x, y)
    expect ringed(tab) == dates_at(tab, x, y)

    match rng.below(5) {
      0 | 1 => {
        top = tab.bounding_box(plot).y
        tab.scroll_by(plot, 0.0, F64(rng.below(61) - 30))
        under = dates_at(tab, x, y + top - tab.bounding_box(plot).y)
        expect becomes_true(100ms, () => ringed(tab) == under)
      }
      2 => {
        click_in_place(tab)
        tab.press(["left", "right", "up", "down"][rng.below(4)])
      }
      else => {}
    }

    shown = figures(tab)
    click_in_place(tab)
    expect figures(tab) == shown
    tab.hover(css(".chart .axis"))
    expect figures(tab) == shown
  }
}

test "in any window, a tap picks the cell that it lands on, wherever the mouse is" {
  set_time_limit(3m)
  tab = open_fenis(390, 800)
  var rng = random.new(26)
  for round in 0..30 {
    if round % 3 == 0 { resize_at_random(tab, edit rng) }
    if rng.below(2) == 0 {
      (mouse_x, mouse_y) = any_point(tab, edit rng)
      tab.point_at(plot, mouse_x, mouse_y)
    }

    (x, y) = any_point(tab, edit rng)
    tab.finger_down(plot, x, y)
    if rng.below(2) == 0 { tab.finger_move(plot, x, y + 3.0) }
    tab.finger_up()
    expect ringed(tab) == dates_at(tab, x, y)
    tab.hover(css(".chart .axis"))
    expect ringed(tab) == dates_at(tab, x, y)
  }
}

test "pointing previews a trip, and a click keeps it" {
  tab = open_spring_mission()
  spring_chart.point_at(tab, 0, 5)
  expect figures(tab)[2] == "Total 7.91 km/s 0.09 to spare" and tab.is_visible("Another trip")
  expect tab.bounding_box(css(".ring.shown")).x
    < tab.bounding_box(css(".plot .ring.found")).x - 50.0
  tab.hover(css("h1"))
  expect figures(tab)[2] == "Total 6.69 km/s 1.31 to spare"

  spring_chart.point_at(tab, 4, 8)
  click_in_place(tab)
  tab.hover(css("h1"))
  expect figures(tab)[2] == "Total 7.04 km/s 0.96 to spare"
}

test "a click on the chart's blank part picks the nearest dates, and pointing leaves the note" {
  set_time_limit(2m)
  tab = open_mission(fenis_picked)
  tab.resize(1440, 900)
  (x, below) = pixels_of(tab, "20 Jul 2029", "1 Apr 2029")
  tab.point_at(plot, x, below)
  click_in_place(tab)
  expect figures(tab)[1].starts_with("30 days later 19 Aug 2029")
  expect figures(tab)[2].starts_with("Total 25.01 km/s")
  unlisted = ("20 Jul 2029 550 4.23", 0, "Your pick is over budget, so it isn't listed.")
  expect (row(tab, "Fenis"), tab.count(css(".your-dates")), note(tab)) == unlisted

  tab.point_at(plot, x, pixels_of(tab, "20 Jul 2029", "27 Mar 2030").1)
  expect figures(tab)[2] == "Total 4.56 km/s 0.94 to spare"
  expect (row(tab, "Fenis"), tab.count(css(".your-dates")), note(tab)) == unlisted
}

test "the arrow keys pick other dates, stop at the chart's edge, and say when a trip costs too much" {
  tab = open_spring_mission()
  tab.press_in(plot, "right")
  expect figures(tab) == [
    "Launch 6 Apr 2030 burn 5.16 km/s",
    "120 days later 4 Aug 2030 burn 1.61 km/s",
    "Total 6.77 km/s 1.23 to spare",
  ]

  tab.press("left")
  tab.press("x")
  expect tab.attribute(plot, "aria-valuetext") == "Launch 27 Mar 2030, arrive 4 Aug 2030"

  for key in ["right", "down"] {
    for _ in 0..20 { tab.press(key) }
  }

  expect tab.attribute(plot, "aria-valuetext") == "Launch 26 Apr 2030, arrive 26 May 2030"
  expect figures(tab)[2] == "Total 9.98 km/s 1.98 over budget"
  tab.click("Back to the cheapest")
  expect figures(tab)[2] == "Total 6.69 km/s 1.31 to spare" and tab.is_visible("Cheapest trip")
}

test "Alt+Left leaves the picked dates alone, and Left by itself moves the launch" {
  set_time_limit(2m)
  tab = open_mission("show=Novide&launch=2029-06-30&arrival=2030-02-25")
  tab.press_in(plot, "alt+left")
  wait(1s)
  expect tab.attribute(plot, "aria-valuetext") == "Launch 30 Jun 2029, arrive 25 Feb 2030"
  expect tab.address().ends_with("&launch=2029-06-30&arrival=2030-02-25")

  tab.press("left")
  wait(1s)
  expect tab.attribute(plot, "aria-valuetext") == "Launch 20 Jun 2029, arrive 25 Feb 2030"
  expect tab.address().ends_with("&launch=2029-06-20&arrival=2030-02-25")
}

test "an arrow picks dates just if none of Alt, Ctrl and Meta is held" {
  set_time_limit(2m)
  tab = open_spring_mission()
  for held in 0..16 {
    var keys = ""
    for bit, name in ["shift", "alt", "ctrl", "meta"] {
      if (held >> bit) % 2 == 1 { keys.add("{name}+") }
    }

    for arrow in ["left", "right", "up", "down"] {
      before = figures(tab)
      tab.press_in(plot, keys + arrow)
      expect (keys, arrow, figures(tab) != before) == (keys, arrow, keys is "" | "shift+")
    }
  }
}
