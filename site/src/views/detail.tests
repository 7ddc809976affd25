import test_tabs { becomes_true, css, open_tab, wait }
import ../testing/browsing {
  choose, fenis_picked, figures, finalists, finish_search, line, note, open_mission,
  open_spring_mission, row, set_budget, set_pass, set_window, shown_name,
}
import ../testing/charts { bright_cells, click_in_place, long_chart, pixels_of, plot, spring_chart }

with test_tabs

test "the cheapest asteroid is shown, with its cheapest trip" {
  tab = open_spring_mission()
  expect tab.texts(css("#detail hgroup"))
    == ["Sabano Apollo · Stony · 160 m · 0.84–1.75 au from the sun, tilted 6.4°"]
  expect figures(tab) == [
    "Launch 27 Mar 2030 burn 4.69 km/s",
    "130 days later 4 Aug 2030 burn 2.00 km/s",
    "Total 6.69 km/s 1.31 to spare",
  ]
  expect tab.is_visible("Flown forward, it misses by under a meter. The tolerance is 100 km.")
}

test "the chosen asteroid stays when the goal changes, and flying past pays for one burn" {
  tab = open_spring_mission()
  choose(tab, "Sabide")
  tab.click("Fly past")
  expect shown_name(tab) == "Sabide"
  expect figures(tab) == [
    "Launch 16 Apr 2030 burn 3.42 km/s",
    "160 days later 23 Sep 2030 pass at 4.07 km/s",
    "Total 3.42 km/s 4.58 to spare",
  ]
}

test "a chosen asteroid that the budget drops isn't shown until the budget allows it again" {
  tab = open_spring_mission()
  choose(tab, "Calane")
  set_budget(tab, "7")
  expect shown_name(tab) == "Sabano"
  set_budget(tab, "5")
  expect tab.count(css(".trip")) == 0
  set_budget(tab, "8")
  expect shown_name(tab) == "Calane"
}

test "the chart is bright on just the dates that are within the budget" {
  tab = open_spring_mission()
  set_budget(tab, "6.74")
  expect bright_cells(tab, ".plot") == [(2, 8), (2, 9), (2, 10), (2, 11), (2, 12)]
  expect tab.texts(css(".chart figcaption")) == ["6.69 6.74 km/s over budget"]

  choose(tab, "Sabide")
  set_budget(tab, "7.13")
  expect bright_cells(tab, ".plot") == [(4, 4), (5, 2), (5, 3), (5, 4)]
  tab.click("Days in flight")
  expect bright_cells(tab, ".plot") == [(4, 3), (5, 2), (5, 3), (5, 4)]
  expect tab.texts(css(".ticks.up span")) == ["50 days", "100 days", "150 days", "200 days"]
}

test "the ring is on the cheapest cell, in line with the labels of its dates" {
  tab = open_spring_mission()
  (across, down) = spring_chart.place_of(tab, css(".plot .ring.found"))
  expect across.is_near(2.5, 0.05) and down.is_near(10.5, 0.2)
  expect spring_chart.place_of(tab, css(".across span", text: "27 Mar 2030")).0
    .is_near(across, 0.05)

  // The arrival is on August 4, which is 28 days short of September.
  expect spring_chart.place_of(tab, css(".up span", text: "Sep 2030")).1.is_near(down - 2.8, 0.2)
}

test "the arrow keys pick other dates, stop at the chart's edge, and say when a trip costs too much" {
  tab = open_spring_mission()
  tab.press_in(plot, "right")
  expect figures(tab) == [
    "Launch 6 Apr 2030 burn 5.16 km/s",
    "120 days later 4 Aug 2030 burn 1.61 km/s",
    "Total 6.77 km/s 1.23 to spare",
  ]

  tab.press("left")
  tab.press("x")
  expect tab.attribute(plot, "aria-valuetext") == "Launch 27 Mar 2030, arrive 4 Aug 2030"

  for key in ["right", "down"] {
    for _ in 0..20 { tab.press(key) }
  }

  expect tab.attribute(plot, "aria-valuetext") == "Launch 26 Apr 2030, arrive 26 May 2030"
  expect figures(tab)[2] == "Total 9.98 km/s 1.98 over budget"
  tab.click("Back to the cheapest")
  expect figures(tab)[2] == "Total 6.69 km/s 1.31 to spare" and tab.is_visible("Cheapest trip")
}

test "Alt+Left leaves the picked dates alone, and Left by itself moves the launch" {
  set_time_limit(2m)
  tab = open_mission("show=Novide&launch=2029-06-30&arrival=2030-02-25")
  tab.press_in(plot, "alt+left")
  wait(1s)
  expect tab.attribute(plot, "aria-valuetext") == "Launch 30 Jun 2029, arrive 25 Feb 2030"
  expect tab.address().ends_with("&launch=2029-06-30&arrival=2030-02-25")

  tab.press("left")
  wait(1s)
  expect tab.attribute(plot, "aria-valuetext") == "Launch 20 Jun 2029, arrive 25 Feb 2030"
  expect tab.address().ends_with("&launch=2029-06-20&arrival=2030-02-25")
}

test "an arrow picks dates just if none of Alt, Ctrl and Meta is held" {
  set_time_limit(2m)
  tab = open_spring_mission()
  for held in 0..16 {
    var keys = ""
    for bit, name in ["shift", "alt", "ctrl", "meta"] {
      if (held >> bit) % 2 == 1 { keys.add("{name}+") }
    }

    for arrow in ["left", "right", "up", "down"] {
      before = figures(tab)
      tab.press_in(plot, keys + arrow)
      expect (keys, arrow, figures(tab) != before) == (keys, arrow, keys is "" | "shift+")
    }
  }
}

test "pointing previews a trip, and a click keeps it" {
  tab = open_spring_mission()
  spring_chart.point_at(tab, 0, 5)
  expect figures(tab)[2] == "Total 7.91 km/s 0.09 to spare" and tab.is_visible("Another trip")
  expect tab.bounding_box(css(".ring.shown")).x
    < tab.bounding_box(css(".plot .ring.found")).x - 50.0
  tab.hover(css("h1"))
  expect figures(tab)[2] == "Total 6.69 km/s 1.31 to spare"

  spring_chart.point_at(tab, 4, 8)
  click_in_place(tab)
  tab.hover(css("h1"))
  expect figures(tab)[2] == "Total 7.04 km/s 0.96 to spare"
}

test "picked dates outlast a new budget, but not a new asteroid, goal or grid" {
  tab = open_spring_mission()
  tab.press_in(plot, "up")
  set_budget(tab, "9")
  expect tab.is_visible("Another trip")
  match each("asteroid", "goal", "grid") {
    "asteroid" => choose(tab, "Sabide")
    "goal" => tab.click("Fly past")
    else => tab.type("Longest flight", "130")
  }

  finish_search(tab)
  expect tab.is_visible("Cheapest trip")
}

test "each chart has its own picked dates, which are there on coming back to it" {
  tab = open_spring_mission()
  tab.press_in(plot, "right")
  choose(tab, "Calane")
  tab.press_in(plot, "down")
  set_budget(tab, "7")
  expect shown_name(tab) == "Sabano" and figures(tab)[0] == "Launch 6 Apr 2030 burn 5.16 km/s"
  choose(tab, "Sabano")
  for goal in ["Fly past", "Stop there"] { tab.click(goal) }
  expect figures(tab)[0] == "Launch 6 Apr 2030 burn 5.16 km/s"
}

test "a picked trip outlasts a reload, and a budget that drops its asteroid for a moment" {
  tab = open_spring_mission()
  tab.press_in(plot, "right")
  wait(1s)
  if each(true, false) {
    tab.reload()
    finish_search(tab)
  } else {
    for budget in ["5", "8"] { set_budget(tab, budget) }
  }

  expect figures(tab)[0] == "Launch 6 Apr 2030 burn 5.16 km/s"
}

test "a trip that's picked in mid-search stays when a cheaper asteroid turns up" {
  set_time_limit(2m)
  tab = open_tab("/?goal=flyby")
  expect becomes_true(1s, () => tab.is_visible("Cheapest trip"))
  tab.press_in(plot, "up")
  (name, picked) = (shown_name(tab), figures(tab))
  finish_search(tab)
  expect finalists(tab)[0] != name
  expect (shown_name(tab), figures(tab)) == (name, picked) and tab.is_focused(plot)
}

test "a trip that takes the whole budget isn't over it" {
  tab = open_spring_mission()
  set_budget(tab, "6.69")
  expect figures(tab)[2] == "Total 6.69 km/s 0.00 to spare"
}

test "the chart for flying past has the costs of flying past" {
  tab = open_spring_mission()
  tab.click("Fly past")
  set_budget(tab, "3.21")
  expect shown_name(tab) == "Rosette" and bright_cells(tab, ".plot") == [(0, 13)]
}

// Zephix has one bright cell, in the eighth of 37 columns and the 30th of 106 rows.
test "the large chart's rings go around a small bright patch, with room to spare" {
  set_time_limit(2m)
  tab = open_tab("/?days=720&budget=7.93&show=Zephix")
  expect becomes_true(1s, () => shown_name(tab) == "Zephix")
  expect bright_cells(tab, ".plot") == [(7, 29)]
  for width in [320, 390, 850, 1440, 1920] {
    tab.resize(width, 900)
    cell = long_chart.cell_in(tab.bounding_box(plot))
    for ring in [css(".plot .ring.found"), css(".plot .ring.shown")] {
      (across, down) = long_chart.place_of(tab, ring)
      expect across.is_near(7.5, 0.1) and down.is_near(29.5, 0.5)
      expect tab.bounding_box(ring).width >= cell.0.hypot(cell.1) + 4.0
    }
  }
}

test "a click on the chart's blank part picks the nearest dates, and pointing leaves the note" {
  set_time_limit(2m)
  tab = open_mission(fenis_picked)
  tab.resize(1440, 900)
  (x, below) = pixels_of(tab, "20 Jul 2029", "1 Apr 2029")
  tab.point_at(plot, x, below)
  click_in_place(tab)
  expect figures(tab)[1].starts_with("30 days later 19 Aug 2029")
  expect figures(tab)[2].starts_with("Total 25.01 km/s")
  unlisted = ("20 Jul 2029 550 4.23", 0, "Your pick is over budget, so it isn't listed.")
  expect (row(tab, "Fenis"), tab.count(css(".your-dates")), note(tab)) == unlisted

  tab.point_at(plot, x, pixels_of(tab, "20 Jul 2029", "27 Mar 2030").1)
  expect figures(tab)[2] == "Total 4.56 km/s 0.94 to spare"
  expect (row(tab, "Fenis"), tab.count(css(".your-dates")), note(tab)) == unlisted
}

test "of a pick that's both too fast and over budget, the note says only that it's too fast" {
  set_time_limit(2m)
  tab = open_mission(
    "goal=flyby&pass=2.7&budget=3.95&show=Fenis&launch=2029-01-31&arrival=2029-04-21"
  )
  expect figures(tab)[2] == "Total 3.96 km/s 0.01 over budget"
  expect note(tab) == "Your pick is too fast to be listed."
  expect row(tab, "Fenis").starts_with("1 Jan 2029 220 ") and row(tab, "Fenis").ends_with(" 3.27")

  set_pass(tab, "2.8")
  finish_search(tab)
  expect note(tab) == "Your pick is over budget, so it isn't listed."
    and tab.count(css(".your-dates")) == 0

  set_budget(tab, "3.96")
  tab.type("Find by name", "Fenis")
  expect note(tab) == "" and row(tab, "Fenis") == "31 Jan 2029 80 2.80 3.96"
  expect tab.texts(css("td:has(.your-dates)")) == ["Fenis Your dates"]
}

// The window's first day has its worst trip, so both buttons lead to the same dates.
test "with a window, choosing a day replaces a pick, and going back to the worst trip forgets it" {
  set_time_limit(2m)
  (button, ending, has_dates) = each(
    (
      css(".days button", showing: "10 Jul 2029"),
      "2029-07-10,2031-01-11,550,3.36,0.95,4.31,1,2029-07-10,2029-07-10,yes",
      true,
    ),
    (
      "Back to the worst trip",
      "2029-07-20,2031-01-21,550,3.35,0.88,4.23,1,2029-07-20,2029-07-20,no",
      false,
    ),
  )

  tab = open_mission(fenis_picked)
  set_window(tab, 20)
  expect becomes_true(1s, () => shown_name(tab) == "Fenis")
  tab.click(button)
  set_window(tab, 0)
  finish_search(tab)
  expect line(tab, "Fenis") == "stop,{ending}"
  wait(1s)
  expect tab.address().contains("launch=") == has_dates and not tab.address().contains("picks=")
}
