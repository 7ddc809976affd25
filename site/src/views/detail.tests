import test_tabs { becomes_true, css, open_tab, wait }
import ../testing/browsing {
  choose, fenis_picked, figures, finalists, finish_search, heading, line, note, open_mission,
  open_spring_mission, row, set_budget, set_pass, set_window, shown_name,
}
import ../testing/charts { bright_cells, plot }
import ../testing/paths { cells_in }

with test_tabs

test "the cheapest asteroid is shown, with its cheapest trip" {
  tab = open_spring_mission()
  expect tab.texts(css("#detail hgroup"))
    == ["Sabano Apollo · Stony · 160 m · 0.84–1.75 au from the sun, tilted 6.4°"]
  expect figures(tab) == [
    "Launch 27 Mar 2030 burn 4.69 km/s",
    "130 days later 4 Aug 2030 burn 2.00 km/s",
    "Total 6.69 km/s 1.31 to spare",
  ]
  expect tab.is_visible("Flown forward, it misses by under a meter. The tolerance is 100 km.")
}

test "the chosen asteroid stays when the goal changes, and flying past pays for one burn" {
  tab = open_spring_mission()
  choose(tab, "Sabide")
  tab.click("Fly past")
  expect shown_name(tab) == "Sabide"
  expect figures(tab) == [
    "Launch 16 Apr 2030 burn 3.42 km/s",
    "160 days later 23 Sep 2030 pass at 4.07 km/s",
    "Total 3.42 km/s 4.58 to spare",
  ]
}

test "a chosen asteroid that the budget drops isn't shown until the budget allows it again" {
  tab = open_spring_mission()
  choose(tab, "Calane")
  set_budget(tab, "7")
  expect shown_name(tab) == "Sabano"
  set_budget(tab, "5")
  expect tab.count(css(".trip")) == 0
  set_budget(tab, "8")
  expect shown_name(tab) == "Calane"
}

test "picked dates outlast a new budget, but not a new asteroid, goal or grid" {
  tab = open_spring_mission()
  tab.press_in(plot, "up")
  set_budget(tab, "9")
  expect tab.is_visible("Another trip")
  match each("asteroid", "goal", "grid") {
    "asteroid" => choose(tab, "Sabide")
    "goal" => tab.click("Fly past")
    else => tab.type("Longest flight", "130")
  }

  finish_search(tab)
  expect tab.is_visible("Cheapest trip")
}

test "each chart has its own picked dates, which are there on coming back to it" {
  tab = open_spring_mission()
  tab.press_in(plot, "right")
  choose(tab, "Calane")
  tab.press_in(plot, "down")
  set_budget(tab, "7")
  expect shown_name(tab) == "Sabano" and figures(tab)[0] == "Launch 6 Apr 2030 burn 5.16 km/s"
  choose(tab, "Sabano")
  for goal in ["Fly past", "Stop there"] { tab.click(goal) }
  expect figures(tab)[0] == "Launch 6 Apr 2030 burn 5.16 km/s"
}

test "a picked trip outlasts a reload, and a budget that drops its asteroid for a moment" {
  tab = open_spring_mission()
  tab.press_in(plot, "right")
  wait(1s)
  if each(true, false) {
    tab.reload()
    finish_search(tab)
  } else {
    for budget in ["5", "8"] { set_budget(tab, budget) }
  }

  expect figures(tab)[0] == "Launch 6 Apr 2030 burn 5.16 km/s"
}

test "a trip that's picked in mid-search stays when a cheaper asteroid turns up" {
  set_time_limit(2m)
  tab = open_tab("/?goal=flyby")
  expect becomes_true(1s, () => tab.is_visible("Cheapest trip"))
  tab.press_in(plot, "up")
  (name, picked) = (shown_name(tab), figures(tab))
  finish_search(tab)
  expect finalists(tab)[0] != name
  expect (shown_name(tab), figures(tab)) == (name, picked) and tab.is_focused(plot)
}

test "a trip that takes the whole budget isn't over it" {
  tab = open_spring_mission()
  set_budget(tab, "6.69")
  expect figures(tab)[2] == "Total 6.69 km/s 0.00 to spare"
}

test "of a pick that's both too fast and over budget, the note says only that it's too fast" {
  set_time_limit(2m)
  tab = open_mission(
    "goal=flyby&pass=2.7&budget=3.95&show=Fenis&launch=2029-01-31&arrival=2029-04-21"
  )
  expect figures(tab)[2] == "Total 3.96 km/s 0.01 over budget"
  expect note(tab) == "Your pick is too fast to be listed."
  expect row(tab, "Fenis").starts_with("1 Jan 2029 220 ") and row(tab, "Fenis").ends_with(" 3.27")

  set_pass(tab, "2.8")
  finish_search(tab)
  expect note(tab) == "Your pick is over budget, so it isn't listed."
    and tab.count(css(".your-dates")) == 0

  set_budget(tab, "3.96")
  tab.type("Find by name", "Fenis")
  expect note(tab) == "" and row(tab, "Fenis") == "31 Jan 2029 80 2.80 3.96"
  expect tab.texts(css("td:has(.your-dates)")) == ["Fenis Your dates"]
}

// The window's first day has its worst trip, so both buttons lead to the same dates.
test "with a window, choosing a day replaces a pick, and going back to the worst trip forgets it" {
  set_time_limit(2m)
  (button, ending, has_dates) = each(
    (
      css(".days button", showing: "10 Jul 2029"),
      "2029-07-10,2031-01-11,550,3.36,0.95,4.31,1,2029-07-10,2029-07-10,yes",
      true,
    ),
    (
      "Back to the worst trip",
      "2029-07-20,2031-01-21,550,3.35,0.88,4.23,1,2029-07-20,2029-07-20,no",
      false,
    ),
  )

  tab = open_mission(fenis_picked)
  set_window(tab, 20)
  expect becomes_true(1s, () => shown_name(tab) == "Fenis")
  tab.click(button)
  set_window(tab, 0)
  finish_search(tab)
  expect line(tab, "Fenis") == "stop,{ending}"
  wait(1s)
  expect tab.address().contains("launch=") == has_dates and not tab.address().contains("picks=")
}

test "picked dates show the goal's own path" {
  set_time_limit(2m)
  (goal, launch, arrival) = each(
    ("flyby", "burn 3.83 km/s", "1 full lap 2 Mar 2031 pass at 5.54 km/s"),
    ("stop", "burn 4.41 km/s", "2 full laps 2 Mar 2031 burn 0.72 km/s"),
  )

  tab = open_mission("goal={goal}&days=720&show=Talella&launch=2029-04-21&arrival=2031-03-02")
  expect figures(tab)[..2] == ["Launch 21 Apr 2029 {launch}", "680 days later, {arrival}"]
}

test "dates with no path that's slow enough show their cheapest, and say that it's too fast" {
  set_time_limit(2m)
  tab = open_mission("goal=flyby&pass=3.0&show=Lumis&launch=2029-08-29&arrival=2030-03-27")
  expect heading(tab) == "This pass is too fast"
  expect figures(tab)[..2]
    == ["Launch 29 Aug 2029 burn 3.21 km/s", "210 days later 27 Mar 2030 pass at 16.47 km/s"]

  // That's the 25th launch day and the 43rd of 79 arrivals. Its cost is within the budget.
  expect not bright_cells(tab, ".plot").has((24, 36))
  expect cells_in(tab.attribute(css(".plot .too-fast path"), "d") else "").has((24, 36))
  expect tab.is_visible("too fast") and tab.count(css(".finalists .too-fast")) == 3

  tab.click("Back to the cheapest")
  expect heading(tab) == "Cheapest trip" and figures(tab)[0] == "Launch 7 Dec 2029 burn 4.97 km/s"
}

test "picked dates take the best path that counts, and outlast a new fastest pass, as stars do" {
  set_time_limit(2m)
  tab = open_tab(
    "/?goal=flyby&days=720&stars=Keso&show=Talella&pass=3.0&launch=2029-04-21&arrival=2031-03-02"
  )

  for (speed, launch, arrival) in [
    ("3", "burn 4.41 km/s", "2 full laps 2 Mar 2031 pass at 0.72 km/s"),
    ("15.1", "burn 3.83 km/s", "1 full lap 2 Mar 2031 pass at 5.54 km/s"),
  ] {
    set_pass(tab, speed)
    expect becomes_true(1s, () => shown_name(tab) == "Talella")
    expect figures(tab)[..2] == ["Launch 21 Apr 2029 {launch}", "680 days later, {arrival}"]
    expect heading(tab) == "Another trip" and finalists(tab).has("Keso")
  }

  wait(300ms)
  expect not tab.address().contains("pass=")
}

test "the chosen asteroid lists each day of its window, and choosing one picks its dates" {
  set_time_limit(2m)
  tab = open_tab("/?window=20&show=Novide")
  expect becomes_true(1s, () => shown_name(tab) == "Novide")
  days: List<Text> = [
    "30 Jun 2029 arrives 17 Dec 2029 4.46 km/s",
    "10 Jul 2029 arrives 6 Jan 2030 4.28 km/s",
    "20 Jul 2029 arrives 6 Jan 2030 4.29 km/s",
  ]

  expect tab.texts(css(".days button")) == days
  expect tab.texts(css(".days [aria-current=true]")) == [days[0]]
  tab.click(css(".days li:nth-child(3) button"))
  expect tab.texts(css(".days [aria-current=true]")) == [days[2]]
  expect figures(tab)[2] == "Total 4.29 km/s 1.21 to spare"
  wait(300ms)
  expect tab.address().ends_with("&show=Novide&window=20&launch=2029-07-20&arrival=2030-01-06")

  set_window(tab, 0)
  expect becomes_true(1s, () => shown_name(tab) == "Novide")
  expect tab.count(css(".days")) == 0 and figures(tab)[2] == "Total 4.29 km/s 1.21 to spare"
}
