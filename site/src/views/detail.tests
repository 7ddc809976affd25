import test_tabs { becomes_true, css, open_tab, wait }
import ../testing/browsing { choose, fenis_picked, figures, finalists, finish_search, line, note, open_mission, open_spring_mission, row, set_budget, set_pass, set_window, shown_name }
import ../testing/charts { plot }

with test_tabs

test "the cheapest asteroid is shown, with its cheapest trip" {
  tab = open_spring_mission()
  expect tab.texts(css("#detail hgroup"))
    == ["Sabano Apollo · Stony · 160 m · 0.84–1.75 au from the sun, tilted 6.4°"]
  expect figures(tab) == [
    "Launch 27 Mar 2030 burn 4.69 km/s",
    "130 days later 4 Aug 2030 burn 2.00 km/s",
    "Total 6.69 km/s 1.31 to spare",
  ]
  expect tab.is_visible("Flown forward, it misses by under a meter. The tolerance is 100 km.")
}

test "the chosen asteroid stays when the goal changes, and flying past pays for one burn" {
  tab = open_spring_mission()
  choose(tab, "Sabide")
  tab.click("Fly past")
  expect shown_name(tab) == "Sabide"
  expect figures(tab) == [
    "Launch 16 Apr 2030 burn 3.42 km/s",
    "160 days later 23 Sep 2030 pass at 4.07 km/s",
    "Total 3.42 km/s 4.58 to spare",
  ]
}

test "a chosen asteroid that the budget drops isn't shown until the budget allows it again" {
  tab = open_spring_mission()
  choose(tab, "Calane")
  set_budget(tab, "7")
  expect shown_name(tab) == "Sabano"
  set_budget(tab, "5")
  expect tab.count(css(".trip")) == 0
  set_budget(tab, "8")
  expect shown_name(tab) == "Calane"
}

test "picked dates outlast a new budget, but not a new asteroid, goal or grid" {
  tab = open_spring_mission()
  tab.press_in(plot, "up")
  set_budget(tab, "9")
  expect tab.is_visible("Another trip")
  match each("asteroid", "goal", "grid") {
    "asteroid" => choose(tab, "Sabide")
    "goal" => tab.click("Fly past")
    else => tab.type("Longest flight", "130")
  }

  finish_search(tab)
  expect tab.is_visible("Cheapest trip")
}

test "each chart has its own picked dates, which are there on coming back to it" {
  tab = open_spring_mission()
  tab.press_in(plot, "right")
  choose(tab, "Calane")
  tab.press_in(plot, "down")
  set_budget(tab, "7")
  expect shown_name(tab) == "Sabano" and figures(tab)[0] == "Launch 6 Apr 2030 burn 5.16 km/s"
  choose(tab, "Sabano")
  for goal in ["Fly past", "Stop there"] { tab.click(goal) }
  expect figures(tab)[0] == "Launch 6 Apr 2030 burn 5.16 km/s"
}

test "a picked trip outlasts a reload, and a budget that drops its asteroid for a moment" {
  tab = open_spring_mission()
  tab.press_in(plot, "right")
  wait(1s)
  if each(true, false) {
    tab.reload()
    finish_search(tab)
  } else {
    for budget in ["5", "8"] { set_budget(tab, budget) }
  }

  expect figures(tab)[0] == "Launch 6 Apr 2030 burn 5.16 km/s"
}

test "a trip that's picked in mid-search stays when a cheaper asteroid turns up" {
  set_time_limit(2m)
  tab = open_tab("/?goal=flyby")
  expect becomes_true(1s, () => tab.is_visible("Cheapest trip"))
  tab.press_in(plot, "up")
  (name, picked) = (shown_name(tab), figures(tab))
  finish_search(tab)
  expect finalists(tab)[0] != name
  expect (shown_name(tab), figures(tab)) == (name, picked) and tab.is_focused(plot)
}

test "a trip that takes the whole budget isn't over it" {
  tab = open_spring_mission()
  set_budget(tab, "6.69")
  expect figures(tab)[2] == "Total 6.69 km/s 0.00 to spare"
}

test "of a pick that's both too fast and over budget, the note says only that it's too fast" {
  set_time_limit(2m)
  tab = open_mission(
    "goal=flyby&pass=2.7&budget=3.95&show=Fenis&launch=2029-01-31&arrival=2029-04-21"
  )
  expect figures(tab)[2] == "Total 3.96 km/s 0.01 over budget"
  expect note(tab) == "Your pick is too fast to be listed."
  expect row(tab, "Fenis").starts_with("1 Jan 2029 220 ") and row(tab, "Fenis").ends_with(" 3.27")

  set_pass(tab, "2.8")
  finish_search(tab)
  expect note(tab) == "Your pick is over budget, so it isn't listed."
    and tab.count(css(".your-dates")) == 0

  set_budget(tab, "3.96")
  tab.type("Find by name", "Fenis")
  expect note(tab) == "" and row(tab, "Fenis") == "31 Jan 2029 80 2.80 3.96"
  expect tab.texts(css("td:has(.your-dates)")) == ["Fenis Your dates"]
}

// The window's first day has its worst trip, so both buttons lead to the same dates.
test "with a window, choosing a day replaces a pick, and going back to the worst trip forgets it" {
  set_time_limit(2m)
  (button, ending, has_dates) = each(
    (
      css(".days button", showing: "10 Jul 2029"),
      "2029-07-10,2031-01-11,550,3.36,0.95,4.31,1,2029-07-10,2029-07-10,yes",
      true,
    ),
    (
      "Back to the worst trip",
      "2029-07-20,2031-01-21,550,3.35,0.88,4.23,1,2029-07-20,2029-07-20,no",
      false,
    ),
  )

  tab = open_mission(fenis_picked)
  set_window(tab, 20)
  expect becomes_true(1s, () => shown_name(tab) == "Fenis")
  tab.click(button)
  set_window(tab, 0)
  finish_search(tab)
  expect line(tab, "Fenis") == "stop,{ending}"
  wait(1s)
  expect tab.address().contains("launch=") == has_dates and not tab.address().contains("picks=")
}
