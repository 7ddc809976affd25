// What the page does with a fastest pass.
import test_tabs { BrowserTab, becomes_true, css, open_tab, role, wait }
import ./testing/browsing { counts, figures, finalists, finish_search, names, open_mission, open_spring_mission, set_pass, shown_name }
import ./testing/charts { bright_cells }
import ./testing/paths { cells_in }

with test_tabs

fn heading(tab: BrowserTab) -> Text { tab.texts(css(".trip h3")).join("") }

test "the slider is shown for flying past, and runs from 0.5 to 15.0, and then to Any" {
  tab = open_tab("/")
  expect not tab.is_visible("Fastest pass")
  tab.click("Fly past")
  expect tab.texts(css("#pass-speed")) == ["Any"]
  expect ["min", "max", "step"].filter_map(it => tab.attribute(css("#pass"), it))
    == ["0.5", "15.1", "0.1"]

  for (place, words) in [("0.5", "0.5 km/s"), ("15", "15.0 km/s"), ("15.1", "Any")] {
    set_pass(tab, place)
    expect tab.texts(css("#pass-speed")) == [words]
    expect tab.attribute(css("#pass"), "aria-valuetext") == words
  }
}

test "a new fastest pass drops the old results at once, even in the middle of a search" {
  set_time_limit(2m)
  tab = open_tab("/?goal=flyby")
  expect becomes_true(1s, () => counts(tab)[0] > 0)
  for (speed, in_reach) in [("3", 95), ("2.9", 90)] {
    set_pass(tab, speed)
    expect counts(tab) == [0, 0, 480] and names(tab).is_empty()
    finish_search(tab)
    expect counts(tab) == [in_reach, 480 - in_reach, 0]
  }
}

test "stopping ignores the fastest pass, but remembers it, and so does the address" {
  tab = open_spring_mission()
  tab.click("Fly past")
  set_pass(tab, "1")
  finish_search(tab)
  slow = counts(tab)
  tab.click("Stop there")
  expect counts(tab) == [8, 472, 0] and figures(tab)[1].ends_with("burn 2.00 km/s")
  expect heading(tab) == "Cheapest trip"
  expect tab.count(css(".too-fast")) == 0 and not tab.is_visible("too fast")

  wait(1s)
  expect tab.address().ends_with("&pass=1.0")
  tab.reload()
  finish_search(tab)
  tab.click("Fly past")
  expect counts(tab) == slow and tab.texts(css("#pass-speed")) == ["1.0 km/s"]
}

test "dates with no path that's slow enough show their cheapest, and say that it's too fast" {
  set_time_limit(2m)
  tab = open_mission("goal=flyby&pass=3.0&show=Lumis&launch=2029-08-29&arrival=2030-03-27")
  expect heading(tab) == "This pass is too fast"
  expect figures(tab)[..2]
    == ["Launch 29 Aug 2029 burn 3.21 km/s", "210 days later 27 Mar 2030 pass at 16.47 km/s"]

  // That's the 25th launch day and the 43rd of 79 arrivals. Its cost is within the budget.
  expect not bright_cells(tab, ".plot").has((24, 36))
  expect cells_in(tab.attribute(css(".plot .too-fast path"), "d") else "").has((24, 36))
  expect tab.is_visible("too fast") and tab.count(css(".finalists .too-fast")) == 3

  tab.click("Back to the cheapest")
  expect heading(tab) == "Cheapest trip" and figures(tab)[0] == "Launch 7 Dec 2029 burn 4.97 km/s"
}

test "picked dates take the best path that counts, and outlast a new fastest pass, as stars do" {
  set_time_limit(2m)
  tab = open_tab(
    "/?goal=flyby&days=720&stars=Keso&show=Talella&pass=3.0&launch=2029-04-21&arrival=2031-03-02"
  )

  for (speed, launch, arrival) in [
    ("3", "burn 4.41 km/s", "2 full laps 2 Mar 2031 pass at 0.72 km/s"),
    ("15.1", "burn 3.83 km/s", "1 full lap 2 Mar 2031 pass at 5.54 km/s"),
  ] {
    set_pass(tab, speed)
    expect becomes_true(1s, () => shown_name(tab) == "Talella")
    expect figures(tab)[..2] == ["Launch 21 Apr 2029 {launch}", "680 days later, {arrival}"]
    expect heading(tab) == "Another trip" and finalists(tab).has("Keso")
  }

  wait(300ms)
  expect not tab.address().contains("pass=")
}

test "when flying past, the cards and the table give the passing speed, and the table sorts by it" {
  set_time_limit(2m)
  tab = open_mission("goal=flyby&pass=3.0")
  expect tab.texts(css(".finalists .name, .finalists li p")).chunks(5).map(it => it.join(", ")) == [
    "Fenis, 3.24 km/s, 1 Jan 2029, 230 days, Pass 2.86 km/s",
    "Sabide, 3.24 km/s, 7 Dec 2029, 290 days, Pass 2.96 km/s",
    "Calide, 3.29 km/s, 27 Dec 2029, 300 days, Pass 2.96 km/s",
  ]

  expect tab.texts(css(".results tbody tr"))[0].ends_with("1 Jan 2029 230 2.86 3.24")
  for _ in 0..2 { tab.click(role(:button, "Pass")) }
  speeds = tab.texts(css(".results tbody td:nth-last-child(3)"))
  expect speeds[0] == "3.00" and speeds == speeds.sorted().reversed()

  // With its column gone, the table goes back to the order of cost.
  tab.click("Stop there")
  expect names(tab)[..3] == ["Novide", "Aldo", "Fenis"]
  expect not tab.has_text(css("main"), "Pass")
}

test "an empty shortlist says whether more budget would bring a pass that's slow enough" {
  tab = open_mission("goal=flyby&from=2030-03&to=2030-04&days=200&budget=3&pass=2.0")
  expect tab.is_visible("The cheapest trip that's slow enough is to Sabano, for 4.69 km/s.")
  set_pass(tab, "0.5")
  finish_search(tab)
  expect tab.is_visible("At any budget, no asteroid has a pass that's slow enough on these dates.")
  expect tab.is_visible("Allowing a faster pass may help.") and tab.count(css(".empty button")) == 0
}
