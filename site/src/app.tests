import test_tabs { becomes_true, css, open_tab, role, wait }
import ./testing/browsing { choose, counts, finish_search, open_spring_mission, set_budget, set_spring_mission, shown_name }

with test_tabs

test "the first mission is searched without being asked for, a few asteroids at a time" {
  set_time_limit(60s)
  tab = open_tab("/")
  expect counts(tab) == [0, 0, 480]
  expect tab.is_visible("Trying 1,591 pairs of dates for each of 480 asteroids…")
  expect becomes_true(1s, () => counts(tab)[2] < 480)
  expect tab.texts(css(".progress dl > div"))
    == ["Within reach 0", "Nothing found in budget 16", "Waiting to be examined 464"]

  finish_search(tab)
  expect counts(tab) == [11, 469, 0]
  expect tab.is_visible("Tried 1,591 pairs of dates for each of 480 asteroids.")
}

test "the settings say what they're set to" {
  tab = open_tab("/")
  expect tab.texts(css("output")) == ["Jan 2029 – Dec 2029", "0 days", "450 days", "5.50 km/s"]
  set_spring_mission(tab)
  expect tab.texts(css("output")) == ["Mar 2030 – Apr 2030", "0 days", "200 days", "8.00 km/s"]
  expect tab.has_text(css("#fuel"), "92% of your craft")
  tab.type("First launch month", "27")
  expect tab.texts(css("#period")) == ["Apr 2030"]
}

test "a new budget or goal needs no new search" {
  tab = open_spring_mission()
  expect counts(tab) == [8, 472, 0]
  set_budget(tab, "10")
  expect counts(tab) == [25, 455, 0]
  tab.click("Fly past")
  expect counts(tab) == [200, 280, 0]
}

test "new dates put every asteroid back to waiting, even in the middle of a search" {
  tab = open_tab("/")
  expect becomes_true(1s, () => counts(tab)[0] > 0)
  set_spring_mission(tab)
  expect counts(tab) == [0, 0, 480]
  finish_search(tab)
  wait(1s)
  expect counts(tab) == [8, 472, 0]
}

test "each asteroid has a dot in its own place, which shows its standing" {
  tab = open_tab("/")
  expect becomes_true(1s, () => counts(tab)[0] > 0)
  dots = ["in_reach", "nothing_found", "waiting"].map(standing => {
    tab.attribute(css(".progress .dots.{standing}"), "d") else ""
  })

  expect dots.map(it => it.bytes.count(byte => byte == 'M')) == counts(tab)
  expect dots[0] == "M23.5 0.5h0"
}

test "a new search begins with the chosen asteroid and the last one's leaders" {
  tab = open_spring_mission()
  choose(tab, "Calide")
  tab.type("Longest flight", "720")
  expect becomes_true(1s, () => counts(tab)[2] < 480)
  expect counts(tab)[2] > 400 and shown_name(tab) == "Calide"
  expect tab.count(css(".row-link", text: "Sabide")) == 1
}

test "the help opens and closes" {
  tab = open_tab("/")
  tab.click("How it works")
  expect tab.has_text(role(:dialog), "a launch every 10 days, and flights from 30 days up")
  expect tab.has_text(role(:dialog), "with any number of full laps of the sun")
  expect tab.has_text(role(:dialog), "A window of 20 days is three of them.")
  expect tab.has_text(role(:dialog), "only if its passing speed, as shown, is within your limit")
  expect tab.has_text(role(:dialog), "takes the cheapest trip's place in the table, on the card")
  if each(true, false) { tab.press("escape") } else { tab.click("Close") }
  expect not tab.is_visible(role(:dialog))
}

test "whatever someone does, the three counts add up to the catalog" {
  set_time_limit(3m)
  tab = open_spring_mission()
  tab.set_frame_rate(4)
  for _ in 0..4 {
    tab.run_random_steps(10)
    expect counts(tab).sum(it => it) == 480
  }
}
