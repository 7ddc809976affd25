import test_tabs { becomes_true, css, open_tab, wait }
import ../testing/browsing {
  counts, finish_search, names, open_spring_mission, set_budget, set_pass, set_spring_mission,
}

with test_tabs

test "the first mission is searched without being asked for, a few asteroids at a time" {
  set_time_limit(60s)
  tab = open_tab("/")
  expect counts(tab) == [0, 0, 480]
  expect tab.is_visible("Trying 1,591 pairs of dates for each of 480 asteroids…")
  expect becomes_true(1s, () => counts(tab)[2] < 480)
  expect tab.texts(css(".progress dl > div"))
    == ["Within reach 0", "Nothing found in budget 16", "Waiting to be examined 464"]

  finish_search(tab)
  expect counts(tab) == [11, 469, 0]
  expect tab.is_visible("Tried 1,591 pairs of dates for each of 480 asteroids.")
}

test "a new budget or goal needs no new search" {
  tab = open_spring_mission()
  expect counts(tab) == [8, 472, 0]
  set_budget(tab, "10")
  expect counts(tab) == [25, 455, 0]
  tab.click("Fly past")
  expect counts(tab) == [200, 280, 0]
}

test "new dates put every asteroid back to waiting, even in the middle of a search" {
  tab = open_tab("/")
  expect becomes_true(1s, () => counts(tab)[0] > 0)
  set_spring_mission(tab)
  expect counts(tab) == [0, 0, 480]
  finish_search(tab)
  wait(1s)
  expect counts(tab) == [8, 472, 0]
}

test "a new fastest pass drops the old results at once, even in the middle of a search" {
  set_time_limit(2m)
  tab = open_tab("/?goal=flyby")
  expect becomes_true(1s, () => counts(tab)[0] > 0)
  for (speed, in_reach) in [("3", 95), ("2.9", 90)] {
    set_pass(tab, speed)
    expect counts(tab) == [0, 0, 480] and names(tab).is_empty()
    finish_search(tab)
    expect counts(tab) == [in_reach, 480 - in_reach, 0]
  }
}

test "each asteroid has a dot in its own place, which shows its standing" {
  tab = open_tab("/")
  expect becomes_true(1s, () => counts(tab)[0] > 0)
  dots = ["in_reach", "nothing_found", "waiting"].map(standing => {
    tab.attribute(css(".progress .dots.{standing}"), "d") else ""
  })

  expect dots.map(it => it.bytes.count(byte => byte == 'M')) == counts(tab)
  expect dots[0] == "M23.5 0.5h0"
}

test "whatever someone does, the three counts add up to the catalog" {
  set_time_limit(3m)
  tab = open_spring_mission()
  tab.set_frame_rate(4)
  for _ in 0..4 {
    tab.run_random_steps(10)
    expect counts(tab).sum(it => it) == 480
  }
}
