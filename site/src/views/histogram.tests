import test_tabs { css, open_tab }
import ../testing/browsing { open_spring_mission, set_budget }

expect counts([3.01, 3.25, 3.26, 12.0, 12.01]) == [2, 1] + List.filled(33, 0) + [1]
expect bars([0, 4, 1]) == "M1.1 100h0.8V0h-0.8zM2.1 100h0.8V75h-0.8z" and bars([0, 0]) == ""

test "the bars begin at the goal's cheapest trip, and are lit up to the budget" with test_tabs {
  tab = open_spring_mission()
  expect (tab.attribute(css("path.lit"), "d") else "").starts_with("M14.1 ")
  expect tab.attribute(css("#in-budget rect"), "width") == "20"
  tab.click("Fly past")
  expect (tab.attribute(css("path.lit"), "d") else "").starts_with("M0.1 ")
}

test "the bars go on past the budget, to show what more would bring" with test_tabs {
  tab = open_spring_mission()
  before = tab.attribute(css("path.all"), "d") else ""
  set_budget(tab, "3")
  expect before.contains("M35.1 ") and tab.attribute(css("path.all"), "d") == before
}

test "the bars say what they count" with test_tabs {
  tab = open_tab("/")
  expect tab.is_visible("Bars count asteroids by their cheapest trip.")
  tab.click("How it works")
  expect tab.has_text(css("dialog"), "in steps of 0.25 km/s")
}
