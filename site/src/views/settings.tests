import test_tabs { css, open_tab }
import ../testing/browsing { set_pass, set_spring_mission }

with test_tabs

test "the settings say what they're set to" {
  tab = open_tab("/")
  expect tab.texts(css("output")) == ["Jan 2029 – Dec 2029", "0 days", "450 days", "5.50 km/s"]
  set_spring_mission(tab)
  expect tab.texts(css("output")) == ["Mar 2030 – Apr 2030", "0 days", "200 days", "8.00 km/s"]
  expect tab.has_text(css("#fuel"), "92% of your craft")
  tab.type("First launch month", "27")
  expect tab.texts(css("#period")) == ["Apr 2030"]
}

test "the slider is shown for flying past, and runs from 0.5 to 15.0, and then to Any" {
  tab = open_tab("/")
  expect not tab.is_visible("Fastest pass")
  tab.click("Fly past")
  expect tab.texts(css("#pass-speed")) == ["Any"]
  expect ["min", "max", "step"].filter_map(it => tab.attribute(css("#pass"), it))
    == ["0.5", "15.1", "0.1"]

  for (place, words) in [("0.5", "0.5 km/s"), ("15", "15.0 km/s"), ("15.1", "Any")] {
    set_pass(tab, place)
    expect tab.texts(css("#pass-speed")) == [words]
    expect tab.attribute(css("#pass"), "aria-valuetext") == words
  }
}
