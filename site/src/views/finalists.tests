import test_tabs { BrowserTab, css, in_row }
import ../pages { bright_cells, open_spring_mission, set_budget, shown_name }

with test_tabs

fn finalists(tab: BrowserTab) -> List<Text> { tab.texts(css(".finalists .name")) }

test "the three cheapest are finalists, and the goal changes who they are" {
  tab = open_spring_mission()
  expect tab.texts(css(".finalists li")) == [
    "Sabano 6.69 km/s 27 Mar 2030 130 days",
    "Sabide 6.70 km/s 26 Apr 2030 170 days",
    "Isketh 7.12 km/s 26 Apr 2030 110 days",
  ]
  tab.click("Fly past")
  expect finalists(tab) == ["Rosette", "Hesette", "Kesella"]
}

test "each finalist has its own chart, and a click shows it in full" {
  tab = open_spring_mission()
  set_budget(tab, "6.7")
  expect finalists(tab) == ["Sabano", "Sabide"]
  expect bright_cells(tab, ".finalists li:nth-child(1)") == [(2, 10), (2, 11)]
  expect bright_cells(tab, ".finalists li:nth-child(2)") == [(5, 3)]
  tab.click(css(".finalists .name", text: "Sabide"))
  expect shown_name(tab) == "Sabide"
}

test "a star adds a finalist, and a second press takes it away" {
  tab = open_spring_mission()
  tab.click("Star Pella")
  tab.click(css(".results [aria-label='Star Sabano']"))
  expect finalists(tab) == ["Sabano", "Sabide", "Isketh", "Pella"] and shown_name(tab) == "Sabano"
  tab.click(css(".finalists [aria-label='Star Pella']"))
  expect finalists(tab) == ["Sabano", "Sabide", "Isketh"]
}

test "a star doesn't keep an asteroid that the budget can't reach, but is remembered" {
  tab = open_spring_mission()
  tab.click("Star Pella")
  set_budget(tab, "7.33")
  expect finalists(tab) == ["Sabano", "Sabide", "Isketh"]
  expect tab.texts(css(".dropped span")) == ["Pella"]
  set_budget(tab, "7.34")
  expect finalists(tab) == ["Sabano", "Sabide", "Isketh", "Pella"]
    and tab.count(css(".dropped")) == 0
}

test "a star that's out of reach still shows when nothing is within reach, and can be taken off" {
  tab = open_spring_mission()
  tab.click("Star Pella")
  set_budget(tab, "3")
  expect finalists(tab).is_empty() and tab.texts(css(".dropped span")) == ["Pella"]
  tab.click("Star Pella")
  expect tab.count(css(".finalists")) == 0
}

// Sabide's cheapest trip is in the last of six columns.
test "a card's ring is on its own asteroid's cheapest trip" {
  tab = open_spring_mission()
  ring = tab.attribute(css(".finalists li:nth-child(2) .cheapest"), "style") else ""
  expect ring.replace(" ", "").contains("left:91.66")
}
