import test_tabs { BrowserTab, css, wait }
import ../testing/browsing { finalists, open_spring_mission, set_budget, shown_name }
import ../testing/charts { bright_cells }

with test_tabs

test "the three cheapest are finalists, and the goal changes who they are" {
  tab = open_spring_mission()
  axes = "↑ Arrival date Mar 2030 Apr 2030 Launch date →"
  expect tab.texts(css(".finalists li")) == [
    "Sabano {axes} 6.69 km/s 27 Mar 2030 130 days",
    "Sabide {axes} 6.70 km/s 26 Apr 2030 170 days",
    "Isketh {axes} 7.12 km/s 26 Apr 2030 110 days",
  ]
  tab.click("Fly past")
  expect finalists(tab) == ["Rosette", "Hesette", "Kesella"]
}

test "each finalist has its own chart, and a click shows it in full" {
  tab = open_spring_mission()
  set_budget(tab, "6.7")
  expect finalists(tab) == ["Sabano", "Sabide"]
  expect bright_cells(tab, ".finalists li:nth-child(1)") == [(2, 10), (2, 11)]
  expect bright_cells(tab, ".finalists li:nth-child(2)") == [(5, 3)]
  tab.click(css(".finalists .name", text: "Sabide"))
  expect shown_name(tab) == "Sabide"
}

test "a star adds a finalist, and a second press takes it away" {
  tab = open_spring_mission()
  tab.click("Star Pella")
  tab.click(css(".results [aria-label='Star Sabano']"))
  expect finalists(tab) == ["Sabano", "Sabide", "Isketh", "Pella"] and shown_name(tab) == "Sabano"
  tab.click(css(".finalists [aria-label='Star Pella']"))
  expect finalists(tab) == ["Sabano", "Sabide", "Isketh"]
}

test "a star doesn't keep an asteroid that the budget can't reach, but is remembered" {
  tab = open_spring_mission()
  tab.click("Star Pella")
  set_budget(tab, "7.33")
  expect finalists(tab) == ["Sabano", "Sabide", "Isketh"]
  expect tab.texts(css(".dropped span")) == ["Pella"]
  set_budget(tab, "7.34")
  expect finalists(tab) == ["Sabano", "Sabide", "Isketh", "Pella"]
    and tab.count(css(".dropped")) == 0
}

test "a star that's out of reach still shows when nothing is within reach, and can be taken off" {
  tab = open_spring_mission()
  tab.click("Star Pella")
  set_budget(tab, "3")
  expect finalists(tab).is_empty() and tab.texts(css(".dropped span")) == ["Pella"]
  tab.click("Star Pella")
  expect tab.count(css(".finalists")) == 0
}

test "four cards fit side by side on a laptop" {
  tab = open_spring_mission()
  tab.click("Star Pella")
  expect finalists(tab).size == 4 and not tab.overflows_horizontally(css(".finalists ul"))
}

test "on a phone, the page says that two starred cards are off to the right" {
  tab = open_spring_mission()
  for name in ["Pella", "Talora"] { tab.click("Star {name}") }
  tab.resize(390, 800)
  wait(1s)
  expect tab.texts(css(".finalists .more")) == ["2 more"]
}

// The page counts the cards that end past the right of their row, and says nothing if none does.
fn expect_more_is_true(tab: BrowserTab) {
  wait(1s)
  row = tab.bounding_box(css(".finalists ul"))
  cut_off =
    tab.bounding_boxes(css(".finalists li")).count(it => it.x + it.width > row.x + row.width + 1.0)
  expected: List<Text> = if cut_off == 0 { [] } else { ["{cut_off} more"] }
  expect tab.texts(css(".finalists .more")) == expected
}

test "in any window, however it's scrolled, the page counts the cards that are off to the right" {
  set_time_limit(3m)
  tab = open_spring_mission()
  tab.set_frame_rate(4)
  for name in ["Pella", "Talora", "Calane", "Talora", "Pella", "Calane"] {
    tab.click(css(".results [aria-label='Star {name}']"))
    expect_more_is_true(tab)
    for width in [320, 600, 870, 1920, 390] {
      tab.resize(width, 800)
      expect_more_is_true(tab)
    }

    for pixels in [130.0, 1000.0, -1000.0] {
      tab.scroll_by(css(".finalists ul"), pixels, 0.0)
      expect_more_is_true(tab)
    }
  }
}

test "the sign of more cards brings in the next one, and doesn't move the table" {
  tab = open_spring_mission()
  tab.resize(390, 800)
  height = tab.bounding_box(css(".finalists")).height
  for name in ["Pella", "Talora"] { tab.click("Star {name}") }
  wait(1s)
  expect tab.bounding_box(css(".finalists")).height == height
  for sign in ["2 more", "1 more"] {
    tab.click(sign)
    wait(1s)
  }

  expect tab.count(css(".more")) == 0 and tab.is_focused(css(".finalists .name", text: "Pella"))
}
