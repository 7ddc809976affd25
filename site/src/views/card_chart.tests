import test_tabs { becomes_true, css, open_tab }
import ../reference
import ../search/grid { Grid }
import ../testing/browsing { finalists, open_spring_mission }
import ../testing/charts { bright_cells, long_chart }
import ../testing/samples { asteroid_named }

with test_tabs

// Sabide's cheapest trip is in the last of six columns.
test "a card's ring is on its own asteroid's cheapest trip" {
  tab = open_spring_mission()
  ring = tab.attribute(css(".finalists li:nth-child(2) .ring.found"), "style") else ""
  expect ring.replace(" ", "").contains("left:91.66")
}

test "a card's side is labeled with what's drawn up it" {
  tab = open_spring_mission()
  tab.click("Days in flight")
  expect tab.texts(css(".finalists li:nth-child(1) figure"))
    == ["↑ Days in flight Mar 2030 Apr 2030 Launch date →"]
  expect tab.attribute(css(".finalists li:nth-child(1) .shades svg:has(.bright)"), "viewBox")
    == "0 0 6 18"
}

// These two are examined first, so there's no need to wait for the rest. test/workers.mjs does.
test "over ten years, a card shows a year around its cheapest trip, and the large chart all ten" {
  set_time_limit(2m)
  tab = open_tab("/?from=2028-01&to=2037-12&days=720&budget=4.5&stars=Novide&show=Fenis")
  expect becomes_true(1s, () => finalists(tab) == ["Fenis", "Novide"])
  expect tab.attribute(css(".plot svg:has(.bright)"), "viewBox") == "0 0 365 434"

  // Fenis's launches run from 31 Dec 2034 to 26 Dec 2035. Novide's have slid to the period's end,
  // and run from 30 Dec 2036 to 25 Dec 2037.
  for (name, first_day, months, trip) in [
    ("Fenis", 23_740, "Dec 2034 Dec 2035", "3.90 km/s 29 Jun 2035 720 days"),
    ("Novide", 24_470, "Dec 2036 Dec 2037", "4.26 km/s 18 Jul 2037"),
  ] {
    card = ".finalists li:has([aria-label='Star {name}'])"
    expect tab.texts(css(card))[0]
      .starts_with("{name} ↑ Arrival date {months} Launch date → {trip}")
    expect tab.attribute(css("{card} .shades svg:has(.bright)"), "viewBox") == "0 0 37 106"

    grid = Grid { first_day, last_day: first_day + 360, longest_flight: 720 }
    bright = reference.trips(asteroid_named(name).orbit, grid, :stop)
      .filter(it => it.cost(:stop) <= 4.5)
      .map(it => {
        ((it.launch - first_day) / 10, (first_day + 1080 - it.launch - it.days) / 10)
      })

    expect not bright.is_empty() and bright_cells(tab, card) == bright.sorted()
  }
}

test "over several years, a card's ring is in the middle, and its labels fit the narrowest card" {
  set_time_limit(2m)
  tab = open_tab("/?from=2028-01&to=2031-12&show=Novide")
  expect becomes_true(1s, () => tab.count(css(".finalists li")) > 0)
  tab.resize(320, 800)
  card = ".finalists li:has([aria-label='Star Novide'])"
  expect tab.texts(css("{card} .months")) == ["Jan 2029 Jan 2030"]
  ring = tab.bounding_box(css("{card} .ring.found"))
  picture = tab.bounding_box(css("{card} .picture"))
  expect (ring.x + ring.width / 2.0).is_near(picture.x + picture.width / 2.0, 0.5)
  expect not tab.overflows_horizontally(css(".finalists figure"))
}

// Fenis is examined first, so there's no need to wait for the rest. Its cheapest trip is in 2035.
test "over ten years, a card's chart moves to the picked trip and rings it" {
  set_time_limit(2m)
  tab = open_tab(
    "/?from=2028-01&to=2037-12&days=720&show=Fenis&launch=2029-07-20&arrival=2030-03-27"
  )
  expect becomes_true(1s, () => finalists(tab).has("Fenis"))
  own = ".finalists li:has([aria-label='Star Fenis'])"
  expect tab.texts(css("{own} .months")) == ["Jan 2029 Jan 2030"]

  // That's the middle one of 37 launch days, and the 41st of 106 arrivals.
  (across, down) = long_chart.place_of(tab, css("{own} .ring.picked"), chart: css("{own} .shades"))
  expect across.is_near(18.5, 0.2) and down.is_near(106.0 - 40.5, 0.5)

  tab.click("Back to the cheapest")
  expect tab.texts(css("{own} .months")) == ["Dec 2034 Dec 2035"]
}
