import test_tabs { BrowserTab, css }
import ../testing/browsing {
  choose, finish_search, open_mission, open_spring_mission, set_budget, set_window, shown_name,
}
import ../testing/charts { bright_cells, year_chart }

const sheet: Str = embed "shades.css"

// A band's relative luminance, as the web's accessibility guidelines define it.
fn luminance(band: Int) -> F64 {
  code = sheet.cut_text(".band-{band} \{ --shade: #").1 else panic("band {band} has no color")
  [red, green, blue] = [0, 2, 4].map(at => {
    level = F64(code[at..at + 2].parse_digits(16) else panic("a color is in hex")) / 255.0
    if level <= 0.04045 { level / 12.92 } else { ((level + 0.055) / 1.055).pow(2.4) }
  }) else panic("a color has three parts")

  0.2126 * red + 0.7152 * green + 0.0722 * blue
}

test "each band is darker than the last, and the contrast at the budget is at least two to one" {
  for band in 1..cost_bands { expect luminance(band) < luminance(band - 1) }
  expect luminance(bright_bands - 1) + 0.05 >= 2.0 * (luminance(bright_bands) + 0.05)
}

test "the chart is bright on just the dates that are within the budget" with test_tabs {
  tab = open_spring_mission()
  set_budget(tab, "6.74")
  expect bright_cells(tab, ".plot") == [(2, 8), (2, 9), (2, 10), (2, 11), (2, 12)]
  expect tab.texts(css(".chart figcaption")) == ["6.69 6.74 km/s over budget"]

  choose(tab, "Sabide")
  set_budget(tab, "7.13")
  expect bright_cells(tab, ".plot") == [(4, 4), (5, 2), (5, 3), (5, 4)]
  tab.click("Days in flight")
  expect bright_cells(tab, ".plot") == [(4, 3), (5, 2), (5, 3), (5, 4)]
  expect tab.texts(css(".ticks.up span")) == ["50 days", "100 days", "150 days", "200 days"]
}

test "the chart for flying past has the costs of flying past" with test_tabs {
  tab = open_spring_mission()
  tab.click("Fly past")
  set_budget(tab, "3.21")
  expect shown_name(tab) == "Rosette" and bright_cells(tab, ".plot") == [(0, 13)]
}

// The first column that a chart's bracket takes in, and how many.
fn bracketed(tab: BrowserTab, chart: Str) -> List<Int> {
  (frame, box) =
    (tab.bounding_box(css("{chart} .shades")), tab.bounding_box(css("{chart} .bracket")))
  [box.x + 1.0 - frame.x, box.width - 2.0].map(pixels => {
    year_chart.in_cells(frame, pixels, 0.0).0.round().to_int_clamped()
  })
}

fn drawn_paths(tab: BrowserTab) -> List<Text?> {
  List.filled_by(12, band => tab.attribute(css(".plot .band-{band}"), "d"))
}

// Novide's window opens on 10 June, which is the 17th launch day, and Aldo's on 11 January.
test "the charts mark a window's days, and color their cells as they do without one"
    with test_tabs {
  set_time_limit(2m)
  tab = open_mission("show=Novide")
  before = drawn_paths(tab)
  expect tab.count(css(".bracket")) == 0
  set_window(tab, 60)
  finish_search(tab)
  expect drawn_paths(tab) == before
  expect tab.texts(css(".chart figcaption")) == ["4.28 5.50 km/s over budget launch window"]
  for side in ["Days in flight", "Arrival date"] {
    tab.click(side)
    expect bracketed(tab, ".plot") == [16, 7] and bracketed(tab, "li:nth-child(3)") == [1, 7]
  }
}
