import test_tabs { becomes_true, css, open_tab }
import ../testing/browsing { open_spring_mission, shown_name }
import ../testing/charts { bright_cells, long_chart, plot, spring_chart }

with test_tabs

test "the ring is on the cheapest cell, in line with the labels of its dates" {
  tab = open_spring_mission()
  (across, down) = spring_chart.place_of(tab, css(".plot .ring.found"))
  expect across.is_near(2.5, 0.05) and down.is_near(10.5, 0.2)
  expect spring_chart.place_of(tab, css(".across span", text: "27 Mar 2030")).0
    .is_near(across, 0.05)

  // The arrival is on August 4, which is 28 days short of September.
  expect spring_chart.place_of(tab, css(".up span", text: "Sep 2030")).1.is_near(down - 2.8, 0.2)
}

// Zephix has one bright cell, in the eighth of 37 columns and the 30th of 106 rows.
test "the large chart's rings go around a small bright patch, with room to spare" {
  set_time_limit(2m)
  tab = open_tab("/?days=720&budget=7.93&show=Zephix")
  expect becomes_true(1s, () => shown_name(tab) == "Zephix")
  expect bright_cells(tab, ".plot") == [(7, 29)]
  for width in [320, 390, 850, 1440, 1920] {
    tab.resize(width, 900)
    cell = long_chart.cell_in(tab.bounding_box(plot))
    for ring in [css(".plot .ring.found"), css(".plot .ring.shown")] {
      (across, down) = long_chart.place_of(tab, ring)
      expect across.is_near(7.5, 0.1) and down.is_near(29.5, 0.5)
      expect tab.bounding_box(ring).width >= cell.0.hypot(cell.1) + 4.0
    }
  }
}
