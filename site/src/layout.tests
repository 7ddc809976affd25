// That the page as a whole fits its window, and that the large chart holds still on it.
import random
import test_tabs { BoundingBox, BrowserTab, becomes_true, css, open_tab, wait }
import ./testing/browsing {
  choose, figures, open_fenis, open_mission, open_spring_mission, row, shown_name,
}
import ./testing/charts { click_in_place, day_of, pixels_of, plot, ringed }

with test_tabs

const many_widths: List<Int> = [320, 360, 390, 416, 448, 488, 600, 870, 980, 1220, 1280, 1920]

test "the page fits a phone, a tablet and a laptop" {
  set_time_limit(2m)
  tab = open_spring_mission()
  for width in [320, 390, 870, 1220] {
    tab.resize(width, 800)
    expect not tab.overflows_horizontally(css("html, aside, #detail, .trip dl"))
  }
}

test "on a laptop, the counts are in sight below all of the sliders" {
  tab = open_tab("/?goal=flyby")
  tab.resize(1280, 800)
  box = tab.bounding_box(css(".progress dl"))
  expect box.y + box.height <= 800.0
}

test "on a phone, choosing an asteroid brings it into sight" {
  tab = open_spring_mission()
  tab.resize(390, 700)
  choose(tab, "Calane")
  wait(1s)
  expect 0.0 <= tab.bounding_box(css("#detail h2")).y < 100.0
}

test "at any width, every checkbox or radio button that can be brought up is square" {
  set_time_limit(2m)
  tab = open_spring_mission()
  tab.click("Filter by Made of")
  for width in 320..=1520 by 50 {
    tab.resize(width, 800)
    boxes = tab.bounding_boxes(css("input:is([type=checkbox], [type=radio])"))
    expect not boxes.is_empty()
    for box in boxes { expect (width, box.width) == (width, box.height) }
  }
}

test "the figures of a long trip fit a phone" {
  set_time_limit(2m)
  tab = open_mission("from=2029-04&to=2029-04&days=720&show=Talella")
  expect figures(tab)[1].contains("2 full laps")
  for width in [320, 390, 870, 1220] {
    tab.resize(width, 800)
    expect not tab.overflows_horizontally(css("html, #detail, .trip dl"))
  }
}

test "a window's days, and a pass that's too fast, fit a phone" {
  set_time_limit(2m)
  tab = open_tab("/?goal=flyby&window=60&pass=2.0&show=Fenis")
  expect becomes_true(1s, () => shown_name(tab) == "Fenis")
  for heading in ["Window's worst trip", "This pass is too fast"] {
    expect tab.is_visible(heading)
    for width in [320, 390, 870, 1220] {
      tab.resize(width, 800)
      expect not tab.overflows_horizontally(css("html, aside, #detail, .trip dl, .days button"))
      expect tab.bounding_box(css(".trip h3")).height
        <= tab.bounding_box(css(".trip header")).height
    }

    for _ in 0..10 { tab.press_in(plot, "right") }
  }
}

fn expect_inside(tab: BrowserTab, inner: Str, outer: Str) {
  (box, frame) = (tab.bounding_box(css(inner)), tab.bounding_box(css(outer)))
  expect box.width > 0.0 and frame.x <= box.x and box.x + box.width <= frame.x + frame.width
  expect frame.y <= box.y + 0.5 and box.y + box.height <= frame.y + frame.height
}

test "the badges fit a phone and any other window" {
  set_time_limit(3m)

  // These picks are cheap enough to stay on the table's first page.
  (goal, key) = each(("stop", "down"), ("flyby", "up"))
  tab = open_mission("from=2029-11&to=2029-12&days=300&budget=9&goal={goal}")
  for width in many_widths {
    tab.resize(width, 800)
    tab.press_in(plot, key)
    expect_inside(tab, ".results .your-dates", "td:has(.your-dates)")
    expect_inside(tab, ".finalists .your-dates", ".finalists ul")
    room = tab.bounding_box(css(".results > header")).width
    expect (width, tab.bounding_box(css(".results table")).width <= room + 1.0) == (width, true)
    expect not tab.overflows_horizontally(css("html"))
    tab.click("Back to the cheapest")
  }
}

// The chart holds still. A page that changes its length or its scroll moves the chart in some
// window, if not in this one, so these tests watch every part that a pick can change.
fn layout(tab: BrowserTab) -> List<BoundingBox> {
  tab.bounding_boxes(css(".finder, .finalists, .results, .trip, .pick-note, .plot"))
}

// Pressing the key changes the words of `part` to `words`.
data KeyPick {
  query: Text,
  key: Text,
  presses: Int = 1,
  part: Text,
  words: List<Text>,
  widths: List<Int> = many_widths,
}

const badge_pick = KeyPick {
  query: "from=2029-11&to=2029-12&days=300&budget=9",
  key: "down",
  part: ".your-dates",
  words: ["Your dates", "Your dates"],
}

// With the mouse elsewhere, the browser may scroll to follow a row, so this asks only for heights.
test "no part changes its height when the keys bring a badge or a note, or take away the laps" {
  set_time_limit(3m)
  KeyPick { query, key, presses, part, words, widths } = each(
    badge_pick,
    KeyPick { ..badge_pick, query: "{badge_pick.query}&goal=flyby", key: "up" },
    KeyPick {
      query: "from=2030-03&to=2030-04&days=200&budget=6.69",
      key: "right",
      part: ".pick-note",
      words: ["Your pick is over budget, so it isn't listed."],
    },
    KeyPick {
      query: "from=2029-04&to=2029-04&days=720&show=Talella",
      key: "down",
      presses: 50,
      part: ".laps",
      words: [],
      widths: [1220],
    },
  )

  tab = open_mission(query)
  for width in widths {
    tab.resize(width, 800)
    tab.focus(plot)
    heights = layout(tab).map(it => it.height)
    expect tab.texts(css(part)) != words
    for _ in 0..presses { tab.press(key) }
    expect tab.texts(css(part)) == words
    expect (width, layout(tab).map(it => it.height)) == (width, heights)
    tab.click("Back to the cheapest")
  }
}

test "at any width and scroll position, pointing and clicking move no part of the page" {
  set_time_limit(4m)
  goal = each("stop", "flyby&pass=3.0")
  tab = open_mission("from=2029-07&to=2029-08&days=720&budget=7&show=Fenis&goal={goal}")
  var rng = random.new(26)
  for width in [320, 345, 370, 390, 410, 430, 460, 600, 864, 900, 1216, 1440] {
    tab.resize(width, 600 + rng.below(400))
    tab.scroll_by(css(".results tbody tr:first-child"), 0.0, F64(rng.below(600)))
    tab.hover(css(".chart .axis"))
    tab.hover(plot)
    (before, box) = (layout(tab), tab.bounding_box(plot))

    // The shortest flight costs the most, and the longest makes the most laps.
    for down in [0.99, 0.01, rng.float(), rng.float()] {
      tab.point_at(plot, 1.0 + rng.float() * (box.width - 2.0), 1.0 + down * (box.height - 2.0))
      expect (width, layout(tab)) == (width, before)
      expect not tab.overflows_horizontally(css(".trip, .trip dl > div"))
      click_in_place(tab)
      expect (width, layout(tab)) == (width, before)
    }
  }
}

test "in a narrow window, the chart holds still while the mouse goes down it, and clicks" {
  set_time_limit(2m)
  tab = open_fenis(each(320, 400, 870), 900)
  tab.hover(css(".chart .axis"))
  box = tab.bounding_box(plot)
  (x, top) = pixels_of(tab, "9 Aug 2029", "2 Nov 2030")
  bottom = pixels_of(tab, "9 Aug 2029", "4 Aug 2030").1
  var arrival = day_of("2 Nov 2030")
  for step in 0..(bottom - top).to_int_clamped() {
    tab.point_at(plot, x, top + F64(step))
    expect tab.bounding_box(plot) == box and ringed(tab).1 <= arrival
    arrival = ringed(tab).1
  }

  for (y, flight, total) in [
    (top, "450 days later 2 Nov 2030", "Total 33.36 km/s"),
    (bottom, "360 days later, 1 full lap 4 Aug 2030", "Total 4.84 km/s"),
  ] {
    tab.point_at(plot, x, y)
    shown = figures(tab)
    expect shown[1].starts_with(flight) and shown[2].starts_with(total)
    click_in_place(tab)
    expect figures(tab) == shown and tab.bounding_box(plot) == box
  }

  expect row(tab, "Fenis") == "9 Aug 2029 360 4.84"
}
