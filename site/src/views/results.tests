import test_tabs { BrowserTab, becomes_true, css, open_blank_tab, open_tab, role, wait }
import ../testing/browsing {
  choose, costs, counts, download, figures, finalists, finish_search, names, open_mission,
  open_spring_mission, set_budget, set_pass, set_window,
}

with test_tabs

test "each row has the asteroid's cheapest trip for the goal" {
  tab = open_spring_mission()
  set_budget(tab, "7.18")
  expect tab.texts(css(".results tbody tr")) == [
    "Sabano Stony 160 m 27 Mar 2030 130 6.69",
    "Sabide Carbon 980 m 26 Apr 2030 170 6.70",
    "Isketh Metal 880 m 26 Apr 2030 110 7.12",
    "Calide Carbon 1.4 km 6 Apr 2030 190 7.18",
  ]

  tab.click("Fly past")
  set_budget(tab, "3.24")
  expect tab.texts(css(".results tbody tr")) == [
    "Rosette Stony 50 m 7 Mar 2030 120 9.02 3.21",
    "Hesette Stony 60 m 17 Mar 2030 100 13.24 3.22",
    "Kesella Stony 60 m 6 Apr 2030 150 9.42 3.24",
  ]
}

test "raising the budget only adds rows" {
  tab = open_spring_mission()
  var before = List<Text>()
  for budget in ["6.68", "6.69", "7.12", "7.33", "8.17", "10"] {
    set_budget(tab, budget)
    after = names(tab)
    expect after.size > before.size or budget == "6.68"
    expect after[..before.size] == before and after.size == counts(tab)[0]
    before = after
  }
}

test "rows appear while others are still waiting" {
  tab = open_tab("/")
  expect tab.is_visible("Still looking") and not tab.is_visible("Nothing was found in budget")
  expect becomes_true(1s, () => not names(tab).is_empty())
  expect names(tab) == ["Novide"] and counts(tab)[2] > 400
}

test "the table can be sorted, searched and filtered, which changes no count" {
  tab = open_spring_mission()
  tab.click(role(:button, "Days"))
  expect names(tab)[..3] == ["Isketh", "Pella", "Sabano"]
  tab.type("Find by name", "sab")
  expect names(tab) == ["Sabano", "Sabide"]
  tab.type("Find by name", "")
  tab.click("Filter by Made of")
  tab.click(css("label", showing: "Metal"))
  expect names(tab) == ["Isketh", "Pella", "Talora"] and counts(tab) == [8, 472, 0]
}

// Isketh and Pella are metal, too.
test "the start of Talora's name finds only Talora" {
  tab = open_spring_mission()
  tab.type("Find by name", "Tal")
  expect names(tab) == ["Talora"]
}

test "any piece of any cell finds just the names that have it" {
  set_time_limit(2m)
  tab = open_spring_mission()
  all = names(tab)
  var pieces = Set<Text>()
  for cell in tab.texts(css(".results tbody td")) {
    for word in cell.lower_ascii().words() {
      for start in 0..word.size { pieces.add(word[start..min(start + 2, word.size)]) }
    }
  }

  for piece in pieces {
    tab.type("Find by name", piece)
    expect (piece, names(tab)) == (piece, all.filter(it => it.lower_ascii().contains(piece)))
  }
}

test "an empty shortlist offers the least budget that would reach something" {
  tab = open_spring_mission()
  set_budget(tab, "5")
  expect tab.is_visible("Nothing was found in budget")
  expect tab.is_visible("The cheapest trip on these dates is to Sabano, for 6.69 km/s.")
  tab.click("Raise the budget to 6.69 km/s")
  expect names(tab) == ["Sabano"] and tab.value("Budget for changing speed") == "6.69"
}

test "for flying past, it offers the cheapest flyby's budget" {
  tab = open_spring_mission()
  tab.click("Fly past")
  set_budget(tab, "3")
  tab.click("Raise the budget to 3.21 km/s")
  expect names(tab) == ["Rosette"]
}

test "the table fits its column, on a laptop and on a phone" {
  tab = open_spring_mission()
  tab.resize(each(1280, 390), 800)
  (star, column) = (tab.bounding_box("Star Pella"), tab.bounding_box(css(".results")))
  expect star.x + star.width <= column.x + column.width
}

test "the chosen asteroid is marked, in the table and among the finalists" {
  tab = open_spring_mission()
  choose(tab, "Isketh")
  expect tab.texts(css("button[aria-current=true]:is(.row-link, .name)")) == ["Isketh", "Isketh"]
}

// Its words take 85 pixels, and its icon and padding 45.
test "on a phone, and in any other window, the search box has room for its words" {
  set_time_limit(2m)
  tab = open_spring_mission()
  for width in 320..=1500 by 10 {
    tab.resize(width, 800)
    expect (width, tab.bounding_box("Find by name").width >= 140.0) == (width, true)
    expect not tab.overflows_horizontally(css(".results > header"))
  }
}

test "with its added columns, the table fits every window, and so do the cards' words" {
  set_time_limit(3m)
  added = each("goal=flyby", "window=20", "goal=flyby&window=20")
  tab = open_mission("from=2029-11&to=2029-12&days=300&budget=9&{added}")
  for width in [320, 360, 390, 416, 448, 488, 560, 600, 870, 980, 1120, 1220, 1280, 1440, 1920] {
    tab.resize(width, 800)
    (table, column) =
      (tab.bounding_box(css(".results table")), tab.bounding_box(css(".results > header")))
    expect (width, table.width <= column.width + 1.0) == (width, true)
    expect not tab.overflows_horizontally(css("html, .finalists li p"))
  }
}

test "the checkboxes for what an asteroid is made of are square, and Metal leaves the metal ones" {
  set_time_limit(3m)
  (width, is_phone) = each((1440, false), (390, true))
  tab = open_blank_tab()
  tab.resize(width, 900)
  if is_phone { tab.add_touch_screen() }
  tab.visit("/?goal=stop&days=720&show=Fenis")
  tab.set_frame_rate(4)
  finish_search(tab)

  tab.click("Filter by Made of")
  boxes = tab.bounding_boxes(css(".results input[type=checkbox]"))
  expect boxes.size == 3
  for box in boxes { expect box.width > 0.0 and box.width == box.height }
  tab.click(css("label", showing: "Metal"))
  expect names(tab) == ["Talora", "Talella", "Novyra"]
}

test "an empty shortlist offers no budget that's beyond the slider" {
  tab = open_mission("from=2029-12&to=2030-02&days=60&window=60&budget=12")
  expect names(tab).is_empty() and tab.count(css(".empty button")) == 0
  expect tab.is_visible(
    "The best window on these dates is to Brenis, and its worst trip takes 19.89 km/s."
  )
  expect tab.is_visible("Shortening the window may help.")
}

test "with no window that's slow enough, an empty shortlist suggests easing each of the two" {
  tab = open_mission("goal=flyby&from=2030-03&to=2030-04&days=200&window=20&pass=0.5")
  expect counts(tab) == [0, 480, 0]
  expect tab.texts(css(".empty p")) == [
    "At any budget, no asteroid has a pass that's slow enough on every day of a window.",
    "Shortening the window may help.",
    "Allowing a faster pass may help.",
  ]
}

test "sorting and filtering the table change neither the finalists nor the download" {
  set_time_limit(2m)
  tab = open_mission("days=720")
  before = download(tab)
  tab.click(role(:button, "Days"))
  tab.click("Filter by Made of")
  tab.click(css("label", showing: "Metal"))
  tab.press("escape")
  expect names(tab) == ["Novyra", "Talora", "Talella"]
  expect finalists(tab) == ["Fenis", "Novide", "Aldo"]
  expect download(tab) == before and before.size == 1 + 15 and before[1].starts_with("Fenis,")
}

test "a narrow table drops what an asteroid is made of, then its size, and no other column" {
  set_time_limit(2m)
  (goal, window) = (each("stop", "flyby"), each(0, 20))
  tab = open_mission("goal={goal}&window={window}")
  opens = if window > 0 { "Window " } else { "" }
  pass = if goal == "flyby" { "Pass " } else { "" }
  widths = if window > 0 { [1440, 520, 460, 320] } else { [520, 460, 390, 320] }
  for place, optional in ["Made of Size ", "Size ", "", ""] {
    tab.resize(widths[place], 900)
    headings = tab.texts(css(".results th"))
    expect headings.join(" ") == "Asteroid {optional}{opens}Launch Days {pass}km/s Star"
    expect tab.texts(css(".results tbody tr:first-child td")).size == headings.size
  }
}

fn windows(tab: BrowserTab) -> List<Text> { tab.texts(css(".results tbody td:nth-child(4)")) }

test "of flybys that cost the same on every day of their windows, Lumis leads" {
  set_time_limit(2m)
  tab = open_mission("goal=flyby&window=20")
  expect costs(tab)[0] == "Lumis 3.21" and windows(tab)[0] == "9 Aug to 29 Aug"
  expect figures(tab)[0].starts_with("Launch 9 Aug 2029")
    and figures(tab)[1].starts_with("230 days")
  tab.type("Find by name", "Elmella")
  expect costs(tab) == ["Elmella 5.03"] and windows(tab) == ["21 May to 10 Jun"]
}

test "with a window and a fastest pass, a new goal or budget applies at once, and a reload keeps all" {
  set_time_limit(2m)
  tab = open_mission("goal=flyby&window=60&pass=2.0")
  flybys = costs(tab)
  expect counts(tab) == [11, 469, 0] and flybys[..3] == ["Fenis 3.43", "Novide 3.46", "Aldo 3.50"]
  expect windows(tab)[0] == "20 Jun to 19 Aug"

  tab.click("Stop there")
  expect counts(tab) == [4, 476, 0]
  expect costs(tab) == ["Novide 4.98", "Fenis 5.03", "Aldo 5.07", "Quillette 5.48"]
  expect windows(tab)
    == ["10 Jun to 9 Aug", "30 Jun to 29 Aug", "11 Jan to 12 Mar", "22 Mar to 21 May"]
  set_budget(tab, "5.47")
  expect names(tab) == ["Novide", "Fenis", "Aldo"]
  set_budget(tab, "5.5")
  tab.click("Fly past")
  expect costs(tab) == flybys

  wait(1s)
  expect tab.address().ends_with("&window=60&pass=2.0")
  tab.reload()
  finish_search(tab)
  expect costs(tab) == flybys
    and tab.texts(css("#window-days, #pass-speed")) == ["60 days", "2.0 km/s"]
}

test "a launch period that can't hold the window lists nothing, and the page says why" {
  too_short = "The launch period is too short for the window"
  tab = open_mission("from=2029-07&to=2029-07&window=20")
  expect counts(tab) == [5, 475, 0] and costs(tab)[0] == "Novide 4.47"
  set_budget(tab, "3")
  expect not tab.is_visible(too_short)

  set_budget(tab, "12")
  set_window(tab, 30)
  expect tab.is_visible(too_short)
  finish_search(tab)
  expect counts(tab) == [0, 480, 0] and tab.is_visible(too_short)
  expect tab.has_text(css(".empty"), "takes 4 launch days, 10 days apart, and this period has 3.")
}

test "an empty shortlist says whether more budget would bring a pass that's slow enough" {
  tab = open_mission("goal=flyby&from=2030-03&to=2030-04&days=200&budget=3&pass=2.0")
  expect tab.is_visible("The cheapest trip that's slow enough is to Sabano, for 4.69 km/s.")
  set_pass(tab, "0.5")
  finish_search(tab)
  expect tab.is_visible("At any budget, no asteroid has a pass that's slow enough on these dates.")
  expect tab.is_visible("Allowing a faster pass may help.") and tab.count(css(".empty button")) == 0
}
