// What the page does with a launch window.
import test_tabs { BrowserTab, becomes_true, css, open_tab, wait }
import ./testing/browsing { choose, counts, download, figures, finish_search, names, open_mission, open_spring_mission, set_budget, set_window, shown_name }
import ./testing/charts { plot }

with test_tabs

// The shortlist's names, each with its cost.
fn costs(tab: BrowserTab) -> List<Text> {
  tab.texts(css(".results tbody :is(.row-link, strong)")).chunks(2).map(it => it.join(" "))
}

fn windows(tab: BrowserTab) -> List<Text> { tab.texts(css(".results tbody td:nth-child(4)")) }

test "a window of 20 days drops two of the first mission's asteroids, and Novide leads by its worst trip" {
  set_time_limit(2m)
  tab = open_tab("/")
  expect becomes_true(1s, () => counts(tab)[0] > 0)
  set_window(tab, 20)
  expect counts(tab) == [0, 0, 480] and names(tab).is_empty()
  finish_search(tab)
  expect counts(tab) == [9, 471, 0] and costs(tab)[0] == "Novide 4.46"
  expect not names(tab).has("Aldeth") and not names(tab).has("Novyra")
  expect figures(tab) == [
    "Launch 30 Jun 2029 burn 3.47 km/s",
    "170 days later 17 Dec 2029 burn 0.99 km/s",
    "Total 4.46 km/s 1.04 to spare",
  ]

  expect tab.texts(css(".results tbody tr"))[0].ends_with("30 Jun to 20 Jul 30 Jun 2029 170 4.46")
  expect tab.texts(css(".finalists li:first-child p"))
    == ["4.46 km/s", "30 Jun 2029", "170 days", "Opens 30 Jun", "Closes 20 Jul"]

  expect download(tab)[1]
    .ends_with(",stop,2029-06-30,2029-12-17,170,3.47,0.99,4.46,0,2029-06-30,2029-07-20,no")
}

test "with a window and a fastest pass, a new goal or budget applies at once, and a reload keeps all" {
  set_time_limit(2m)
  tab = open_mission("goal=flyby&window=60&pass=2.0")
  flybys = costs(tab)
  expect counts(tab) == [11, 469, 0] and flybys[..3] == ["Fenis 3.43", "Novide 3.46", "Aldo 3.50"]
  expect windows(tab)[0] == "20 Jun to 19 Aug"

  tab.click("Stop there")
  expect counts(tab) == [4, 476, 0]
  expect costs(tab) == ["Novide 4.98", "Fenis 5.03", "Aldo 5.07", "Quillette 5.48"]
  expect windows(tab)
    == ["10 Jun to 9 Aug", "30 Jun to 29 Aug", "11 Jan to 12 Mar", "22 Mar to 21 May"]
  set_budget(tab, "5.47")
  expect names(tab) == ["Novide", "Fenis", "Aldo"]
  set_budget(tab, "5.5")
  tab.click("Fly past")
  expect costs(tab) == flybys

  wait(1s)
  expect tab.address().ends_with("&window=60&pass=2.0")
  tab.reload()
  finish_search(tab)
  expect costs(tab) == flybys
    and tab.texts(css("#window-days, #pass-speed")) == ["60 days", "2.0 km/s"]
}

test "of flybys that cost the same on every day of their windows, Lumis leads" {
  set_time_limit(2m)
  tab = open_mission("goal=flyby&window=20")
  expect costs(tab)[0] == "Lumis 3.21" and windows(tab)[0] == "9 Aug to 29 Aug"
  expect figures(tab)[0].starts_with("Launch 9 Aug 2029")
    and figures(tab)[1].starts_with("230 days")
  tab.type("Find by name", "Elmella")
  expect costs(tab) == ["Elmella 5.03"] and windows(tab) == ["21 May to 10 Jun"]
}

test "an address with values that the controls don't offer opens with the usual ones" {
  tab = open_tab(each("/?goal=flyby&window=25&pass=0.2", "/?goal=flyby"))
  expect tab.texts(css("#window-days, #pass-speed")) == ["0 days", "Any"]
  expect tab.address().ends_with("&stars=&show=")
}

test "a launch period that can't hold the window lists nothing, and the page says why" {
  too_short = "The launch period is too short for the window"
  tab = open_mission("from=2029-07&to=2029-07&window=20")
  expect counts(tab) == [5, 475, 0] and costs(tab)[0] == "Novide 4.47"
  set_budget(tab, "3")
  expect not tab.is_visible(too_short)

  set_budget(tab, "12")
  set_window(tab, 30)
  expect tab.is_visible(too_short)
  finish_search(tab)
  expect counts(tab) == [0, 480, 0] and tab.is_visible(too_short)
  expect tab.has_text(css(".empty"), "takes 4 launch days, 10 days apart, and this period has 3.")
}

test "with a window, nothing is called the cheapest trip" {
  tab = open_mission("from=2029-07&to=2029-07&window=20")
  expect tab.is_visible("Window's worst trip")
  expect tab.is_visible("Bars count asteroids by their window's cost.")
  expect not tab.screen().lower_ascii().contains("cheapest trip")

  tab.press_in(plot, "up")
  expect not tab.has_text(css("#detail"), "cheapest")
  tab.click("Back to the worst trip")
  expect figures(tab)[2] == "Total 4.47 km/s 1.03 to spare"

  set_budget(tab, "4")
  expect tab.is_visible(
    "The best window on these dates is to Novide, and its worst trip takes 4.47 km/s."
  )
  tab.click("Raise the budget to 4.47 km/s")
  expect names(tab) == ["Novide"]
}

test "stars, the chosen asteroid and its picked dates outlast a new window, even one that drops it" {
  tab = open_spring_mission()
  tab.click("Star Pella")
  choose(tab, "Sabide")
  tab.press_in(plot, "down")
  picked = figures(tab)
  for days in [60, 10] {
    set_window(tab, days)
    finish_search(tab)
  }

  expect (shown_name(tab), figures(tab)) == ("Sabide", picked)
  expect tab.texts(css(".finalists :is(.name, .dropped span)")).has("Pella")
}

test "the chosen asteroid lists each day of its window, and choosing one picks its dates" {
  set_time_limit(2m)
  tab = open_tab("/?window=20&show=Novide")
  expect becomes_true(1s, () => shown_name(tab) == "Novide")
  days: List<Text> = [
    "30 Jun 2029 arrives 17 Dec 2029 4.46 km/s",
    "10 Jul 2029 arrives 6 Jan 2030 4.28 km/s",
    "20 Jul 2029 arrives 6 Jan 2030 4.29 km/s",
  ]

  expect tab.texts(css(".days button")) == days
  expect tab.texts(css(".days [aria-current=true]")) == [days[0]]
  tab.click(css(".days li:nth-child(3) button"))
  expect tab.texts(css(".days [aria-current=true]")) == [days[2]]
  expect figures(tab)[2] == "Total 4.29 km/s 1.21 to spare"
  wait(300ms)
  expect tab.address().ends_with("&show=Novide&window=20&launch=2029-07-20&arrival=2030-01-06")

  set_window(tab, 0)
  expect becomes_true(1s, () => shown_name(tab) == "Novide")
  expect tab.count(css(".days")) == 0 and figures(tab)[2] == "Total 4.29 km/s 1.21 to spare"
}
