// Which rows, cards and lines of the download give a picked trip, and are marked for it.
import test_tabs { BrowserTab, css, role, wait }
import ../testing/browsing {
  card, choose, counts, download, fenis_picked, finalists, finish_search, line, names, note,
  open_mission, open_spring_mission, row, send_to_a_friend, set_budget, set_pass, set_window,
}
import ../testing/charts { click_in_place, pick, spring_chart }

with test_tabs

// The row and the card of each of these is marked, and its line says yes. No other's is.
fn expect_marked(tab: BrowserTab, marked: List<Text>) {
  expect tab.texts(css("tr:has(.your-dates) .row-link")).sorted() == marked.sorted()
  expect tab.texts(css("li:has(.your-dates) .name")) == finalists(tab).filter(it => marked.has(it))
  expect tab.texts(css(".your-dates")).all(it => it == "Your dates")
  lines = download(tab)[1..].filter(it => not it.ends_with(",no"))
  expect lines.all(it => it.ends_with(",yes"))
  expect lines.map(it => copy it.cut(',').0).sorted() == marked.sorted()
}

fn expect_fenis_is_cheapest(tab: BrowserTab) {
  expect row(tab, "Fenis") == "20 Jul 2029 550 4.23"
  expect card(tab, "Fenis") == "4.23 km/s, 20 Jul 2029, 550 days"
  expect line(tab, "Fenis")
    == "stop,2029-07-20,2031-01-21,550,3.35,0.88,4.23,1,2029-07-20,2029-07-20,no"
}

fn expect_only_fenis_is_picked(tab: BrowserTab) {
  expect row(tab, "Fenis") == "20 Jul 2029 250 4.56"
  expect card(tab, "Fenis") == "4.56 km/s, 20 Jul 2029, 250 days"
  expect line(tab, "Fenis")
    == "stop,2029-07-20,2030-03-27,250,3.39,1.17,4.56,0,2029-07-20,2029-07-20,yes"
  expect_marked(tab, ["Fenis"])
  expect names(tab)[..4] == ["Novide", "Aldo", "Sabide", "Fenis"]
  expect finalists(tab) == ["Fenis", "Novide", "Aldo"] and counts(tab) == [15, 465, 0]
  expect download(tab)[1].starts_with("Fenis,")
}

test "a picked trip takes the cheapest one's place in the row, on the card and in the download" {
  set_time_limit(3m)
  tab = open_mission("days=720")
  expect_fenis_is_cheapest(tab)
  expect_marked(tab, [])
  bars = tab.attribute(css(".settings path.all"), "d")

  pick(tab, "Fenis", "20 Jul 2029", "27 Mar 2030")
  expect_only_fenis_is_picked(tab)
  expect bars is not none and tab.attribute(css(".settings path.all"), "d") == bars
  for _ in 0..2 { tab.click(role(:button, "Days")) }
  days = tab.texts(css(".results tbody td:nth-child(5)"))
  expect days.has("250") and days == days.sorted().reversed()
}

test "several asteroids keep their picked trips, through a reload and a link, until each is undone" {
  set_time_limit(3m)
  tab = open_mission(fenis_picked)
  pick(tab, "Aldo", "20 Feb 2029", "21 May 2029")
  pick(tab, "Talella", "21 Apr 2029", "31 Jan 2031")
  choose(tab, "Novide")
  expect row(tab, "Aldo") == "20 Feb 2029 90 5.20"
  expect card(tab, "Aldo") == "5.20 km/s, 20 Feb 2029, 90 days"
  expect line(tab, "Talella")
    == "stop,2029-04-21,2031-01-31,650,4.42,1.05,5.47,2,2029-04-21,2029-04-21,yes"
  expect finalists(tab) == ["Fenis", "Novide", "Aldo"]
  expect_marked(tab, ["Fenis", "Aldo", "Talella"])

  before = download(tab)
  wait(1s)
  tab.reload()
  finish_search(tab)
  expect download(tab) == before
  friend = send_to_a_friend(tab)
  expect download(friend) == before

  choose(tab, "Fenis")
  tab.click("Back to the cheapest")
  expect_fenis_is_cheapest(tab)
  expect_marked(tab, ["Aldo", "Talella"])

  pick(tab, "Novide", "10 Jul 2029", "16 Jan 2030")
  expect_marked(tab, ["Aldo", "Talella", "Novide"])
  pick(tab, "Novide", "10 Jul 2029", "6 Jan 2030")
  expect row(tab, "Novide") == "10 Jul 2029 180 4.28"
  expect_marked(tab, ["Aldo", "Talella"])

  // It's forgotten, so it can't come back when other settings make another trip the cheapest.
  wait(1s)
  expect not tab.address().contains("launch=") and not tab.address().contains("Novide_")
}

test "a link's picked trip stands in, but not for the other goal, nor with a window" {
  set_time_limit(3m)
  tab = open_mission(fenis_picked)
  expect_only_fenis_is_picked(tab)

  tab.click("Fly past")
  expect_marked(tab, [])
  tab.click("Stop there")
  expect_only_fenis_is_picked(tab)

  set_window(tab, 20)
  finish_search(tab)
  expect row(tab, "Fenis") == "10 Jul to 30 Jul 10 Jul 2029 550 4.31"
  expect card(tab, "Fenis") == "4.31 km/s, 10 Jul 2029, 550 days, Opens 10 Jul, Closes 30 Jul"
  expect line(tab, "Fenis").ends_with(",4.31,1,2029-07-10,2029-07-30,no")
  expect_marked(tab, [])
  set_window(tab, 0)
  finish_search(tab)
  expect_only_fenis_is_picked(tab)
}

test "a picked flyby gives its own passing speed" {
  set_time_limit(2m)
  tab = open_mission("goal=flyby&pass=3.0")
  pick(tab, "Fenis", "31 Jan 2029", "21 Apr 2029")
  expect finalists(tab) == ["Fenis", "Sabide", "Calide"] and counts(tab)[0] == 95
  expect card(tab, "Fenis") == "3.96 km/s, 31 Jan 2029, 80 days, Pass 2.80 km/s"

  // It's now too dear for the table's first page.
  tab.type("Find by name", "Fenis")
  expect row(tab, "Fenis") == "31 Jan 2029 80 2.80 3.96"
  expect_marked(tab, ["Fenis"])
}

test "a pick that's over the budget isn't listed until the budget allows it, and the page says so" {
  set_time_limit(2m)
  tab = open_mission(fenis_picked)
  set_budget(tab, "4.55")
  expect_fenis_is_cheapest(tab)
  expect_marked(tab, [])
  expect note(tab) == "Your pick is over budget, so it isn't listed."

  set_budget(tab, "4.56")
  expect row(tab, "Fenis") == "20 Jul 2029 250 4.56" and note(tab) == ""
  expect_marked(tab, ["Fenis"])
}

test "a pick that's too fast isn't listed until the limit allows it, and the page says so" {
  set_time_limit(2m)
  tab = open_mission(
    "goal=flyby&pass=2.7&stars=Fenis&show=Fenis&launch=2029-01-31&arrival=2029-04-21"
  )
  expect note(tab) == "Your pick is too fast to be listed."
  expect not card(tab, "Fenis").contains("80 days, Pass 2.80")
  expect_marked(tab, [])

  set_pass(tab, "2.8")
  finish_search(tab)
  expect card(tab, "Fenis") == "3.96 km/s, 31 Jan 2029, 80 days, Pass 2.80 km/s" and note(tab) == ""
}

test "pointing at the chart changes no row, card or line, and a click does" {
  tab = open_spring_mission()
  listing = tab.texts(css("main"))
  tab.click("Download the shortlist")

  spring_chart.point_at(tab, 4, 8)
  expect tab.is_visible("Another trip") and tab.texts(css("main")) == listing
  tab.focus("Download the shortlist")
  tab.press("enter")
  expect tab.is_visible("Another trip") and tab.downloads()[1].text() == tab.downloads()[0].text()

  click_in_place(tab)
  expect row(tab, "Sabano") == "16 Apr 2030 130 7.04"
  expect_marked(tab, ["Sabano"])
}
