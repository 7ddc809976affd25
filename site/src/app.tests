// What a mission shows across several views. A test of one view is beside that view.
import test_tabs { becomes_true, css, open_tab, role, wait }
import ./testing/browsing {
  card, choose, costs, counts, download, figures, finalists, finish_search, heading, names,
  open_mission, open_spring_mission, set_budget, set_pass, set_window, shown_name,
}
import ./testing/charts { plot }

with test_tabs

test "the example in README.md runs as shown" {
  set_time_limit(2m)
  tab = open_mission("goal=stop&days=720")
  expect counts(tab) == [15, 465, 0]
  expect finalists(tab).map(name => "{name}, {card(tab, name)}") == [
    "Fenis, 4.23 km/s, 20 Jul 2029, 550 days",
    "Novide, 4.28 km/s, 10 Jul 2029, 180 days",
    "Aldo, 4.36 km/s, 10 Feb 2029, 150 days",
  ]

  lines = download(tab)
  expect lines.size == 1 + 15
  expect lines[1]
    == "Fenis,Aten,Stony,120,stop,2029-07-20,2031-01-21,550,3.35,0.88,4.23,1,2029-07-20,2029-07-20,no"
}

test "a new search begins with the chosen asteroid and the last one's leaders" {
  tab = open_spring_mission()
  choose(tab, "Calide")
  tab.type("Longest flight", "720")
  expect becomes_true(1s, () => counts(tab)[2] < 480)
  expect counts(tab)[2] > 400 and shown_name(tab) == "Calide"
  expect tab.count(css(".row-link", text: "Sabide")) == 1
}

test "the first mission reaches Aldeth in more than a lap, and its figures and download say so" {
  set_time_limit(2m)
  tab = open_mission("")
  expect counts(tab) == [11, 469, 0] and names(tab)[8] == "Aldeth"
  expect figures(tab) == [
    "Launch 10 Jul 2029 burn 3.46 km/s",
    "180 days later 6 Jan 2030 burn 0.82 km/s",
    "Total 4.28 km/s 1.22 to spare",
  ]

  choose(tab, "Aldeth")
  expect figures(tab) == [
    "Launch 22 Mar 2029 burn 4.21 km/s",
    "410 days later, 1 full lap 6 May 2030 burn 1.19 km/s",
    "Total 5.40 km/s 0.10 to spare",
  ]

  sabide = tab.texts(css(".results tbody tr"))[4]
  expect sabide.starts_with("Sabide") and sabide.ends_with("30 Jul 2029 440 5.26")

  lines = download(tab)
  expect lines[1].starts_with("Novide,") and lines[1].ends_with(",4.28,0,2029-07-10,2029-07-10,no")
  expect lines[9].ends_with(
    ",stop,2029-03-22,2030-05-06,410,4.21,1.19,5.40,1,2029-03-22,2029-03-22,no"
  )
}

test "with 720 days, Fenis leads by a trip of one full lap, and others take two" {
  set_time_limit(2m)
  tab = open_mission("days=720")
  expect counts(tab) == [15, 465, 0]
  expect finalists(tab) == ["Fenis", "Novide", "Aldo"]
  expect tab.texts(css(".finalists strong")) == ["4.23 km/s", "4.28 km/s", "4.36 km/s"]
  expect figures(tab)[0].starts_with("Launch 20 Jul 2029")
  expect figures(tab)[1].starts_with("550 days later, 1 full lap ")

  expect names(tab).join(" ").contains("Aldeth Talella")
  for (name, days) in [("Aldeth", 590), ("Talella", 680)] {
    choose(tab, name)
    expect figures(tab)[1].starts_with("{days} days later, 2 full laps ")
    expect figures(tab)[2] == "Total 5.13 km/s 0.37 to spare"
  }
}

test "when flying past, the cards and the table give the passing speed, and the table sorts by it" {
  set_time_limit(2m)
  tab = open_mission("goal=flyby&pass=3.0")
  expect tab.texts(css(".finalists .name, .finalists li p")).chunks(5).map(it => it.join(", ")) == [
    "Fenis, 3.24 km/s, 1 Jan 2029, 230 days, Pass 2.86 km/s",
    "Sabide, 3.24 km/s, 7 Dec 2029, 290 days, Pass 2.96 km/s",
    "Calide, 3.29 km/s, 27 Dec 2029, 300 days, Pass 2.96 km/s",
  ]

  expect tab.texts(css(".results tbody tr"))[0].ends_with("1 Jan 2029 230 2.86 3.24")
  for _ in 0..2 { tab.click(role(:button, "Pass")) }
  speeds = tab.texts(css(".results tbody td:nth-last-child(3)"))
  expect speeds[0] == "3.00" and speeds == speeds.sorted().reversed()

  // With its column gone, the table goes back to the order of cost.
  tab.click("Stop there")
  expect names(tab)[..3] == ["Novide", "Aldo", "Fenis"]
  expect not tab.has_text(css("main"), "Pass")
}

test "stopping ignores the fastest pass, but remembers it, and so does the address" {
  tab = open_spring_mission()
  tab.click("Fly past")
  set_pass(tab, "1")
  finish_search(tab)
  slow = counts(tab)
  tab.click("Stop there")
  expect counts(tab) == [8, 472, 0] and figures(tab)[1].ends_with("burn 2.00 km/s")
  expect heading(tab) == "Cheapest trip"
  expect tab.count(css(".too-fast")) == 0 and not tab.is_visible("too fast")

  wait(1s)
  expect tab.address().ends_with("&pass=1.0")
  tab.reload()
  finish_search(tab)
  tab.click("Fly past")
  expect counts(tab) == slow and tab.texts(css("#pass-speed")) == ["1.0 km/s"]
}

test "a window of 20 days drops two of the first mission's asteroids, and Novide leads by its worst trip" {
  set_time_limit(2m)
  tab = open_tab("/")
  expect becomes_true(1s, () => counts(tab)[0] > 0)
  set_window(tab, 20)
  expect counts(tab) == [0, 0, 480] and names(tab).is_empty()
  finish_search(tab)
  expect counts(tab) == [9, 471, 0] and costs(tab)[0] == "Novide 4.46"
  expect not names(tab).has("Aldeth") and not names(tab).has("Novyra")
  expect figures(tab) == [
    "Launch 30 Jun 2029 burn 3.47 km/s",
    "170 days later 17 Dec 2029 burn 0.99 km/s",
    "Total 4.46 km/s 1.04 to spare",
  ]

  expect tab.texts(css(".results tbody tr"))[0].ends_with("30 Jun to 20 Jul 30 Jun 2029 170 4.46")
  expect tab.texts(css(".finalists li:first-child p"))
    == ["4.46 km/s", "30 Jun 2029", "170 days", "Opens 30 Jun", "Closes 20 Jul"]

  expect download(tab)[1]
    .ends_with(",stop,2029-06-30,2029-12-17,170,3.47,0.99,4.46,0,2029-06-30,2029-07-20,no")
}

test "with a window, nothing is called the cheapest trip" {
  tab = open_mission("from=2029-07&to=2029-07&window=20")
  expect tab.is_visible("Window's worst trip")
  expect tab.is_visible("Bars count asteroids by their window's cost.")
  expect not tab.screen().lower_ascii().contains("cheapest trip")

  tab.press_in(plot, "up")
  expect not tab.has_text(css("#detail"), "cheapest")
  tab.click("Back to the worst trip")
  expect figures(tab)[2] == "Total 4.47 km/s 1.03 to spare"

  set_budget(tab, "4")
  expect tab.is_visible(
    "The best window on these dates is to Novide, and its worst trip takes 4.47 km/s."
  )
  tab.click("Raise the budget to 4.47 km/s")
  expect names(tab) == ["Novide"]
}

test "stars, the chosen asteroid and its picked dates outlast a new window, even one that drops it" {
  tab = open_spring_mission()
  tab.click("Star Pella")
  choose(tab, "Sabide")
  tab.press_in(plot, "down")
  picked = figures(tab)
  for days in [60, 10] {
    set_window(tab, days)
    finish_search(tab)
  }

  expect (shown_name(tab), figures(tab)) == ("Sabide", picked)
  expect tab.texts(css(".finalists :is(.name, .dropped span)")).has("Pella")
}
