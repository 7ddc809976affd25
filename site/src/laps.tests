// What the page shows of trips that go around the sun more than once.
import test_tabs { css }
import ./testing/browsing { choose, counts, download, figures, finalists, names, open_mission }

with test_tabs

test "the first mission reaches Aldeth in more than a lap, and its figures and download say so" {
  set_time_limit(2m)
  tab = open_mission("")
  expect counts(tab) == [11, 469, 0] and names(tab)[8] == "Aldeth"
  expect figures(tab) == [
    "Launch 10 Jul 2029 burn 3.46 km/s",
    "180 days later 6 Jan 2030 burn 0.82 km/s",
    "Total 4.28 km/s 1.22 to spare",
  ]

  choose(tab, "Aldeth")
  expect figures(tab) == [
    "Launch 22 Mar 2029 burn 4.21 km/s",
    "410 days later, 1 full lap 6 May 2030 burn 1.19 km/s",
    "Total 5.40 km/s 0.10 to spare",
  ]

  sabide = tab.texts(css(".results tbody tr"))[4]
  expect sabide.starts_with("Sabide") and sabide.ends_with("30 Jul 2029 440 5.26")

  lines = download(tab)
  expect lines[1].starts_with("Novide,") and lines[1].ends_with(",4.28,0,2029-07-10,2029-07-10,no")
  expect lines[9].ends_with(
    ",stop,2029-03-22,2030-05-06,410,4.21,1.19,5.40,1,2029-03-22,2029-03-22,no"
  )
}

test "with 720 days, Fenis leads by a trip of one full lap, and others take two" {
  set_time_limit(2m)
  tab = open_mission("days=720")
  expect counts(tab) == [15, 465, 0]
  expect finalists(tab) == ["Fenis", "Novide", "Aldo"]
  expect tab.texts(css(".finalists strong")) == ["4.23 km/s", "4.28 km/s", "4.36 km/s"]
  expect figures(tab)[0].starts_with("Launch 20 Jul 2029")
  expect figures(tab)[1].starts_with("550 days later, 1 full lap ")

  expect names(tab).join(" ").contains("Aldeth Talella")
  for (name, days) in [("Aldeth", 590), ("Talella", 680)] {
    choose(tab, name)
    expect figures(tab)[1].starts_with("{days} days later, 2 full laps ")
    expect figures(tab)[2] == "Total 5.13 km/s 0.37 to spare"
  }
}

test "picked dates show the goal's own path" {
  set_time_limit(2m)
  (goal, launch, arrival) = each(
    ("flyby", "burn 3.83 km/s", "1 full lap 2 Mar 2031 pass at 5.54 km/s"),
    ("stop", "burn 4.41 km/s", "2 full laps 2 Mar 2031 burn 0.72 km/s"),
  )

  tab = open_mission("goal={goal}&days=720&show=Talella&launch=2029-04-21&arrival=2031-03-02")
  expect figures(tab)[..2] == ["Launch 21 Apr 2029 {launch}", "680 days later, {arrival}"]
}
