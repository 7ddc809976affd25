import test_tabs { becomes_true, open_tab }
import ../testing/browsing { download, names, open_spring_mission, set_budget }

with test_tabs

test "the copied link has a change that was made only a moment before" {
  tab = open_spring_mission()
  set_budget(tab, "7.25")
  tab.click("Copy link")
  expect becomes_true(1s, () => tab.is_visible("The link to this mission is copied."))
  link = tab.copied() else ""
  expect link.starts_with("http")
  expect link.ends_with("/?goal=stop&from=2030-03&to=2030-04&days=200&budget=7.25&stars=&show=")
}

test "the download has each listed asteroid's trip" {
  tab = open_spring_mission()
  set_budget(tab, "7")
  expect download(tab) == [
    "Asteroid,Family,Made of,Size (m),Goal,Launch,Arrival,Days,Launch burn (km/s),Arrival speed (km/s),Total (km/s),Full laps,Window opens,Window closes,Picked",
    "Sabano,Apollo,Stony,160,stop,2030-03-27,2030-08-04,130,4.69,2.00,6.69,0,2030-03-27,2030-03-27,no",
    "Sabide,Aten,Carbon,980,stop,2030-04-26,2030-10-13,170,3.48,3.22,6.70,0,2030-04-26,2030-04-26,no",
  ]
}

test "half a shortlist can't be downloaded" {
  tab = open_tab("/")
  expect becomes_true(1s, () => not names(tab).is_empty())
  expect tab.is_disabled("Download the shortlist")
}

test "a flyby's total in the download leaves out the speed at arrival" {
  tab = open_spring_mission()
  tab.click("Fly past")
  lines = download(tab)
  expect lines.size == 1 + 151
  expect lines[1]
    == "Rosette,Aten,Stony,50,flyby,2030-03-07,2030-07-05,120,3.21,9.02,3.21,0,2030-03-07,2030-03-07,no"
}
