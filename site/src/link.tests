import test_tabs { css, open_tab, wait }
import ./testing/browsing {
  choose, counts, figures, finalists, finish_search, open_spring_mission, set_budget, set_window,
  shown_name,
}
import ./testing/charts { plot }

fn work_in(query: Str) -> Work {
  parts =
    Map.of(query.split('&').list(), part => (copy part.cut('=').0, copy (part.cut('=').1 else "")))
  read_work(name => parts.get(name))
}

test "every mission is read back from its address" (
  asked: Mission,
  star: u8,
  chosen: u8?,
  cells: List<(u8, u16)>,
  own_cell: u16?,
) {
  mission = Mission { ..asked, longest_flight: asked.longest_flight / 10 * 10 }
  all_dates = mission.grid().all_dates()
  all_cells = if (chosen, own_cell) is (some(id), some(cell)) {
    cells + [(id, cell)]
  } else {
    cells
  }

  picks = Map.of(all_cells, ((id, cell)) => (Int(id), all_dates[Int(cell) % all_dates.size]))
  work = Work { mission, starred: [479, Int(star)], chosen_id: chosen.map(it => Int(it)), picks }
  expect work_in("{work.address()}"[1..]) == work
}

test "a part that makes no sense gets its usual value" {
  expect work_in(
    each(
      "",
      "goal=land&from=2027-12&to=2038-01&days=59&budget=12.01&stars=Ceres--&show=26",
      "from=2029-13&to=soon&days=-9223372036854775808&budget=NaN",
      "days=99999999999999999999&budget=5.555",
      "window=25&pass=0.2",
      "window=70",
      "window=-10",
      "pass=0.4",
      "pass=3.05",
      "pass=15.1",
      "pass=-3.0",
    )
  ) == Work {}
}

test "a link's dates are dropped unless they're on its grid, and it names their asteroid" {
  expect work_in("show=Pella&launch=2029-07-10&arrival=2030-01-06").picks.into_list()
    == [(148, Dates { launch: 21_740, arrival: 21_920 })]
  expect work_in(
    each(
      "launch=2029-07-10&arrival=2030-01-06",
      "show=Pella&launch=2029-07-10",
      "show=Pella&launch=2029-07-11&arrival=2030-01-06",
      "show=Pella&launch=2029-07-10&arrival=2030-01-06&days=170",
      "show=Pella&launch=2029-07-10&arrival=2030-01-06&from=2029-08",
      "show=Pella&launch=9999-12-31&arrival=0001-01-01",
      "picks=Pella",
      "picks=Pella_2029-07-10",
      "picks=Pella_2029-07-10_2030-01-06_2030-01-16",
      "picks=Ceres_2029-07-10_2030-01-06",
      "picks=Pella_2029-07-11_2030-01-06",
      "picks=Pella_2029-07-10_2030-01-06&days=170",
      "picks=.__._",
    )
  ).picks.is_empty()
}

test "a bad pick spoils no other, and the chosen asteroid's own dates come before those in the list" {
  list = "picks=Pella_2029-07-20_2030-01-06.Aldo_soon.Sabano_2029-01-01_2029-01-31"
  expect work_in("{list}&show=Pella&launch=2029-07-10&arrival=2030-01-06").picks.into_list() == [
    (148, Dates { launch: 21_740, arrival: 21_920 }),
    (26, Dates { launch: 21_550, arrival: 21_580 }),
  ]
}

expect work_in("from=2033-05&to=2031-01").mission == Mission { first_month: 64, last_month: 64 }

expect ["0.5", "3", "3.00", "15.0"].filter_map(it => work_in("pass={it}").mission.fastest_pass)
  == [0.5, 3.0, 3.0, 15.0]

expect work_in("days=199").mission.longest_flight == 190
expect work_in("stars=Pella-Sabano-Pella").starred == [148, 26]

test "the settings, the stars and the chosen asteroid outlast a reload" with test_tabs {
  tab = open_spring_mission()
  tab.click("Star Pella")
  choose(tab, "Talora")
  wait(1s)
  expect tab.address()
    == "/?goal=stop&from=2030-03&to=2030-04&days=200&budget=8.00&stars=Pella&show=Talora"

  tab.reload()
  finish_search(tab)
  expect counts(tab) == [8, 472, 0] and shown_name(tab) == "Talora"
  expect finalists(tab) == ["Sabano", "Sabide", "Isketh", "Pella"]
}

test "the address has the dates picked on each of this mission's charts, and no other's"
    with test_tabs {
  tab = open_spring_mission()
  for (goal, name) in [
    ("Fly past", "Rosette"), ("Stop there", "Sabano"), ("Stop there", "Sabide"),
  ] {
    tab.click(goal)
    choose(tab, name)
    tab.press_in(plot, "down")
  }

  wait(1s)
  expect tab.address().ends_with(
    "&show=Sabide&picks=Sabano_2030-03-27_2030-07-25&launch=2030-04-26&arrival=2030-10-03"
  )

  tab.reload()
  finish_search(tab)
  choose(tab, "Sabano")
  expect figures(tab)[1].starts_with("120 days later 25 Jul 2030")
}

test "a link opens its own mission" with test_tabs {
  tab = open_tab("/?goal=flyby&from=2030-03&to=2030-04&days=200&budget=3.5")
  finish_search(tab)
  expect counts(tab) == [17, 463, 0]
  expect tab.texts(css("output"))
    == ["Mar 2030 – Apr 2030", "0 days", "200 days", "3.50 km/s", "Any"]
}

test "a star outlasts a reload that comes straight after it" with test_tabs {
  tab = open_spring_mission()
  wait(1s)
  tab.click("Star Pella")
  tab.reload()
  finish_search(tab)
  expect finalists(tab) == ["Sabano", "Sabide", "Isketh", "Pella"]
}

test "after a pause, each kind of change is in the address at once" with test_tabs {
  tab = open_spring_mission()
  wait(1s)
  before = tab.address()
  match each("goal", "month", "flight", "window", "budget", "star", "asteroid", "dates") {
    "goal" => tab.click("Fly past")
    "month" => tab.type("Last launch month", "26")
    "flight" => tab.type("Longest flight", "100")
    "window" => set_window(tab, 10)
    "budget" => set_budget(tab, "9")
    "star" => tab.click("Star Pella")
    "asteroid" => choose(tab, "Pella")
    else => tab.press_in(plot, "up")
  }

  at_once = tab.address()
  wait(1s)
  expect at_once != before and at_once == tab.address()
}

test "while changes keep coming, the address is never 300 ms behind" with test_tabs {
  tab = open_spring_mission()
  wait(1s)
  for step in 10..40 {
    set_budget(tab, "9.{step}")
    wait(100ms)
    expect [step - 2, step - 1, step].any(it => tab.address().contains("budget=9.{it}&"))
  }

  wait(200ms)
  expect tab.address().contains("budget=9.39&")
}

test "an address with values that the controls don't offer opens with the usual ones"
    with test_tabs {
  tab = open_tab(each("/?goal=flyby&window=25&pass=0.2", "/?goal=flyby"))
  expect tab.texts(css("#window-days, #pass-speed")) == ["0 days", "Any"]
  expect tab.address().ends_with("&stars=&show=")
}
