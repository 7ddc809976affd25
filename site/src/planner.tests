// The claims are about functions. These tests see that the page gives those the settings that it
// shows, and draws what they return, by comparing it with the reference.
import random { Rng }
import test_tabs { BrowserTab, becomes_true, css, open_tab, wait }
import time { Date }
import ./mission { Mission, Pass, Tenths }
import ./reference { Row }
import ./search/speed { Speed }
import ./testing/browsing {
  counts, download, finalists, finish_search, names, open_spring_mission, send_to_a_friend,
  set_budget, set_pass, set_window,
}
import ./testing/charts { bright_cells, plot, ringed }
import ./testing/samples { asteroid_named, spring_mission }
import ./wording { day_text }

with test_tabs

fn name_of(id: Int) -> Text { catalog.asteroids[id].name }

// The ids that have a dot of one standing, which are laid out forty to a row.
fn dotted(tab: BrowserTab, standing: Str) -> List<Int> {
  path = tab.attribute(css(".progress .dots.{standing}"), "d") else panic("the dots have a path")
  numbers = path.replace("M", " ").replace(".5h0", "").replace(".5", "").words().list()
  var ids = List<Int>()
  for pair in numbers.filter_map(it => it.to_int()).chunks(2) { ids.push(pair[1] * 40 + pair[0]) }
  ids.sorted()
}

fn expect_lists(tab: BrowserTab, rows: [Row], stars: [Int]) {
  ids = rows.map(it => it.id)
  expect counts(tab) == [ids.size, 480 - ids.size, 0]
  expect dotted(tab, "in_reach") == ids.sorted()
  expect dotted(tab, "nothing_found") == List.filled_by(480, id => id).filter(id => not ids.has(id))

  // The table shows 25 rows at a time.
  top = rows[..min(25, rows.size)]
  expect names(tab) == top.map(it => name_of(it.id))
  expect tab.texts(css(".results tbody strong")) == top.map(it => "{it.cost}")

  var cards = List<Text>()
  for place, id in ids {
    if place < 3 or stars.has(id) { cards.push(name_of(id)) }
  }

  expect finalists(tab) == cards
  dropped = stars.filter(id => not ids.has(id)).map(name_of)
  expect tab.texts(css(".dropped span")).sorted() == dropped.sorted()
}

fn limit_of(asked: Mission) -> Speed? { Speed.read("{try asked.fastest_pass}") }

fn reference_rows(asked: Mission) -> List<Row> {
  reference.listed(
    asked.grid(),
    asked.goal,
    asked.budget,
    pass: limit_of(asked),
    window: asked.window_days,
  )
}

// The chart has a column for each launch, and its top row is the last launch's longest flight.
fn expect_chart(tab: BrowserTab, id: Int, asked: Mission) {
  target = catalog.asteroids[id].orbit
  all = reference.trips(target, asked.grid(), asked.goal)
  (first, last) = (all[0], all[all.size - 1])
  trips = reference.trips(target, asked.grid(), asked.goal, pass: limit_of(asked))
  affordable = trips.filter(it => it.cost(asked.goal) <= asked.budget).map(it => {
    ((it.launch - first.launch) / 10, (last.launch + last.days - it.launch - it.days) / 10)
  })

  expect bright_cells(tab, ".plot") == affordable.sorted()
}

fn expect_days(tab: BrowserTab, row: Row, asked: Mission) {
  expect tab.texts(css(".days button")) == row.days.map(it => {
    "{day_text(it.launch)} arrives {day_text(it.launch + it.days)} {it.cost(asked.goal)} km/s"
  })
}

test "each of the three date sliders starts a new search by itself" {
  (slider, value, asked) = each(
    ("First launch month", "27", Mission { ..spring_mission, first_month: 27 }),
    ("Last launch month", "26", Mission { ..spring_mission, last_month: 26 }),
    ("Longest flight", "120", Mission { ..spring_mission, longest_flight: 120 }),
  )

  tab = open_spring_mission()
  tab.type(slider, value)
  expect counts(tab) == [0, 0, 480] and names(tab).is_empty()
  finish_search(tab)
  expect_lists(tab, reference.listed(asked.grid(), :stop, 8.0), [])
}

test "in mid-search, the waiting dots are just the asteroids that haven't been examined" {
  tab = open_tab("/")
  expect becomes_true(1s, () => counts(tab)[2] < 480)
  expect dotted(tab, "nothing_found") == List.filled_by(16, id => id)
  expect dotted(tab, "waiting") == List.filled_by(464, id => 16 + id)
}

type Step = aim | spend | launch | fly | widen | slow | star | pause

// Takes one step at random, and notes what the page should now be asking for.
fn take_step(tab: BrowserTab, edit rng: Rng, edit asked: Mission, edit stars: List<Int>) {
  match Step.all[rng.below(Step.all.size)] {
    :aim => {
      asked.goal = if asked.goal == :stop { :flyby } else { :stop }
      tab.click(if asked.goal == :stop { "Stop there" } else { "Fly past" })
    }
    :spend => {
      asked.budget = Speed.units(300 + rng.below(901))
      set_budget(tab, "{asked.budget}")
    }
    :launch => {
      month = rng.below(119)
      asked = Mission { ..asked, first_month: month, last_month: month + rng.below(2) }
      tab.type("First launch month", "0")
      tab.type("Last launch month", "{asked.last_month}")
      tab.type("First launch month", "{asked.first_month}")
    }
    :fly => {
      asked.longest_flight = 60 + 10 * rng.below(30)
      tab.type("Longest flight", "{asked.longest_flight}")
    }
    :widen => {
      asked.window_days = 10 * rng.below(4)
      set_window(tab, asked.window_days)
    }
    // The slider is there only for flying past. One time in four, it goes to "Any".
    :slow => {
      place = Tenths.units(if rng.below(4) == 0 { 151 } else { 5 + rng.below(80) })
      asked = Mission { ..asked, goal: :flyby, fastest_pass: Pass.of(place) }
      tab.click("Fly past")
      set_pass(tab, "{place}")
    }
    :star => if names(tab).get(rng.below(8)) is some(name) {
      id = asteroid_named(name).id
      if stars.has(id) { stars.retain(it => it != id) } else { stars.push(id) }
      tab.click(css(".results [aria-label='Star {name}']"))
    }
    // That's long enough for a search to begin, and too short for most to end.
    :pause => wait(135ms)
  }
}

test "whatever was set and whenever, the page ends with the reference's answers" {
  set_time_limit(2m)
  var rng = random.new(each(0..24))
  var asked = spring_mission
  var stars: List<Int> = [148]
  tab = open_tab("/?from=2030-03&to=2030-04&days=200&budget=8&stars=Pella")
  tab.set_frame_rate(4)
  finish_search(tab)
  for _ in 0..3 {
    for _ in 0..4 {
      take_step(tab, edit rng, edit asked, edit stars)
      expect counts(tab).sum(it => it) == 480
    }

    finish_search(tab)
    rows = reference_rows(asked)
    expect_lists(tab, rows, stars)
    if rows.first() is some(cheapest) {
      expect_chart(tab, cheapest.id, asked)
      if asked.window_days > 0 { expect_days(tab, cheapest, asked) }
    }
  }
}

// What an asteroid's row, its card and its line should all give.
data Given { id: Int, trip: reference.Trip, is_picked: Bool }

fn given(row: Row, picked: (Int, Int)?, asked: Mission) -> Given {
  if asked.window_days == 0
      and picked is some((launch, days))
      and reference.picked_trip(row, launch, days, asked.goal, asked.budget, limit_of(asked))
        is some(trip) {
    return Given { id: row.id, trip, is_picked: true }
  }

  Given { id: row.id, trip: row.trip, is_picked: false }
}

fn expect_rows(tab: BrowserTab, all: [Given], goal: Goal) {
  sorted = all.sorted_by(it => (it.trip.cost(goal).units, it.trip.days, it.id))
  top = sorted[..min(25, sorted.size)]
  expect names(tab) == top.map(it => name_of(it.id))
  for place, text in tab.texts(css(".results tbody tr")) {
    trip = top[place].trip
    pass = if goal == :flyby { " {trip.shown_passing()}" } else { "" }
    expect text.ends_with(" {day_text(trip.launch)} {trip.days}{pass} {trip.cost(goal)}")
    expect text.contains("Your dates") == top[place].is_picked
  }
}

fn expect_cards(tab: BrowserTab, all: [Given], goal: Goal, stars: [Int]) {
  leaders = min(3, all.size)
  cards = all[..leaders] + all[leaders..].filter(it => stars.has(it.id))
  expect finalists(tab) == cards.map(it => name_of(it.id))
  for place, text in tab.texts(css(".finalists li")) {
    trip = cards[place].trip
    expect text.contains(" {trip.cost(goal)} km/s {day_text(trip.launch)} {trip.days} days")
    expect text.contains("Your dates") == cards[place].is_picked
  }
}

fn expect_lines(tab: BrowserTab, all: [Given], goal: Goal) {
  lines = download(tab)[1..]
  expect lines.size == all.size
  for place, Given { id, trip, is_picked } in all {
    cells = lines[place].split(',').list()
    (launch, picked) = (Date.from_day_number(trip.launch), if is_picked { "yes" } else { "no" })
    expect [0, 5, 7, 9, 10, 11, 14].map(it => cells[it]).join(" ")
      == "{name_of(id)} {launch} {trip.days} {trip.shown_passing()} {trip.cost(goal)} {trip.laps} {picked}"
  }
}

test "whatever is picked and set, the rows, the cards and the lines give the reference's trips" {
  set_time_limit(2m)
  var rng = random.new(each(0..8))
  var asked = spring_mission
  var stars = List<Int>()
  var noted = Map<(Grid, Goal, Int), (Int, Int)>()
  tab = open_spring_mission()
  tab.set_frame_rate(4)
  for _ in 0..4 {
    take_step(tab, edit rng, edit asked, edit stars)
    finish_search(tab)
    rows = reference_rows(asked)
    if rows.is_empty() { continue }

    for _ in 0..4 {
      row = rows[rng.below(min(5, rows.size))]
      tab.type("Find by name", name_of(row.id))
      tab.click(css("tr:has([aria-label='Star {name_of(row.id)}']) .row-link"))
      tab.press_in(plot, ["left", "right", "up", "down"][rng.below(4)])
      (launch, arrival) = ringed(tab)
      chart = (asked.grid(), asked.goal, row.id)
      noted[chart] = (launch, arrival - launch)
      if asked.window_days == 0 and noted[chart] == (row.trip.launch, row.trip.days) {
        noted.swap_remove(chart)
      }
    }

    tab.type("Find by name", "")
    all = rows.map(row => given(row, noted.get((asked.grid(), asked.goal, row.id)), asked))
    expect counts(tab) == [rows.size, 480 - rows.size, 0]
    expect_rows(tab, all, asked.goal)
    expect_cards(tab, all, asked.goal, stars)
    expect_lines(tab, all, asked.goal)
  }
}

// All that the page says of the student's mission, stars and trips.
fn work_shown(tab: BrowserTab) -> List<Text> {
  tab.texts(css(".settings :is(output, [aria-pressed=true]), .finalists :is(li, .dropped span)"))
    + tab.texts(css(".results tbody tr, #detail h2, .trip, .days"))
}

// Chooses an asteroid, or picks dates on the chart, if there's any.
fn look_around(tab: BrowserTab, edit rng: Rng) {
  rows = names(tab)
  if rows.is_empty() { return }
  match ["left", "right", "up", "down"].get(rng.below(6)) {
    some(key) => tab.press_in(plot, key)
    none => browsing.choose(tab, rows[rng.below(rows.size)])
  }
}

test "whatever was done, it outlasts a dip in the budget and a reload, and its link shows it" {
  set_time_limit(2m)
  var rng = random.new(each(0..12))
  var asked = spring_mission
  var stars = List<Int>()
  tab = open_spring_mission()
  tab.set_frame_rate(4)
  for _ in 0..6 {
    if rng.below(2) == 0 {
      look_around(tab, edit rng)
    } else {
      take_step(tab, edit rng, edit asked, edit stars)
      finish_search(tab)
    }
  }

  before = work_shown(tab)
  for budget in ["3", "{asked.budget}"] { set_budget(tab, budget) }
  expect work_shown(tab) == before

  wait(1s)
  tab.reload()
  finish_search(tab)
  expect work_shown(tab) == before

  friend = send_to_a_friend(tab)
  expect work_shown(friend) == before
}
