// The expected figures were given by the page's owner, and weren't read off the search.
import ../wording { day_text }
import ./grid { Grid }
import ../testing/samples { asteroid_named, year_2029 }

// Its launch days are the 10th, the 20th and the 30th.
const july = Grid { ..year_2029, first_day: 21_731, last_day: 21_761 }

fn window_for(name: Str, terms: Terms, goal: Goal) -> LaunchWindow? {
  DailyTrips(terms.grid.routes_to(asteroid_named(name).orbit), terms, goal).best_window()
}

fn twenty_days(name: Str, goal: Goal, grid: Grid = year_2029) -> LaunchWindow {
  window_for(name, Terms { grid, window_days: 20 }, goal) else panic("no window")
}

fn span(window: LaunchWindow) -> Text { "{day_text(window.opens)} to {day_text(window.closes)}" }

fn described(trip: Transfer, goal: Goal) -> Text {
  "{day_text(trip.dates.launch)} to {day_text(trip.dates.arrival)}, {trip.cost(goal)}"
}

test "each day has its own best trip, and the dearest of them is the worst" {
  window = twenty_days("Novide", :stop)
  expect window.trips.map(it => described(it, :stop)) == [
    "30 Jun 2029 to 17 Dec 2029, 4.46",
    "10 Jul 2029 to 6 Jan 2030, 4.28",
    "20 Jul 2029 to 6 Jan 2030, 4.29",
  ]
  expect window.worst.dates == window.trips[0].dates
}

test "of days that cost the same, the longest flight is the worst" {
  window = twenty_days("Lumis", :flyby)
  expect span(window) == "9 Aug 2029 to 29 Aug 2029"
  expect window.trips.all(it => it.cost(:flyby) == 3.21)
  expect (window.worst.dates.launch, window.worst.dates.flight_days()) == (window.opens, 230)
}

test "of two windows that share their worst trip, the earlier wins" {
  window = twenty_days("Elmella", :flyby)
  later = twenty_days("Elmella", :flyby, grid: Grid { ..year_2029, first_day: window.opens + 1 })
  expect span(window) == "21 May 2029 to 10 Jun 2029" and later.worst.dates == window.worst.dates
  expect (day_text(window.worst.dates.launch), window.worst.cost(:flyby)) == ("31 May 2029", 5.03)
}

test "a window may fill the launch period, but can't run past it" {
  window = twenty_days("Novide", :stop, grid: july)
  expect span(window) == "10 Jul 2029 to 30 Jul 2029" and window.worst.cost(:stop) == 4.47
  expect window_for("Novide", Terms { grid: july, window_days: each(30, 60) }, :stop) is none
}

// Lumis is slow enough on only a few launch days.
test "a window needs a trip on every day" {
  slow = Terms { grid: year_2029, fastest_pass: 2.0 }
  expect window_for("Lumis", slow, :flyby) is not none
  expect window_for("Lumis", Terms { ..slow, window_days: 60 }, :flyby) is none
}
