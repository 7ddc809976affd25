// A run of launch days, on any of which the craft can leave. The craft is fueled for the worst of
// their trips.
import ../space/orbit { Orbit }
import ./grid { Routes, step_days }
import ./speed { Speed }
import ./terms { Terms }
import ./transfer { Dates, Goal, Transfer }

pub type LaunchWindow {
  pub readonly opens: Int,
  pub readonly closes: Int,
  // The best trip of each launch day, in order.
  pub readonly trips: List<Transfer>,
  pub readonly worst: Transfer,
}

// For each of the grid's launch days, the best trip that counts, if there's any.
pub type DailyTrips {
  pub readonly target: Orbit,
  pub readonly terms: Terms,
  pub readonly goal: Goal,
  days: List<Transfer?>,
}
  claim @days.size == @terms.grid.launch_count()
  claim every column, best in @days {
    is_best_of_day(best, @terms.grid.first_launch() + column * step_days, @target, @terms, @goal)
  }

pub fn DailyTrips.new(routes: Routes, terms: Terms, goal: Goal) -> DailyTrips {
  proved require routes.grid == terms.grid
  claim identical(result.target, routes.target) and result.terms == terms and result.goal == goal

  first_launch = terms.grid.first_launch()
  var days = List<Transfer?>.filled(terms.grid.launch_count(), none)
  for trip in routes.trips(goal, terms.fastest_pass) {
    if trip.is_too_fast(goal, terms.fastest_pass) { continue }
    column = (trip.dates.launch - first_launch) / step_days
    if days[column] is some(best) and rank(best, goal) <= rank(trip, goal) { continue }
    days[column] = trip
  }

  DailyTrips { target: routes.target, terms, goal, days }
}

pub fn DailyTrips.least_cost(self) -> Speed? { @days.filter_map(it => it?.cost(@goal)).min() }

// The window whose worst trip is best, and of two that share that trip, the earlier.
pub fn DailyTrips.best_window(self) -> LaunchWindow? {
  claim is_best_window(result, @target, @terms, @goal)

  count = @terms.window_launches()
  var windows = List<LaunchWindow>()
  for first in 0..=@days.size - count {
    if window_of(@days[first..first + count], @goal) is some(found) { windows.push(found) }
  }

  windows.min_by(it => (rank(it.worst, @goal), it.opens))
}

// A better trip has a lower rank.
fn rank(trip: Transfer, goal: Goal) -> (Int, Int, Int) {
  (trip.cost(goal).units, trip.dates.flight_days(), trip.dates.launch)
}

// It's none unless every one of the days has a trip.
fn window_of(days: [Transfer?], goal: Goal) -> LaunchWindow? {
  var trips = List<Transfer>()
  for day in days { trips.push(try day) }
  worst = try trips.max_by(it => rank(it, goal))
  (opens, closes) = (trips[0].dates.launch, trips[trips.size - 1].dates.launch)
  LaunchWindow { opens, closes, trips, worst }
}

// The cheaper trip wins, and of two that cost the same, the shorter flight.
pub spec fn beats(one: Transfer, other: Transfer, goal: Goal) -> Bool {
  if one.cost(goal) != other.cost(goal) { return one.cost(goal) < other.cost(goal) }
  one.dates.arrival - one.dates.launch < other.dates.arrival - other.dates.launch
}

// It's dearer, or else longer, or else later to launch.
spec fn is_worse(one: Transfer, other: Transfer, goal: Goal) -> Bool {
  beats(other, one, goal) or (not beats(one, other, goal) and one.dates.launch > other.dates.launch)
}

// The trip goes to the target on this launch day, and no other that counts on that day beats it.
// It's none only if none counts.
spec fn is_best_of_day(best: Transfer?, day: Int, target: Orbit, terms: Terms, goal: Goal) -> Bool {
  is_allowed = if best is some(it) { it.dates.launch == day and terms.allows(it, target, goal) }
  is_allowed and every other: Transfer {
    if other.dates.launch == day and terms.allows(other, target, goal) {
      best is some(it) and not beats(other, it, goal)
    }
  }
}

// It's as long as was asked for and inside the launch period, each of its days has that day's best
// trip, and none of those is worse than the one that it calls its worst.
pub spec fn is_window(window: LaunchWindow, target: Orbit, terms: Terms, goal: Goal) -> Bool {
  has_each_day = every step, trip in window.trips {
    is_best_of_day(trip, window.opens + step * step_days, target, terms, goal)
      and not is_worse(trip, window.worst, goal)
  }

  has_each_day
    and terms.has_window(window.opens)
    and window.closes == window.opens + terms.window_days
    and (window.trips.size - 1) * step_days == terms.window_days
    and any trip in window.trips { identical(trip, window.worst) }
}

// Every window of the launch period has a day that keeps it from being better. With no best window,
// that's a day with no trip.
pub spec fn is_best_window(best: LaunchWindow?, target: Orbit, terms: Terms, goal: Goal) -> Bool {
  is_real = if best is some(it) { is_window(it, target, terms, goal) }
  is_real and every opens: Int {
    if terms.has_window(opens) {
      any day: Int {
        terms.window_has(opens, day) and every trip: Transfer {
          if trip.dates.launch == day and terms.allows(trip, target, goal) {
            best is some(it) and loses(trip, opens, it, goal)
          }
        }
      }
    }
  }
}

// A window that opens on `opens`, and has this trip, can't take the best one's place. An earlier
// one would take it on a tie.
spec fn loses(trip: Transfer, opens: Int, best: LaunchWindow, goal: Goal) -> Bool {
  if opens < best.opens {
    is_worse(trip, best.worst, goal)
  } else {
    not is_worse(best.worst, trip, goal)
  }
}
