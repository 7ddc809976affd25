// A run of launch days, on any of which the craft can leave. The craft is fueled for the worst of
// their trips.
import ../space/orbit { Orbit }
import ./grid { Routes, step_days }
import ./speed { Speed }
import ./terms { Terms, easier_terms_keep_a_trip }
import ./transfer { Goal, Transfer }

pub type LaunchWindow {
  pub readonly opens: Int,
  pub readonly closes: Int,
  // The trip of each launch day, in order.
  pub readonly trips: List<Transfer>,
  pub readonly worst: Transfer,
}

// A window of 0 days, for a trip that the student picked.
pub fn LaunchWindow.of_one(trip: Transfer) -> LaunchWindow {
  LaunchWindow { opens: trip.dates.launch, closes: trip.dates.launch, trips: [trip], worst: trip }
}

// For each of the grid's launch days, the best trip that counts, if there's any.
pub type DailyTrips {
  pub readonly target: Orbit,
  pub readonly terms: Terms,
  pub readonly goal: Goal,
  days: List<Transfer?>,
}
  claim @days.size == @terms.grid.launch_count()
  claim every column, best in @days {
    is_best_of_day(best, @terms.grid.first_launch() + column * step_days, @target, @terms, @goal)
  }

pub fn DailyTrips.new(routes: Routes, terms: Terms, goal: Goal) -> DailyTrips {
  proved require routes.grid == terms.grid
  claim identical(result.target, routes.target)
    and identical(result.terms, terms)
    and result.goal == goal

  first_launch = terms.grid.first_launch()
  trips = routes.trips(goal, terms.fastest_pass)
  prove every other: Transfer {
    if terms.allows(other, routes.target, goal) {
      any trip in trips { identical(trip, other) }
    }
  }

  var days = List<Transfer?>.filled(terms.grid.launch_count(), none)
  for done, trip in trips {
    invariant days.size == terms.grid.launch_count()
    invariant every place, kept in days {
      if kept is some(it) {
        it.dates.launch == first_launch + place * step_days
          and terms.allows(it, routes.target, goal)
      }
    }

    invariant every seen in trips[..done] {
      seen.is_too_fast(goal, terms.fastest_pass)
        or (days[(seen.dates.launch - first_launch) / step_days] is some(it)
          and not beats(seen, it, goal))
    }

    if trip.is_too_fast(goal, terms.fastest_pass) { continue }
    prove terms.allows(trip, routes.target, goal)
    column = (trip.dates.launch - first_launch) / step_days
    if days[column] is some(best) and rank(best, goal) <= rank(trip, goal) { continue }
    days[column] = trip
  }

  DailyTrips { target: routes.target, terms, goal, days }
}

pub fn DailyTrips.least_cost(self) -> Speed? { @days.filter_map(it => it?.cost(@goal)).min() }

fn DailyTrips.on(self, day: Int) -> read Transfer? {
  proved require day % step_days == 0 and @terms.grid.first_day <= day <= @terms.grid.last_day
  claim is_best_of_day(result, day, @target, @terms, @goal)

  @days[(day - @terms.grid.first_launch()) / step_days]
}

// The window whose worst trip is best, and of two that share that trip, the earlier.
pub fn DailyTrips.best_window(self) -> LaunchWindow? {
  claim is_best_window(result, @target, @terms, @goal)

  first_launch = @terms.grid.first_launch()
  var best: LaunchWindow? = none
  for first in 0..=@days.size - @terms.window_launches() {
    invariant if best is some(it) {
      is_window(it, @target, @terms, @goal) and it.opens < first_launch + first * step_days
    }

    invariant every opens: Int {
      if @terms.can_open_on(opens) and opens < first_launch + first * step_days {
        is_no_better(opens, best, @target, @terms, @goal)
      }
    }

    found = @window_from(first_launch + first * step_days) else continue
    if best is some(kept) and rank(kept.worst, @goal) <= rank(found.worst, @goal) { continue }
    best = found
  }

  best
}

// It's none unless each of the window's days has a trip.
fn DailyTrips.window_from(self, opens: Int) -> LaunchWindow? {
  proved require @terms.can_open_on(opens)
  claim if result is some(it) { is_window(it, @target, @terms, @goal) and it.opens == opens }
  claim is_no_better(opens, result, @target, @terms, @goal)

  var trips = List<Transfer>()
  for step in 0..@terms.window_launches() {
    invariant trips.size == step and every place, it in trips {
      is_best_of_day(it, opens + place * step_days, @target, @terms, @goal)
    }

    day = opens + step * step_days
    trip = @on(day) else {
      prove @terms.is_window_day(opens, day) and all_lose(day, opens, none, @target, @terms, @goal)
      return none
    }

    trips.push(trip)
  }

  worst = trips.max_by(it => rank(it, @goal)) else panic("a window has a day")
  prove @terms.is_window_day(opens, worst.dates.launch)
  prove is_best_of_day(worst, worst.dates.launch, @target, @terms, @goal)
  window = LaunchWindow { opens, closes: opens + @terms.window_days, trips, worst }
  prove all_lose(worst.dates.launch, opens, window, @target, @terms, @goal)
  window
}

// A better trip has a lower rank.
fn rank(trip: Transfer, goal: Goal) -> (Int, Int, Int) {
  (trip.cost(goal).units, trip.dates.flight_days(), trip.dates.launch)
}

// The cheaper trip wins, and of two that cost the same, the shorter flight.
pub spec fn beats(one: Transfer, other: Transfer, goal: Goal) -> Bool {
  if one.cost(goal) != other.cost(goal) { return one.cost(goal) < other.cost(goal) }
  one.dates.arrival - one.dates.launch < other.dates.arrival - other.dates.launch
}

// It's dearer, or else longer, or else later to launch.
spec fn is_worse(one: Transfer, other: Transfer, goal: Goal) -> Bool {
  beats(other, one, goal) or (not beats(one, other, goal) and one.dates.launch > other.dates.launch)
}

// The trip goes to the target on this launch day, and no other that counts on that day beats it.
// It's none only if none counts.
spec fn is_best_of_day(best: Transfer?, day: Int, target: Orbit, terms: Terms, goal: Goal) -> Bool {
  is_allowed = if best is some(it) { it.dates.launch == day and terms.allows(it, target, goal) }
  is_allowed and every other: Transfer {
    if other.dates.launch == day and terms.allows(other, target, goal) {
      best is some(it) and not beats(other, it, goal)
    }
  }
}

// It's as long as was asked for and inside the launch period, each of its days has that day's best
// trip, and none of those is worse than the one that it calls its worst.
pub spec fn is_window(window: LaunchWindow, target: Orbit, terms: Terms, goal: Goal) -> Bool {
  has_each_day = every step, trip in window.trips {
    is_best_of_day(trip, window.opens + step * step_days, target, terms, goal)
      and not is_worse(trip, window.worst, goal)
  }

  has_each_day
    and terms.can_open_on(window.opens)
    and window.closes == window.opens + terms.window_days
    and (window.trips.size - 1) * step_days == terms.window_days
    and any trip in window.trips { identical(trip, window.worst) }
}

// It's none only if every window of the launch period has a day with no trip.
pub spec fn is_best_window(best: LaunchWindow?, target: Orbit, terms: Terms, goal: Goal) -> Bool {
  is_real = if best is some(it) { is_window(it, target, terms, goal) }
  is_real and every opens: Int {
    if terms.can_open_on(opens) { is_no_better(opens, best, target, terms, goal) }
  }
}

// The window that opens on this day has a day on which every trip loses to the best window.
pub spec fn is_no_better(
  opens: Int,
  best: LaunchWindow?,
  target: Orbit,
  terms: Terms,
  goal: Goal,
) -> Bool {
  any day: Int {
    terms.is_window_day(opens, day) and all_lose(day, opens, best, target, terms, goal)
  }
}

spec fn all_lose(
  day: Int,
  opens: Int,
  best: LaunchWindow?,
  target: Orbit,
  terms: Terms,
  goal: Goal,
) -> Bool {
  every trip: Transfer {
    if trip.dates.launch == day and terms.allows(trip, target, goal) {
      best is some(it) and loses(trip, opens, it, goal)
    }
  }
}

// A window that opens on `opens`, and has this trip, can't take the best one's place. An earlier
// one would take it on a tie.
spec fn loses(trip: Transfer, opens: Int, best: LaunchWindow, goal: Goal) -> Bool {
  if opens < best.opens {
    is_worse(trip, best.worst, goal)
  } else {
    not is_worse(best.worst, trip, goal)
  }
}

// Each launch day of a window has its trip, which costs no more than the worst.
pub proof fn a_day_has_its_trip(
  window: LaunchWindow,
  day: Int,
  target: Orbit,
  terms: Terms,
  goal: Goal,
) {
  require is_window(window, target, terms, goal) and terms.is_window_day(window.opens, day)
  claim any trip in window.trips {
    trip.dates.launch == day
      and terms.allows(trip, target, goal)
      and trip.cost(goal) <= window.worst.cost(goal)
  }

  prove is_best_of_day(window.trips[(day - window.opens) / step_days], day, target, terms, goal)
}

// Easier terms have a window that opens on the same day, and a trip that's no dearer on each of its
// days. So their best window is no dearer.
pub proof fn easier_terms_cost_no_more(
  window: LaunchWindow,
  best: LaunchWindow?,
  target: Orbit,
  narrow: Terms,
  wide: Terms,
  goal: Goal,
) {
  require is_window(window, target, narrow, goal) and is_best_window(best, target, wide, goal)
  require wide.takes_in(narrow)
  claim best is some(it) and it.worst.cost(goal) <= window.worst.cost(goal)

  prove wide.can_open_on(window.opens)
  prove every day: Int {
    if wide.is_window_day(window.opens, day)
        and all_lose(day, window.opens, best, target, wide, goal) {
      best is some(it) and it.worst.cost(goal) <= window.worst.cost(goal)
    }
  } by {
    a_day_has_its_trip(window, day, target, narrow, goal)
    prove every trip in window.trips {
      if trip.dates.launch == day and narrow.allows(trip, target, goal) {
        best is some(it) and it.worst.cost(goal) <= trip.cost(goal)
      }
    } by {
      easier_terms_keep_a_trip(trip, target, narrow, wide, goal)
    }
  }
}
