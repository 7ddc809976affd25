// The settings that a search depends on, so that a change to any of them needs a new one. The goal
// and the budget aren't among them.
import ../space/orbit { Orbit }
import ./grid { Grid, step_days }
import ./speed { Speed }
import ./transfer { Goal, Transfer }

// With no fastest pass, any will do. A window's days run from its first launch to its last.
pub data Terms { grid: Grid, fastest_pass: Speed? = none, window_days: Int = 0 }
  where window_days >= 0 and window_days % step_days == 0

// How many of the grid's launch days a window takes.
pub fn Terms.window_launches(self) -> Int { @window_days / step_days + 1 }

// A window can open on this day, and close within the launch period.
pub spec fn Terms.can_open_on(self, opens: Int) -> Bool {
  opens % step_days == 0 and @grid.first_day <= opens and opens + @window_days <= @grid.last_day
}

// The day is one of the launch days of the window that opens on `opens`.
pub spec fn Terms.is_window_day(self, opens: Int, day: Int) -> Bool {
  day % step_days == 0 and opens <= day <= opens + @window_days
}

// It's the goal's trip to the target on one pair of the grid's dates, and it isn't too fast.
pub spec fn Terms.allows(self, trip: Transfer, target: Orbit, goal: Goal) -> Bool {
  opaque
  @grid.gives(trip, target, goal, @fastest_pass) and not trip.is_too_fast(goal, @fastest_pass)
}

// These terms have all of the other's dates, allow at least as fast a pass, and ask for no longer a
// window.
pub spec fn Terms.takes_in(self, other: Terms) -> Bool {
  allows_the_pass = if @fastest_pass is some(limit) {
    other.fastest_pass is some(stricter) and stricter <= limit
  }

  @grid.takes_in(other.grid) and allows_the_pass and @window_days <= other.window_days
}

// On the same dates, easier terms have a trip that's no dearer, though it may take another path.
pub proof fn easier_terms_keep_a_trip(
  trip: Transfer,
  target: Orbit,
  narrow: Terms,
  wide: Terms,
  goal: Goal,
) {
  require narrow.allows(trip, target, goal) and wide.takes_in(narrow)
  claim any other: Transfer {
    wide.allows(other, target, goal)
      and other.dates == trip.dates
      and other.cost(goal) <= trip.cost(goal)
  }

  prove transfer.on_dates(target, trip.dates, goal, wide.fastest_pass) is some(other)
    and wide.allows(other, target, goal)
    and other.dates == trip.dates
    and other.cost(goal) <= trip.cost(goal)
}
