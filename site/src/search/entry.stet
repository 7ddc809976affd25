// The trip that the page gives for a listed asteroid, in its row, on its card and in the download.
// That's the shortlist's own, unless one that the student picked stands in for it.
import ./catalog { Asteroid }
import ./launch_window { LaunchWindow }
import ./shortlist { Candidate }
import ./speed { Speed }
import ./terms { Terms }
import ./transfer { Dates, Goal, Transfer }

pub type Entry {
  pub readonly asteroid: Asteroid,
  pub readonly window: LaunchWindow,
  pub readonly transfer: Transfer,
  pub readonly cost: Speed,
  pub readonly is_picked: Bool,
}

// `picks` has the picked dates by the asteroid's id.
pub fn entries(
  candidates: [Candidate],
  picks: Map<Int, Dates>,
  terms: Terms,
  goal: Goal,
  budget: Speed,
) -> List<Entry> {
  candidates.map(it => entry(it, picks.get(it.asteroid.id), terms, goal, budget))
}

fn entry(listed: Candidate, picked: Dates?, terms: Terms, goal: Goal, budget: Speed) -> Entry {
  Candidate { asteroid, window, transfer, cost } = listed
  trip = stand_in(listed, picked, terms, goal, budget)
    else return Entry { asteroid, window, transfer, cost, is_picked: false }

  Entry {
    asteroid,
    window: LaunchWindow.of_one(trip),
    transfer: trip,
    cost: trip.cost(goal),
    is_picked: true,
  }
}

// Any dates on a chart can be picked, but nothing that's listed may be too dear or too fast.
fn stand_in(
  listed: Candidate,
  picked: Dates?,
  terms: Terms,
  goal: Goal,
  budget: Speed,
) -> Transfer? {
  dates = try picked
  if terms.window_days > 0 or dates == listed.transfer.dates or not terms.grid.has(dates) {
    return none
  }

  trip = try transfer.on_dates(listed.asteroid.orbit, dates, goal, terms.fastest_pass)
  if trip.cost(goal) > budget or trip.is_too_fast(goal, terms.fastest_pass) { none } else { trip }
}

// The shortlist's order, but by the figures that are shown. The table's ties keep this order.
pub fn by_shown_cost(all: [Entry]) -> List<Entry> {
  all.sorted_by(it => (it.cost.units, it.transfer.dates.flight_days(), it.asteroid.id))
}
