// The trip that the page gives for a listed asteroid, in its row, on its card and in the download.
// That's the shortlist's own, unless one that the student picked stands in for it.
import ./catalog { Asteroid }
import ./launch_window { LaunchWindow }
import ./shortlist { Candidate, finalists, is_flyable, is_permitted, shortlist }
import ./speed { Speed }
import ./survey { Survey }
import ./terms { Terms }
import ./transfer { Dates, Goal, Transfer }

pub type Entry {
  pub readonly asteroid: Asteroid,
  pub readonly window: LaunchWindow,
  pub readonly cost: Speed,
  pub readonly is_picked: Bool,
}

pub fn Entry.trip(self) -> read Transfer {
  claim identical(result, @window.worst)

  @window.worst
}

// `picks` has the picked dates by the asteroid's id.
pub fn entries(
  candidates: [Candidate],
  picks: Map<Int, Dates>,
  terms: Terms,
  goal: Goal,
  budget: Speed,
) -> List<Entry> {
  // Picking dates adds, drops and moves no asteroid, whether in the shortlist or the finalists.
  claim result.size == candidates.size
  claim every place, it in result { identical(it.asteroid, candidates[place].asteroid) }
  claim every place, it in result {
    gives(it, candidates[place], picks.get(it.asteroid.id), terms, goal, budget)
  }

  candidates.map(it => entry(it, picks.get(it.asteroid.id), terms, goal, budget))
}

fn entry(listed: Candidate, picked: Dates?, terms: Terms, goal: Goal, budget: Speed) -> Entry {
  claim identical(result.asteroid, listed.asteroid)
  claim gives(result, listed, picked, terms, goal, budget)

  Candidate { asteroid, window, cost } = listed
  trip = stand_in(listed, picked, terms, goal, budget)
    else return Entry { asteroid, window, cost, is_picked: false }

  Entry { asteroid, window: LaunchWindow.of_one(trip), cost: trip.cost(goal), is_picked: true }
}

// Any dates on a chart can be picked, but nothing that's listed may be too dear or too fast.
fn stand_in(
  listed: Candidate,
  picked: Dates?,
  terms: Terms,
  goal: Goal,
  budget: Speed,
) -> Transfer? {
  dates = try picked
  if terms.window_days > 0 or dates == listed.trip().dates or not terms.grid.has(dates) {
    return none
  }

  trip = try transfer.on_dates(listed.asteroid.orbit, dates, goal, terms.fastest_pass)
  if trip.cost(goal) > budget or trip.is_too_fast(goal, terms.fastest_pass) { none } else { trip }
}

// The shortlist's order, but by the figures that are shown. The table's ties keep this order.
pub fn by_shown_cost(all: [Entry]) -> List<Entry> {
  claim is_permutation(result, all)
  claim every place in 1..result.size {
    (first, second) = (result[place - 1], result[place])
    first.cost <= second.cost
      and if first.cost == second.cost {
        first.trip().dates.flight_days() <= second.trip().dates.flight_days()
      }
  }

  all.sorted_by(it => (it.cost.units, it.trip().dates.flight_days(), it.asteroid.id))
}

// The entry is marked, and has the trip on the picked dates, just if that trip may stand in.
// Otherwise it has the candidate's own.
spec fn gives(
  given: Entry,
  listed: Candidate,
  picked: Dates?,
  terms: Terms,
  goal: Goal,
  budget: Speed,
) -> Bool {
  if terms.window_days == 0
      and picked is some(dates)
      and dates != listed.trip().dates
      and terms.grid.has(dates)
      and transfer.on_dates(listed.asteroid.orbit, dates, goal, terms.fastest_pass) is some(trip)
      and trip.cost(goal) <= budget
      and not trip.is_too_fast(goal, terms.fastest_pass) {
    return given.is_picked
      and identical(given.trip(), trip)
      and given.cost == trip.cost(goal)
      and given.window.opens == dates.launch
      and given.window.closes == dates.launch
  }

  not given.is_picked and identical(given.window, listed.window) and given.cost == listed.cost
}

// Whatever a student picks, they never hand in a trip that their mission can't fly or pay for.
pub proof fn every_entry_can_be_flown(
  survey: Survey,
  picks: Map<Int, Dates>,
  goal: Goal,
  budget: Speed,
) {
  claim every it in entries(shortlist(survey, goal, budget), picks, survey.terms, goal, budget) {
    is_permitted(it.trip(), it.asteroid, survey.terms, goal)
      and it.cost == it.trip().cost(goal)
      and it.cost <= budget
  }
}

pub proof fn a_row_a_card_and_a_line_agree(
  survey: Survey,
  picks: Map<Int, Dates>,
  goal: Goal,
  budget: Speed,
  starred: [Int],
) {
  spec lines = entries(shortlist(survey, goal, budget), picks, survey.terms, goal, budget)
  spec cards = entries(finalists(survey, goal, budget, starred), picks, survey.terms, goal, budget)

  // An asteroid has one line, and its row and its card are that very entry.
  claim lines.all_distinct(it => it.asteroid.id)
  claim every row in by_shown_cost(lines) {
    any line in lines { identical(line, row) }
  }

  claim every card in cards {
    any line in lines { identical(line, card) }
  }
}
