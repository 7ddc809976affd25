// The trip that the page gives for a listed asteroid, in its row, on its card and in the download.
// That's the shortlist's own, unless one that the student picked stands in for it. The rules for
// what becomes of a pick are all here.
import ./catalog { Asteroid }
import ./launch_window { LaunchWindow }
import ./shortlist { Candidate, finalists, is_flyable, is_permitted, shortlist }
import ./speed { Speed }
import ./survey { Survey }
import ./terms { Terms }
import ./transfer { Dates, Goal, Transfer }

// What comes of an asteroid's pick. It's `unused` if there's none, if a launch window is asked for,
// or if the grid has no trip on its dates other than the shortlist's own.
pub type Verdict = stands_in | too_fast | over_budget | unused

pub type Entry {
  pub readonly asteroid: Asteroid,
  pub readonly window: LaunchWindow,
  pub readonly cost: Speed,
  pub readonly verdict: Verdict,
}

pub fn Entry.trip(self) -> read Transfer {
  claim identical(result, @window.worst)

  @window.worst
}

pub fn Entry.is_picked(self) -> Bool { @verdict == :stands_in }

// Picking the cheapest trip's own dates is a way back to it, so they aren't remembered. With a
// window, the listed trip isn't the cheapest, and its dates are a pick like any others.
pub fn forgets_pick(listed: Candidate, dates: Dates, terms: Terms) -> Bool {
  terms.window_days == 0 and dates == listed.trip().dates
}

// `picks` has the picked dates by the asteroid's id.
pub fn entries(
  candidates: [Candidate],
  picks: Map<Int, Dates>,
  terms: Terms,
  goal: Goal,
  budget: Speed,
) -> List<Entry> {
  // Picking dates adds, drops and moves no asteroid, whether in the shortlist or the finalists.
  claim result.size == candidates.size
  claim every place, it in result { identical(it.asteroid, candidates[place].asteroid) }
  claim every place, it in result {
    gives(it, candidates[place], picks.get(it.asteroid.id), terms, goal, budget)
  }

  claim every place, it in result {
    explains(it.verdict, candidates[place], picks.get(it.asteroid.id), terms, goal, budget)
  }

  candidates.map(it => entry(it, picks.get(it.asteroid.id), terms, goal, budget))
}

fn entry(listed: Candidate, picked: Dates?, terms: Terms, goal: Goal, budget: Speed) -> Entry {
  claim identical(result.asteroid, listed.asteroid)
  claim gives(result, listed, picked, terms, goal, budget)
  claim explains(result.verdict, listed, picked, terms, goal, budget)

  Candidate { asteroid, window, cost } = listed
  trip = picked_trip(listed, picked, terms, goal)
    else return Entry { asteroid, window, cost, verdict: :unused }

  verdict = judge(trip, terms, goal, budget)
  if verdict != :stands_in { return Entry { asteroid, window, cost, verdict } }
  Entry { asteroid, window: LaunchWindow.of_one(trip), cost: trip.cost(goal), verdict }
}

// It's none if the pick is unused.
fn picked_trip(listed: Candidate, picked: Dates?, terms: Terms, goal: Goal) -> Transfer? {
  dates = try picked
  if terms.window_days > 0 or dates == listed.trip().dates or not terms.grid.has(dates) {
    return none
  }

  transfer.on_dates(listed.asteroid.orbit, dates, goal, terms.fastest_pass)
}

// Any dates on a chart can be picked, but nothing that's listed may be too fast or too dear. A trip
// that's both is called too fast, since no budget would let it in.
fn judge(trip: Transfer, terms: Terms, goal: Goal, budget: Speed) -> Verdict {
  if trip.is_too_fast(goal, terms.fastest_pass) { return :too_fast }
  if trip.cost(goal) > budget { :over_budget } else { :stands_in }
}

// The shortlist's order, but by the figures that are shown. The table's ties keep this order.
pub fn by_shown_cost(all: [Entry]) -> List<Entry> {
  claim is_permutation(result, all)
  claim every place in 1..result.size {
    (first, second) = (result[place - 1], result[place])
    first.cost <= second.cost
      and if first.cost == second.cost {
        first.trip().dates.flight_days() <= second.trip().dates.flight_days()
      }
  }

  all.sorted_by(it => (it.cost.units, it.trip().dates.flight_days(), it.asteroid.id))
}

// The entry is marked, and has the trip on the picked dates, just if that trip may stand in.
// Otherwise it has the candidate's own.
spec fn gives(
  given: Entry,
  listed: Candidate,
  picked: Dates?,
  terms: Terms,
  goal: Goal,
  budget: Speed,
) -> Bool {
  if terms.window_days == 0
      and picked is some(dates)
      and dates != listed.trip().dates
      and terms.grid.has(dates)
      and transfer.on_dates(listed.asteroid.orbit, dates, goal, terms.fastest_pass) is some(trip)
      and trip.cost(goal) <= budget
      and not trip.is_too_fast(goal, terms.fastest_pass) {
    return given.is_picked()
      and identical(given.trip(), trip)
      and given.cost == trip.cost(goal)
      and given.window.opens == dates.launch
      and given.window.closes == dates.launch
  }

  not given.is_picked() and identical(given.window, listed.window) and given.cost == listed.cost
}

// A pick is called too fast just if it is, and over budget just if that's all that keeps it out.
spec fn explains(
  verdict: Verdict,
  listed: Candidate,
  picked: Dates?,
  terms: Terms,
  goal: Goal,
  budget: Speed,
) -> Bool {
  if terms.window_days == 0
      and picked is some(dates)
      and dates != listed.trip().dates
      and terms.grid.has(dates)
      and transfer.on_dates(listed.asteroid.orbit, dates, goal, terms.fastest_pass) is some(trip) {
    is_too_fast = trip.is_too_fast(goal, terms.fastest_pass)
    return (verdict == :too_fast) == is_too_fast
      and (verdict == :over_budget) == (trip.cost(goal) > budget and not is_too_fast)
  }

  verdict == :unused
}

// Whatever a student picks, they never hand in a trip that their mission can't fly or pay for.
pub proof fn every_entry_can_be_flown(
  survey: Survey,
  picks: Map<Int, Dates>,
  goal: Goal,
  budget: Speed,
) {
  claim every it in entries(shortlist(survey, goal, budget), picks, survey.terms, goal, budget) {
    is_permitted(it.trip(), it.asteroid, survey.terms, goal)
      and it.cost == it.trip().cost(goal)
      and it.cost <= budget
  }
}

pub proof fn a_row_a_card_and_a_line_agree(
  survey: Survey,
  picks: Map<Int, Dates>,
  goal: Goal,
  budget: Speed,
  starred: [Int],
) {
  spec lines = entries(shortlist(survey, goal, budget), picks, survey.terms, goal, budget)
  spec cards = entries(finalists(survey, goal, budget, starred), picks, survey.terms, goal, budget)

  // An asteroid has one line, and its row and its card are that very entry.
  claim lines.all_distinct(it => it.asteroid.id)
  claim every row in by_shown_cost(lines) {
    any line in lines { identical(line, row) }
  }

  claim every card in cards {
    any line in lines { identical(line, card) }
  }
}
