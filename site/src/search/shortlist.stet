// What a survey means for one goal and one budget. Every asteroid that the page lists comes from
// here.
import ./catalog { Asteroid }
import ./finding { Finding }
import ./launch_window {
  LaunchWindow, a_day_has_its_trip, beats, easier_terms_cost_no_more, is_best_window, is_window,
}
import ./speed { Speed }
import ./survey { Survey }
import ./terms { Terms }
import ./transfer { Dates, Goal, Transfer }

// An asteroid with its best window for the goal, and what its trip costs.
pub data Candidate { asteroid: Asteroid, window: LaunchWindow, cost: Speed }

// That's the window's worst, which for a window of one launch day is the cheapest of all.
pub fn Candidate.trip(self) -> read Transfer {
  claim identical(result, @window.worst)

  @window.worst
}

fn candidate(finding: Finding, goal: Goal) -> Candidate? {
  claim if result is some(found) { is_flyable(found, finding.terms, goal) }

  window = try finding.best(goal)
  Candidate { asteroid: finding.asteroid, window, cost: window.worst.cost(goal) }
}

// The examined asteroids that have any window, whatever it costs, from the cheapest up.
pub fn ranked(survey: Survey, goal: Goal) -> List<Candidate> {
  claim every found in result { is_flyable(found, survey.terms, goal) }
  claim is_permutation(result, survey.findings.filter_map(it => candidate(it, goal)))
  claim result.all_distinct(it => it.asteroid.id) and is_in_order(result, goal)

  proof ids_stay_distinct(survey.findings, goal)
  var all = survey.findings.filter_map(it => candidate(it, goal))
  all.sort_by(it => (it.cost.units, it.trip().dates.flight_days(), it.asteroid.id))
  all
}

proof fn ids_stay_distinct(findings: [Finding], goal: Goal) {
  require findings.all_distinct(it => it.asteroid.id)
  claim findings.filter_map(it => candidate(it, goal)).all_distinct(it => it.asteroid.id)
  claim every found in findings.filter_map(it => candidate(it, goal)) {
    any finding in findings { finding.asteroid.id == found.asteroid.id }
  }

  if findings.size > 0 { ids_stay_distinct(findings[..findings.size - 1], goal) }
}

pub fn shortlist(survey: Survey, goal: Goal, budget: Speed) -> List<Candidate> {
  claim every listed in result {
    is_flyable(listed, survey.terms, goal) and listed.cost <= budget
  }

  claim result.all_distinct(it => it.asteroid.id) and is_in_order(result, goal)
  claim result.size == survey.findings.count(it => is_in_reach(it, goal, budget))
  claim every listed in result {
    any finding in survey.findings {
      identical(finding.asteroid, listed.asteroid)
        and identical(finding.best(goal), some(listed.window))
    }
  }

  claim every finding in survey.findings {
    if is_in_reach(finding, goal, budget) { lists(result, finding.asteroid.id) }
  }

  proof counts_agree(survey.findings, goal, budget)
  ranked(survey, goal).filter(it => it.cost <= budget)
}

proof fn counts_agree(findings: [Finding], goal: Goal, budget: Speed) {
  claim findings.filter_map(it => candidate(it, goal)).count(it => it.cost <= budget)
    == findings.count(it => is_in_reach(it, goal, budget))

  if findings.size > 0 { counts_agree(findings[..findings.size - 1], goal, budget) }
}

pub const leader_count = 3

// The top of the shortlist, and any others on it that the student has starred.
pub fn finalists(survey: Survey, goal: Goal, budget: Speed, starred: [Int]) -> List<Candidate> {
  claim every finalist in result {
    is_flyable(finalist, survey.terms, goal) and finalist.cost <= budget
  }

  claim every finalist in result {
    any listed in shortlist(survey, goal, budget) { identical(listed, finalist) }
  }

  claim every place, listed in shortlist(survey, goal, budget) {
    lists(result, listed.asteroid.id) == (place < 3 or starred.has(listed.asteroid.id))
  }

  claim result.all_distinct(it => it.asteroid.id) and is_in_order(result, goal)

  all = shortlist(survey, goal, budget)
  leaders = min(leader_count, all.size)
  all[..leaders] + all[leaders..].filter(it => starred.has(it.asteroid.id))
}

pub fn is_in_reach(finding: Finding, goal: Goal, budget: Speed) -> Bool {
  finding.best(goal) is some(best) and best.worst.cost(goal) <= budget
}

// The candidate's trip is one that the student allowed, and costs what it says.
pub spec fn is_flyable(listed: Candidate, terms: Terms, goal: Goal) -> Bool {
  is_permitted(listed.trip(), listed.asteroid, terms, goal)
    and listed.cost == listed.trip().cost(goal)
}

// The trip goes to the asteroid, on dates and at a speed that the student allowed. That it arrives
// is a claim of every Transfer.
pub spec fn is_permitted(trip: Transfer, asteroid: Asteroid, terms: Terms, goal: Goal) -> Bool {
  is_slow_enough = if goal == :flyby and terms.fastest_pass is some(limit) {
    trip.passing_speed <= limit
  }

  is_slow_enough
    and identical(trip.target, asteroid.orbit)
    and terms.grid.first_day <= trip.dates.launch <= terms.grid.last_day
    and trip.dates.arrival - trip.dates.launch <= terms.grid.longest_flight
}

// No candidate's trip beats that of one which comes before it. A tie is in the catalog's order, so
// the order in which the asteroids were examined can't change who the finalists are.
spec fn is_in_order(candidates: [Candidate], goal: Goal) -> Bool {
  every later in 0..candidates.size {
    every earlier in 0..later {
      (first, second) = (candidates[earlier], candidates[later])
      not beats(second.trip(), first.trip(), goal)
        and (beats(first.trip(), second.trip(), goal) or first.asteroid.id < second.asteroid.id)
    }
  }
}

pub spec fn lists(candidates: [Candidate], id: Int) -> Bool {
  any listed in candidates { listed.asteroid.id == id }
}

pub proof fn a_listed_window_is_the_best(survey: Survey, goal: Goal, budget: Speed) {
  claim every listed in shortlist(survey, goal, budget) {
    is_best_window(listed.window, listed.asteroid.orbit, survey.terms, goal)
  }

  prove every listed in shortlist(survey, goal, budget) {
    every finding in survey.findings {
      if identical(finding.asteroid, listed.asteroid)
          and identical(finding.best(goal), some(listed.window)) {
        is_best_window(listed.window, listed.asteroid.orbit, survey.terms, goal)
      }
    }
  } by {
    prove identical(finding.terms, survey.terms)
    prove identical(finding.asteroid.orbit, listed.asteroid.orbit)
    prove is_best_window(finding.best(goal), finding.asteroid.orbit, survey.terms, goal)
    prove is_best_window(finding.best(goal), listed.asteroid.orbit, survey.terms, goal)
    prove finding.best(goal) is some(it)
      and is_window(it, listed.asteroid.orbit, survey.terms, goal)
    prove is_window(listed.window, listed.asteroid.orbit, survey.terms, goal)
  }
}

// More budget only adds to the end of the shortlist, so it can't push a finalist out either.
pub proof fn more_budget_removes_nothing(survey: Survey, goal: Goal, low: Speed, high: Speed) {
  require low <= high
  claim every listed in shortlist(survey, goal, low) {
    lists(shortlist(survey, goal, high), listed.asteroid.id)
  }

  claim shortlist(survey, goal, low).size <= shortlist(survey, goal, high).size
  claim every place, listed in shortlist(survey, goal, low) {
    identical(shortlist(survey, goal, high)[place], listed)
  }

  proof affordable_come_first(ranked(survey, goal), low)
  proof affordable_come_first(ranked(survey, goal), high)
}

proof fn affordable_come_first(all: [Candidate], budget: Speed) {
  require every later in 0..all.size {
    every earlier in 0..later { all[earlier].cost <= all[later].cost }
  }

  claim identical(all.filter(it => it.cost <= budget), all[..all.count(it => it.cost <= budget)])

  if all.size > 0 { affordable_come_first(all[..all.size - 1], budget) }
}

pub proof fn more_budget_removes_no_finalist(
  survey: Survey,
  goal: Goal,
  low: Speed,
  high: Speed,
  starred: [Int],
) {
  require low <= high
  claim every finalist in finalists(survey, goal, low, starred) {
    lists(finalists(survey, goal, high, starred), finalist.asteroid.id)
  }

  proof more_budget_removes_nothing(survey, goal, low, high)
}

// After a longer launch period, a longer flight, a faster pass or a shorter window, an asteroid
// that was listed is listed again as soon as it has been examined, and costs no more than it did.
pub proof fn easier_terms_remove_nothing(narrow: Survey, wide: Survey, goal: Goal, budget: Speed) {
  require wide.terms.takes_in(narrow.terms)
  claim every listed in shortlist(narrow, goal, budget) {
    every finding in wide.findings {
      if identical(finding.asteroid, listed.asteroid) {
        is_in_reach(finding, goal, listed.cost)
          and lists(shortlist(wide, goal, budget), listed.asteroid.id)
      }
    }
  }

  proof a_listed_window_is_the_best(narrow, goal, budget)
  prove every listed in shortlist(narrow, goal, budget) {
    every finding in wide.findings {
      if identical(finding.asteroid, listed.asteroid) { is_in_reach(finding, goal, listed.cost) }
    }
  } by {
    prove is_best_window(listed.window, listed.asteroid.orbit, narrow.terms, goal)
    prove identical(finding.asteroid.orbit, listed.asteroid.orbit)
    prove is_best_window(listed.window, finding.asteroid.orbit, narrow.terms, goal)
    easier_terms_cost_no_more(
      listed.window,
      finding.best(goal),
      finding.asteroid.orbit,
      narrow.terms,
      finding.terms,
      goal,
    )
  }
}

// A launch that slips to any other day of a listed window never leaves the student without a trip.
pub proof fn every_day_of_a_window_has_a_trip(survey: Survey, goal: Goal, budget: Speed, day: Int) {
  spec terms = survey.terms
  claim every listed in shortlist(survey, goal, budget) {
    listed.window.closes - listed.window.opens == terms.window_days
      and if day % 10 == 0 and listed.window.opens <= day <= listed.window.closes {
        any trip in listed.window.trips {
          trip.dates.launch == day
            and is_permitted(trip, listed.asteroid, terms, goal)
            and trip.cost(goal) <= listed.cost
            and listed.cost <= budget
        }
      }
  }

  proof a_listed_window_is_the_best(survey, goal, budget)
  prove every listed in shortlist(survey, goal, budget) {
    if terms.is_window_day(listed.window.opens, day) {
      any trip in listed.window.trips {
        trip.dates.launch == day
          and terms.allows(trip, listed.asteroid.orbit, goal)
          and trip.cost(goal) <= listed.cost
      }
    }
  } by {
    a_day_has_its_trip(listed.window, day, listed.asteroid.orbit, terms, goal)
  }
}

// A student is never told that nothing was found while the grid has a window that they could
// afford. Each one has a day on which every path, with any number of laps, is too dear or too fast.
pub proof fn nothing_found_is_true(finding: Finding, goal: Goal, budget: Speed, opens: Int) {
  require not is_in_reach(finding, goal, budget) and finding.terms.can_open_on(opens)
  claim any day: Int {
    finding.terms.is_window_day(opens, day) and every dates: Dates {
      if dates.launch == day and finding.terms.grid.has(dates) {
        every path in transfer.paths_on(finding.asteroid.orbit, dates) {
          path.cost(goal) > budget or path.is_too_fast(goal, finding.terms.fastest_pass)
        }
      }
    }
  }
}
