// The three ways that an asteroid can stand in a search. The page's counts, its dots and its list
// of stars that are out of reach all come from here.
import ./catalog { Asteroid }
import ./shortlist { is_in_reach, lists, shortlist }
import ./speed { Speed }
import ./survey { Survey }
import ./transfer { Goal }

pub type Standing = in_reach | nothing_found | waiting

// How the asteroid at one place in the survey stands.
spec fn standing_at(place: Int, survey: Survey, goal: Goal, budget: Speed) -> Standing {
  finding = survey.findings.get(place) else return :waiting
  best = finding.best(goal) else return :nothing_found
  if best.worst.cost(goal) <= budget { :in_reach } else { :nothing_found }
}

spec fn has_id(asteroids: [Asteroid], id: Int) -> Bool {
  any asteroid in asteroids { asteroid.id == id }
}

pub data Tally { in_reach: Int, nothing_found: Int, waiting: Int }

pub fn tally(survey: Survey, goal: Goal, budget: Speed) -> Tally {
  claim result.in_reach == shortlist(survey, goal, budget).size
  claim result.nothing_found == survey.findings.count(it => not is_in_reach(it, goal, budget))
  claim result.waiting == survey.asteroids.size - survey.findings.size
  claim result.in_reach + result.nothing_found + result.waiting == survey.asteroids.size

  in_reach = survey.findings.count(it => is_in_reach(it, goal, budget))
  Tally { in_reach, nothing_found: survey.findings.size - in_reach, waiting: survey.waiting().size }
}

// The asteroids behind one of a tally's counts.
pub fn with_standing(
  survey: Survey,
  goal: Goal,
  budget: Speed,
  standing: Standing,
) -> List<Asteroid> {
  claim every place, asteroid in survey.asteroids {
    has_id(result, asteroid.id) == (standing_at(place, survey, goal, budget) == standing)
  }

  claim every asteroid in result { has_id(survey.asteroids, asteroid.id) }
  claim result.all_distinct(it => it.id)

  if standing == :waiting { return survey.waiting() }
  examined = match standing {
    :in_reach => survey.findings.filter(it => is_in_reach(it, goal, budget))
    else => survey.findings.filter(it => not is_in_reach(it, goal, budget))
  }

  examined.map(it => it.asteroid)
}

// The starred asteroids that have been examined, and aren't on the shortlist.
pub fn starred_out_of_reach(
  survey: Survey,
  goal: Goal,
  budget: Speed,
  starred: [Int],
) -> List<Asteroid> {
  claim every id: Int {
    has_id(result, id)
      == (starred.has(id) and has_id(with_standing(survey, goal, budget, :nothing_found), id))
  }

  claim result.all_distinct(it => it.id)

  with_standing(survey, goal, budget, :nothing_found).filter(it => starred.has(it.id))
}

pub proof fn each_count_has_its_asteroids(survey: Survey, goal: Goal, budget: Speed) {
  spec counts = tally(survey, goal, budget)
  claim with_standing(survey, goal, budget, :in_reach).size == counts.in_reach
  claim with_standing(survey, goal, budget, :nothing_found).size == counts.nothing_found
  claim with_standing(survey, goal, budget, :waiting).size == counts.waiting
}

pub proof fn each_has_one_standing(survey: Survey, goal: Goal, budget: Speed) {
  claim every asteroid in survey.asteroids {
    Int(has_id(with_standing(survey, goal, budget, :in_reach), asteroid.id))
        + Int(has_id(with_standing(survey, goal, budget, :nothing_found), asteroid.id))
        + Int(has_id(with_standing(survey, goal, budget, :waiting), asteroid.id))
      == 1
  }
}

// The page never lists an asteroid while it calls it out of reach or waiting, nor the reverse.
pub proof fn in_reach_means_listed(survey: Survey, goal: Goal, budget: Speed, id: Int) {
  claim has_id(with_standing(survey, goal, budget, :in_reach), id)
    == lists(shortlist(survey, goal, budget), id)
}
