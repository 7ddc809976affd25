import ./catalog

// The launches are in March and April 2030. The expected figures come from a separate program.
const spring = Grid { first_day: 21_974, last_day: 22_034, longest_flight: 200 }

const year_2029 = Grid { first_day: 21_550, last_day: 21_914, longest_flight: 450 }

fn surveyed(count: Int, grid: Grid = spring) -> Survey {
  var survey = Survey(grid, catalog.asteroids)
  for asteroid in catalog.asteroids[..count] { survey.record(finding.examine(asteroid, grid)) }
  survey
}

fn names(candidates: [Candidate]) -> List<Text> { candidates.map(it => it.asteroid.name) }

test "flying past and stopping have their own shortlists, from the cheapest up" {
  survey = surveyed(480)
  expect names(shortlist(survey, :stop, 7.2)) == ["Sabano", "Sabide", "Isketh", "Calide"]
  expect names(shortlist(survey, :flyby, 3.25)) == ["Rosette", "Hesette", "Kesella", "Aldos"]
}

test "of asteroids that cost the same, the shorter flight is listed first" {
  ties = shortlist(surveyed(480, grid: year_2029), :flyby, 3.21)
  expect ties.map(it => "{it.asteroid.name} {it.cost} {it.transfer.dates.flight_days()}")
    == ["Lumis 3.21 210", "Rosette 3.21 220", "Hesette 3.21 230", "Kesella 3.21 240"]
}

test "a trip that costs the whole budget is listed" {
  survey = surveyed(30)
  expect names(shortlist(survey, :stop, 6.69)) == ["Sabano"]
  expect shortlist(survey, :stop, 6.68).is_empty()
}

test "asteroids that are waiting aren't counted as out of reach" {
  expect tally(surveyed(0), :stop, 7.0) == Tally { in_reach: 0, nothing_found: 0, waiting: 480 }
  expect tally(surveyed(30), :stop, 7.0) == Tally { in_reach: 1, nothing_found: 29, waiting: 450 }
  expect tally(surveyed(480), :stop, 7.0) == Tally { in_reach: 2, nothing_found: 478, waiting: 0 }
}

test "a grid with no dates has found nothing for anyone" {
  survey = surveyed(480, grid: Grid { ..spring, longest_flight: 0 })
  expect tally(survey, :flyby, 99.0) == Tally { in_reach: 0, nothing_found: 480, waiting: 0 }
}

test "a longer launch period, or a longer flight, removes nothing" {
  wider = each(Grid { ..spring, first_day: 21_943 }, Grid { ..spring, longest_flight: 260 })
  after = shortlist(surveyed(480, grid: wider), :stop, 10.0)
  for before in shortlist(surveyed(480), :stop, 10.0) { expect lists(after, before.asteroid.id) }
}
