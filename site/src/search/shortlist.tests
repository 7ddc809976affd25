// The expected figures come from ../reference.tests.
import ./surveys { spring, surveyed, year_2029 }

fn names(candidates: [Candidate]) -> List<Text> { candidates.map(it => it.asteroid.name) }

test "flying past and stopping have their own shortlists, from the cheapest up" {
  survey = surveyed(480)
  expect names(shortlist(survey, :stop, 7.2)) == ["Sabano", "Sabide", "Isketh", "Calide"]
  expect names(shortlist(survey, :flyby, 3.25)) == ["Rosette", "Hesette", "Kesella", "Aldos"]
}

test "of asteroids that cost the same, the shorter flight is listed first" {
  ties = shortlist(surveyed(480, grid: year_2029), :flyby, 3.21)
  expect ties.map(it => "{it.asteroid.name} {it.cost} {it.transfer.dates.flight_days()}")
    == ["Lumis 3.21 210", "Rosette 3.21 220", "Hesette 3.21 230", "Kesella 3.21 240"]
}

test "a tie makes no fourth finalist, but a star does" {
  survey = surveyed(480, grid: year_2029)
  expect names(finalists(survey, :flyby, 3.21, [])) == ["Lumis", "Rosette", "Hesette"]

  // These are Pella, which costs 3.22, Kesella, Lumis, Kesella again and no asteroid at all.
  expect names(finalists(survey, :flyby, 3.21, [148, 401, 78, 401, -1]))
    == ["Lumis", "Rosette", "Hesette", "Kesella"]
}

test "a trip that costs the whole budget is listed" {
  survey = surveyed(30)
  expect names(shortlist(survey, :stop, 6.69)) == ["Sabano"]
  expect shortlist(survey, :stop, 6.68).is_empty()
}

test "a longer launch period, or a longer flight, removes nothing" {
  wider = each(Grid { ..spring, first_day: 21_943 }, Grid { ..spring, longest_flight: 260 })
  after = shortlist(surveyed(480, grid: wider), :stop, 10.0)
  for before in names(shortlist(surveyed(480), :stop, 10.0)) { expect names(after).has(before) }
}
