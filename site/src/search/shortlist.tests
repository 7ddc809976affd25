// The expected figures come from ../reference.tests.
import ../wording { day_text }
import ./grid { Grid }
import ../testing/samples { long_2029, spring, surveyed, year_2029 }

fn names(candidates: [Candidate]) -> List<Text> { candidates.map(it => it.asteroid.name) }

test "flying past and stopping have their own shortlists, from the cheapest up" {
  survey = surveyed(480)
  expect names(shortlist(survey, :stop, 7.2)) == ["Sabano", "Sabide", "Isketh", "Calide"]
  expect names(shortlist(survey, :flyby, 3.25)) == ["Rosette", "Hesette", "Kesella", "Aldos"]
}

test "of asteroids that cost the same, the shorter flight is listed first" {
  ties = shortlist(surveyed(480, grid: year_2029), :flyby, 3.21)
  expect ties.map(it => "{it.asteroid.name} {it.cost} {it.trip().dates.flight_days()}") == [
    "Lumis 3.21 210", "Rosette 3.21 220", "Hesette 3.21 230", "Kesella 3.21 240",
    "Pellella 3.21 410", "Mira 3.21 410", "Talella 3.21 450",
  ]
}

test "a tie makes no fourth finalist, but a star does" {
  survey = surveyed(480, grid: year_2029)
  expect names(finalists(survey, :flyby, 3.21, [])) == ["Lumis", "Rosette", "Hesette"]

  // These are Pella, which costs 3.22, Kesella, Lumis, Kesella again and no asteroid at all.
  expect names(finalists(survey, :flyby, 3.21, [148, 401, 78, 401, -1]))
    == ["Lumis", "Rosette", "Hesette", "Kesella"]
}

test "a trip that costs the whole budget is listed" {
  survey = surveyed(30)
  expect names(shortlist(survey, :stop, 6.69)) == ["Sabano"]
  expect shortlist(survey, :stop, 6.68).is_empty()
}

test "a longer launch period, or a longer flight, removes nothing" {
  wider = each(Grid { ..spring, first_day: 21_943 }, Grid { ..spring, longest_flight: 260 })
  after = shortlist(surveyed(480, grid: wider), :stop, 10.0)
  for before in names(shortlist(surveyed(480), :stop, 10.0)) { expect names(after).has(before) }
}

fn described(listed: Candidate) -> Text {
  trip = listed.trip()
  when = "{day_text(trip.dates.launch)}, {trip.dates.flight_days()} days"
  "{listed.asteroid.name} {trip.launch_burn} + {trip.passing_speed}, {when}, {trip.laps} laps"
}

test "trips of more than one lap count, for both goals, up to the budget's last hundredth" {
  set_time_limit(2m)
  survey = surveyed(480, grid: long_2029)
  expect shortlist(survey, :flyby, 3.5).size == 171 and shortlist(survey, :flyby, 3.49).size == 168
  expect shortlist(survey, :stop, 7.93).filter(it => it.asteroid.name == "Zephix").map(described)
    == ["Zephix 5.50 + 2.43, 12 Mar 2029, 720 days, 3 laps"]
  expect not names(shortlist(survey, :stop, 7.92)).has("Zephix")
}

test "a flyby is listed by its best trip that's slow enough, up to the limit's last hundredth" {
  set_time_limit(2m)
  at_three = shortlist(surveyed(480, grid: year_2029, fastest_pass: 3.0), :flyby, 5.5)
  slower = shortlist(surveyed(480, grid: year_2029, fastest_pass: 2.9), :flyby, 5.5)
  expect (at_three.size, slower.size) == (95, 90)
  keso = (at_three + slower).filter(it => it.asteroid.name == "Keso")
  expect keso.map(it => "{it.cost} {it.trip().passing_speed}") == ["4.62 3.00", "4.69 2.89"]
}

test "the fastest pass makes no difference to stopping" {
  expect shortlist(surveyed(480, fastest_pass: 0.5), :stop, 12.0).map(described)
    == shortlist(surveyed(480), :stop, 12.0).map(described)
}
