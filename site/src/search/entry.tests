import ../wording { day_text }
import ./catalog
import ./finding
import ./survey { Survey }
import ../testing/samples { asteroid_named, dates_of, long_2029, year_2029 }

fn pick(name: Str, launch: Str, arrival: Str) -> (Int, Dates) {
  (asteroid_named(name).id, dates_of(launch, arrival))
}

// The entries of a search that has only Fenis, Novide and Aldo.
fn entries_for(picks: List<(Int, Dates)>, terms: Terms, goal: Goal, budget: Speed) -> List<Entry> {
  ids = ["Fenis", "Novide", "Aldo"].map(it => asteroid_named(it).id)
  var survey = Survey(terms, catalog.asteroids).started_over(terms, ids)
  for _ in 0..3 { survey.record(finding.examine(survey.waiting()[0], terms)) }
  entries(shortlist.shortlist(survey, goal, budget), Map.of_pairs(picks), terms, goal, budget)
}

fn described(all: [Entry]) -> List<Text> {
  all.map(it => {
    mark = if it.is_picked() { " picked" } else { "" }
    "{it.asteroid.name} {it.trip().dates.flight_days()} {it.cost}{mark}"
  })
}

const long = Terms { grid: long_2029 }
const cheapest: List<Text> = ["Fenis 550 4.23", "Novide 180 4.28", "Aldo 150 4.36"]

test "picked trips stand in where their asteroids were, each with a window of its launch day" {
  picks = [pick("Aldo", "2029-02-20", "2029-05-21"), pick("Fenis", "2029-07-20", "2030-03-27")]
  all = entries_for(picks, long, :stop, 5.5)
  expect described(all) == ["Fenis 250 4.56 picked", "Novide 180 4.28", "Aldo 90 5.20 picked"]
  expect [all[2].window.opens, all[2].window.closes].map(day_text) == ["20 Feb 2029", "20 Feb 2029"]
  expect by_shown_cost(all).map(it => it.asteroid.name) == ["Novide", "Fenis", "Aldo"]
}

test "the cheapest trip's own dates, dates off the grid and an unlisted asteroid's change nothing" {
  picked = each(
    pick("Novide", "2029-07-10", "2030-01-06"),
    pick("Novide", "2029-07-11", "2030-01-06"),
    pick("Talella", "2029-04-21", "2031-01-31"),
  )

  expect described(entries_for([picked], long, :stop, 5.5)) == cheapest
}

test "a picked trip may take the whole budget, but no more" {
  picks = [pick("Fenis", "2029-07-20", "2030-03-27")]
  expect described(entries_for(picks, long, :stop, 4.56))[0] == "Fenis 250 4.56 picked"
  expect described(entries_for(picks, long, :stop, 4.55)) == cheapest
}

test "a picked flyby may be as fast as the limit, but no faster" {
  picks = [pick("Fenis", "2029-01-31", "2029-04-21")]
  (limit, is_picked) = each((Speed.units(280), true), (Speed.units(279), false))
  all = entries_for(picks, Terms { grid: year_2029, fastest_pass: limit }, :flyby, 5.5)
  expect described(all).has("Fenis 80 3.96 picked") == is_picked
  expect all.size == 3 and all.any(it => it.is_picked()) == is_picked
}

test "with a window, the worst trip stands" {
  picks = [pick("Fenis", "2029-07-20", "2030-03-27")]
  all = entries_for(picks, Terms { ..long, window_days: 20 }, :stop, 5.5)
  expect described(all)[0] == "Fenis 550 4.31" and all[0].window.trips.size == 3
}

test "a pick that's kept out has its reason, and being too fast comes before being over budget" {
  picks = [pick("Fenis", "2029-01-31", "2029-04-21")]
  cases: List<(Speed, Speed, Verdict)> = [
    (2.79, 3.95, :too_fast), (2.79, 3.96, :too_fast), (2.8, 3.95, :over_budget),
    (2.8, 3.96, :stands_in),
  ]

  for (limit, budget, verdict) in cases {
    all = entries_for(picks, Terms { grid: year_2029, fastest_pass: limit }, :flyby, budget)
    expect all.filter(it => it.verdict != :unused).map(it => (it.asteroid.name, it.verdict))
      == [("Fenis", verdict)]
  }
}
