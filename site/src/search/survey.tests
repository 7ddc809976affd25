import ./catalog
import ./grid { Grid }
import ../testing/samples { spring }

const asked = Terms { grid: spring }

test "only the next asteroid's finding, on the survey's own terms, is recorded" {
  (first, second) = (catalog.asteroids[0], catalog.asteroids[1])
  var survey = Survey(asked, [first, second])
  survey.record(finding.examine(second, asked))
  survey.record(finding.examine(first, Terms { grid: Grid { ..spring, longest_flight: 210 } }))
  survey.record(finding.examine(first, Terms { ..asked, fastest_pass: 3.0 }))
  survey.record(finding.examine(first, Terms { ..asked, window_days: 10 }))
  expect survey.waiting() == [first, second]

  for _ in 0..2 { survey.record(finding.examine(first, asked)) }
  expect survey.waiting() == [second]

  for _ in 0..2 { survey.record(finding.examine(second, asked)) }
  expect survey.waiting().is_empty() and survey.findings.size == 2
}

test "starting over forgets the findings, and brings the named asteroids to the front" {
  var survey = Survey(asked, catalog.asteroids[..5])
  survey.record(finding.examine(catalog.asteroids[0], asked))
  expect survey.started_over(asked, [3, 9, 1, 3]).waiting().map(it => it.id) == [3, 1, 0, 2, 4]
}
