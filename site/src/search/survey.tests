import ./catalog
import ./surveys { spring }

test "only the next asteroid's finding, on the survey's own grid, is recorded" {
  (first, second) = (catalog.asteroids[0], catalog.asteroids[1])
  var survey = Survey(spring, [first, second])
  survey.record(finding.examine(second, spring))
  survey.record(finding.examine(first, Grid { ..spring, longest_flight: 210 }))
  expect survey.waiting() == [first, second]

  for _ in 0..2 { survey.record(finding.examine(first, spring)) }
  expect survey.waiting() == [second]

  for _ in 0..2 { survey.record(finding.examine(second, spring)) }
  expect survey.waiting().is_empty() and survey.findings.size == 2
}

test "starting over forgets the findings, and brings the named asteroids to the front" {
  var survey = Survey(spring, catalog.asteroids[..5])
  survey.record(finding.examine(catalog.asteroids[0], spring))
  expect survey.started_over(spring, [3, 9, 1, 3]).waiting().map(it => it.id) == [3, 1, 0, 2, 4]
}
