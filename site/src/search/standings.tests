import ./grid { Grid }
import ../testing/samples { spring, surveyed }

test "asteroids that are waiting aren't counted as out of reach" {
  expect tally(surveyed(0), :stop, 7.0) == Tally { in_reach: 0, nothing_found: 0, waiting: 480 }
  expect tally(surveyed(30), :stop, 7.0) == Tally { in_reach: 1, nothing_found: 29, waiting: 450 }
  expect tally(surveyed(480), :stop, 7.0) == Tally { in_reach: 2, nothing_found: 478, waiting: 0 }
}

test "a grid with no dates has found nothing for anyone" {
  survey = surveyed(480, grid: Grid { ..spring, longest_flight: 0 })
  expect tally(survey, :flyby, 99.0) == Tally { in_reach: 0, nothing_found: 480, waiting: 0 }
}

test "each count has its own asteroids behind it" {
  behind = Standing.all.map(standing => with_standing(surveyed(30), :stop, 7.0, standing))
  expect behind[0].map(it => it.name) == ["Sabano"]
  expect behind[1].map(it => it.id) == List.filled_by(30, id => id).filter(id => id != 26)
  expect behind[2].map(it => it.id) == List.filled_by(450, id => 30 + id)
}

// Sabano, which is number 26, is within reach, and Pella, number 148, isn't.
test "a starred asteroid isn't called out of reach until it has been examined" {
  expect starred_out_of_reach(surveyed(148), :stop, 7.0, [148, 26]).is_empty()
  expect starred_out_of_reach(surveyed(149), :stop, 7.0, [148, 26]).map(it => it.name) == ["Pella"]
}
