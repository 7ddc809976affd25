// What came of examining one asteroid. It doesn't depend on the budget or the goal, so neither of
// those can change it.
import ./catalog { Asteroid }
import ./grid { Grid, Routes }
import ./transfer { Dates, Goal, Transfer }

pub type Finding {
  pub readonly asteroid: Asteroid,
  pub readonly grid: Grid,
  flyby: Transfer?,
  stop: Transfer?,
}
  claim is_cheapest(@flyby, :flyby, @asteroid, @grid)
  claim is_cheapest(@stop, :stop, @asteroid, @grid)

// The best transfer goes to this asteroid on dates of the grid, and no other dates of the grid give
// a better one. It's none only if they give none at all.
pub spec fn is_cheapest(best: Transfer?, goal: Goal, asteroid: Asteroid, grid: Grid) -> Bool {
  is_on_grid = if best is some(it) { grid.gives(it, asteroid.orbit, goal) }
  is_on_grid and every dates: Dates {
    if grid.has(dates) and transfer.on_dates(asteroid.orbit, dates, goal) is some(other) {
      best is some(it) and not beats(other, it, goal)
    }
  }
}

// The cheaper trip wins, and of two that cost the same, the shorter flight.
pub spec fn beats(one: Transfer, other: Transfer, goal: Goal) -> Bool {
  if one.cost(goal) != other.cost(goal) { return one.cost(goal) < other.cost(goal) }
  one.dates.arrival - one.dates.launch < other.dates.arrival - other.dates.launch
}

pub fn examine(asteroid: Asteroid, grid: Grid) -> Finding {
  claim identical(result.asteroid, asteroid) and result.grid == grid

  routes = grid.routes_to(asteroid.orbit)
  Finding { asteroid, grid, flyby: cheapest(routes, :flyby), stop: cheapest(routes, :stop) }
}

// Of two that cost the same, this takes the shorter flight, and then the one that comes first.
fn cheapest(routes: Routes, goal: Goal) -> Transfer? {
  routes.trips(goal).min_by(it => (it.cost(goal).units, it.dates.flight_days()))
}

pub fn Finding.best(self, goal: Goal) -> Transfer? {
  claim is_cheapest(result, goal, @asteroid, @grid)

  match goal {
    :flyby => @flyby
    :stop => @stop
  }
}
