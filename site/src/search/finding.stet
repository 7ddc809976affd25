// What came of examining one asteroid. It doesn't depend on the budget or the goal, so neither of
// those can change it.
import ./catalog { Asteroid }
import ./grid { Routes }
import ./speed { Speed }
import ./terms { Terms }
import ./transfer { Dates, Goal, Transfer }

pub type Finding {
  pub readonly asteroid: Asteroid,
  pub readonly terms: Terms,
  flyby: Transfer?,
  stop: Transfer?,
}
  claim is_cheapest(@flyby, :flyby, @asteroid, @terms)
  claim is_cheapest(@stop, :stop, @asteroid, @terms)

// The best transfer goes to this asteroid on dates of the grid and isn't too fast, and no other
// dates of the grid give a better one that counts. It's none only if they give none that counts.
pub spec fn is_cheapest(best: Transfer?, goal: Goal, asteroid: Asteroid, terms: Terms) -> Bool {
  Terms { grid, fastest_pass } = terms
  is_on_grid = if best is some(it) {
    grid.gives(it, asteroid.orbit, goal, fastest_pass) and not it.is_too_fast(goal, fastest_pass)
  }

  is_on_grid and every dates: Dates {
    if grid.has(dates)
        and transfer.on_dates(asteroid.orbit, dates, goal, fastest_pass) is some(other) {
      other.is_too_fast(goal, fastest_pass) or (best is some(it) and not beats(other, it, goal))
    }
  }
}

// The cheaper trip wins, and of two that cost the same, the shorter flight.
pub spec fn beats(one: Transfer, other: Transfer, goal: Goal) -> Bool {
  if one.cost(goal) != other.cost(goal) { return one.cost(goal) < other.cost(goal) }
  one.dates.arrival - one.dates.launch < other.dates.arrival - other.dates.launch
}

pub fn examine(asteroid: Asteroid, terms: Terms) -> Finding {
  claim identical(result.asteroid, asteroid) and result.terms == terms

  routes = terms.grid.routes_to(asteroid.orbit)
  Finding {
    asteroid,
    terms,
    flyby: cheapest(routes, :flyby, terms.fastest_pass),
    stop: cheapest(routes, :stop, terms.fastest_pass),
  }
}

// Of two that cost the same, this takes the shorter flight, and then the one that comes first.
fn cheapest(routes: Routes, goal: Goal, fastest_pass: Speed?) -> Transfer? {
  routes.trips(goal, fastest_pass)
    .filter(it => not it.is_too_fast(goal, fastest_pass))
    .min_by(it => (it.cost(goal).units, it.dates.flight_days()))
}

pub fn Finding.best(self, goal: Goal) -> Transfer? {
  claim is_cheapest(result, goal, @asteroid, @terms)

  match goal {
    :flyby => @flyby
    :stop => @stop
  }
}
