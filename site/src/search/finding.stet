// What came of examining one asteroid. It doesn't depend on the budget or the goal, so neither of
// those can change it.
import ./catalog { Asteroid }
import ./launch_window { DailyTrips, LaunchWindow, is_best_window }
import ./speed { Speed }
import ./terms { Terms }
import ./transfer { Goal }

pub type Finding {
  pub readonly asteroid: Asteroid,
  pub readonly terms: Terms,
  flyby: Outcome,
  stop: Outcome,
}
  claim is_best_window(@flyby.window, @asteroid.orbit, @terms, :flyby)
  claim is_best_window(@stop.window, @asteroid.orbit, @terms, :stop)

data Outcome { window: LaunchWindow?, least_cost: Speed? }

pub fn examine(asteroid: Asteroid, terms: Terms) -> Finding {
  claim identical(result.asteroid, asteroid) and result.terms == terms

  routes = terms.grid.routes_to(asteroid.orbit)
  flyby = outcome(DailyTrips(routes, terms, :flyby))
  stop = outcome(DailyTrips(routes, terms, :stop))
  prove identical(routes.target, asteroid.orbit)
  prove is_best_window(flyby.window, routes.target, terms, :flyby)
  prove is_best_window(stop.window, routes.target, terms, :stop)
  Finding { asteroid, terms, flyby, stop }
}

fn outcome(daily: DailyTrips) -> Outcome {
  claim is_best_window(result.window, daily.target, daily.terms, daily.goal)

  Outcome { window: daily.best_window(), least_cost: daily.least_cost() }
}

pub fn Finding.best(self, goal: Goal) -> read LaunchWindow? {
  claim is_best_window(result, @asteroid.orbit, @terms, goal)

  match goal {
    :flyby => @flyby.window
    :stop => @stop.window
  }
}

// What the cheapest trip that counts costs, whether or not it's in any window.
pub fn Finding.least_cost(self, goal: Goal) -> Speed? {
  match goal {
    :flyby => @flyby.least_cost
    :stop => @stop.least_cost
  }
}
