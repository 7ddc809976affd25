// What came of examining one asteroid. It doesn't depend on the budget or the goal, so neither of
// those can change it.
import ./catalog { Asteroid }
import ./launch_window { LaunchWindow, best_window, is_best_window }
import ./terms { Terms }
import ./transfer { Goal }

pub type Finding {
  pub readonly asteroid: Asteroid,
  pub readonly terms: Terms,
  flyby: LaunchWindow?,
  stop: LaunchWindow?,
}
  claim is_best_window(@flyby, @asteroid.orbit, @terms, :flyby)
  claim is_best_window(@stop, @asteroid.orbit, @terms, :stop)

pub fn examine(asteroid: Asteroid, terms: Terms) -> Finding {
  claim identical(result.asteroid, asteroid) and result.terms == terms

  routes = terms.grid.routes_to(asteroid.orbit)
  (flyby, stop) = (best_window(routes, terms, :flyby), best_window(routes, terms, :stop))
  Finding { asteroid, terms, flyby, stop }
}

pub fn Finding.best(self, goal: Goal) -> read LaunchWindow? {
  claim is_best_window(result, @asteroid.orbit, @terms, goal)

  match goal {
    :flyby => @flyby
    :stop => @stop
  }
}
