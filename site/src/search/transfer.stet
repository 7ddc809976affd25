// A trip from Earth to an asteroid. The Lambert solver only proposes one. It becomes a Transfer
// once it has been flown forward and seen to arrive, and its burns and its laps come from that
// flight.
import ../space/coast { coast, full_laps }
import ../space/lambert
import ../space/orbit { Orbit, State, Vector, earth, seconds_a_day }
import ./speed { Speed, escape_burn, most_speed, rounded_up }

// How near to the asteroid's center a transfer has to end.
pub const tolerance_km = 100.0

pub type Goal = flyby | stop

// Both count from January 1, 1970.
pub data Dates { launch: Int, arrival: Int }

pub fn Dates.flight_days(self) -> Int { @arrival - @launch }

// Where a body is on one day. A search works each one out once, and uses it for many transfers.
pub type Waypoint { pub readonly body: Orbit, pub readonly day: Int, state: State }
  claim identical(@state, @body.state_on(F64(@day)))

pub fn Waypoint.new(body: Orbit, day: Int) -> Waypoint {
  Waypoint { body, day, state: body.state_on(F64(day)) }
}

pub type Transfer {
  pub readonly target: Orbit,
  pub readonly dates: Dates,
  // The craft's state once it's clear of Earth.
  pub readonly start: State,
  pub readonly miss_km: F64,
  // Its full laps of the sun, which is 0 for less than one.
  pub readonly laps: Int,
  pub readonly launch_burn: Speed,
  // The speed at which the craft passes the asteroid, which it has to shed in order to stop.
  pub readonly passing_speed: Speed,
}
  claim @dates.launch < @dates.arrival
  claim 0.0 <= @launch_burn <= most_speed and 0.0 <= @passing_speed <= most_speed
  // The figure is written out too, so that a slip in the constant can't loosen the promise.
  claim @miss_km <= tolerance_km and @miss_km <= 100.0
  claim leaves_earth(self) and meets_target(self)
  claim @laps == full_laps(@start, flight_seconds(@dates))

// The craft starts where Earth is on the launch day, and pays for the difference in velocity.
spec fn leaves_earth(transfer: Transfer) -> Bool {
  home = earth.state_on(F64(transfer.dates.launch))
  burn = escape_burn((transfer.start.velocity - home.velocity).length())
  identical(transfer.start.position, home.position) and rounded_up(burn) == transfer.launch_burn
}

// Coasting from there, it ends `miss_km` from where the target is on the day of arrival.
spec fn meets_target(transfer: Transfer) -> Bool {
  end = coast(transfer.start, flight_seconds(transfer.dates)) else return false
  target = transfer.target.state_on(F64(transfer.dates.arrival))
  (end.position - target.position).length() == transfer.miss_km
    and rounded_up((end.velocity - target.velocity).length()) == transfer.passing_speed
}

fn flight_seconds(dates: Dates) -> F64 { (F64(dates.arrival) - F64(dates.launch)) * seconds_a_day }

pub fn Transfer.cost(self, goal: Goal) -> Speed {
  claim never panics
  claim goal is :stop or result == @launch_burn
  claim goal is :flyby or result.units == @launch_burn.units + @passing_speed.units

  match goal {
    :flyby => @launch_burn
    :stop => @launch_burn + @passing_speed
  }
}

// A path that's too fast doesn't count. Stopping ignores the limit.
pub fn Transfer.is_too_fast(self, goal: Goal, fastest_pass: Speed?) -> Bool {
  claim if goal == :stop or fastest_pass is none { not result }
  claim if (goal, fastest_pass) is (:flyby, some(limit)) {
    result != (@passing_speed.units <= limit.units)
  }

  goal == :flyby and fastest_pass is some(limit) and @passing_speed > limit
}

// Every path from a waypoint of Earth's to a later one of the target's.
pub fn between(from: Waypoint, to: Waypoint) -> List<Transfer> {
  proved require identical(from.body, earth)
  claim every found in result {
    identical(found.target, to.body) and found.dates == Dates { launch: from.day, arrival: to.day }
  }

  // Only the check may refuse one of the solver's proposals.
  claim if from.day < to.day {
    seconds = flight_seconds(Dates { launch: from.day, arrival: to.day })
    every arc in lambert.solve(from.state.position, to.state.position, seconds) {
      if checked(from, to, arc.leaving) is some(path) {
        any found in result { identical(found, path) }
      }
    }
  }

  if to.day <= from.day { return [] }
  seconds = flight_seconds(Dates { launch: from.day, arrival: to.day })
  arcs = lambert.solve(from.state.position, to.state.position, seconds)
  arcs.filter_map(arc => checked(from, to, arc.leaving))
}

// Flies the craft at the proposed velocity, and refuses the trip if it misses.
fn checked(from: Waypoint, to: Waypoint, velocity: Vector) -> Transfer? {
  proved require identical(from.body, earth) and from.day < to.day

  dates = Dates { launch: from.day, arrival: to.day }
  start = State { position: from.state.position, velocity }
  end = try coast(start, flight_seconds(dates))
  miss_km = (end.position - to.state.position).length()
  if not (miss_km <= tolerance_km) { return none }

  launch_burn = try rounded_up(escape_burn((velocity - from.state.velocity).length()))
  passing_speed = try rounded_up((end.velocity - to.state.velocity).length())
  laps = full_laps(start, flight_seconds(dates))
  Transfer { target: to.body, dates, start, miss_km, laps, launch_burn, passing_speed }
}

pub fn paths_on(target: Orbit, dates: Dates) -> List<Transfer> {
  claim never panics

  between(Waypoint(earth, dates.launch), Waypoint(target, dates.arrival))
}

// The one to take, of the paths on one pair of dates. It's too fast only if they all are.
pub fn best_path(paths: [Transfer], goal: Goal, fastest_pass: Speed?) -> Transfer? {
  paths.min_by(it => {
    (it.is_too_fast(goal, fastest_pass), it.cost(goal).units, it.passing_speed.units, it.laps)
  })
}

// The trip on a pair of dates, which is the best of their paths that count. If none counts, this is
// the best of those that are too fast, which the page may show but never lists.
pub fn on_dates(target: Orbit, dates: Dates, goal: Goal, fastest_pass: Speed?) -> Transfer? {
  spec paths = paths_on(target, dates)
  claim never panics
  claim (result is none) == paths.is_empty()
  claim if result is some(trip) {
    any path in paths { identical(path, trip) }
  }

  claim if result is some(trip) and trip.is_too_fast(goal, fastest_pass) {
    every path in paths {
      path.is_too_fast(goal, fastest_pass) and not is_better_path(path, trip, goal)
    }
  }

  claim if result is some(trip) {
    every path in paths {
      path.is_too_fast(goal, fastest_pass) or not is_better_path(path, trip, goal)
    }
  }

  best_path(paths_on(target, dates), goal, fastest_pass)
}

// The cheaper path wins, then the slower arrival, and then fewer laps.
spec fn is_better_path(one: Transfer, other: Transfer, goal: Goal) -> Bool {
  if one.cost(goal) != other.cost(goal) { return one.cost(goal) < other.cost(goal) }
  if one.passing_speed != other.passing_speed { return one.passing_speed < other.passing_speed }
  one.laps < other.laps
}
