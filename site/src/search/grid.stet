// The dates that a search tries. They're every tenth day of the calendar, wherever the launch
// period begins, so a longer period or a longer flight keeps every pair of dates that a shorter one
// had.
import ../space/orbit { Orbit, earth }
import ./speed { Speed }
import ./transfer { Dates, Goal, Transfer, Waypoint }

pub const step_days = 10
pub const shortest_flight = 30

// The launch period includes both of its ends.
pub data Grid { first_day: Int, last_day: Int, longest_flight: Int }

pub fn Grid.has(self, dates: Dates) -> Bool {
  dates.launch % step_days == 0
    and dates.arrival % step_days == 0
    and @first_day <= dates.launch <= @last_day
    and shortest_flight <= dates.flight_days() <= @longest_flight
}

// Its launch period takes in all of the other's, and its longest flight is no shorter.
pub spec fn Grid.takes_in(self, other: Grid) -> Bool {
  @first_day <= other.first_day
    and other.last_day <= @last_day
    and other.longest_flight <= @longest_flight
}

pub fn Grid.first_launch(self) -> Int { @first_day.ceil_div(step_days) * step_days }

pub fn Grid.last_launch(self) -> Int { @last_day.floor_div(step_days) * step_days }

pub fn Grid.launch_count(self) -> Size {
  max((@last_day - @first_launch()).floor_div(step_days) + 1, 0)
}

pub fn Grid.flight_count(self) -> Size {
  max((@longest_flight - shortest_flight).floor_div(step_days) + 1, 0)
}

pub fn Grid.size(self) -> Int { @launch_count() * @flight_count() }

// Every pair of dates on the grid, in order of launch and then of arrival.
pub fn Grid.all_dates(self) -> List<Dates> {
  claim every dates in result { @has(dates) }
  claim every dates: Dates {
    if @has(dates) { result.has(dates) }
  }

  var all = List<Dates>()
  for column in 0..@launch_count() {
    invariant every dates in all { @has(dates) }
    invariant every dates: Dates {
      if @has(dates) and dates.launch < @first_launch() + column * step_days { all.has(dates) }
    }

    all.append(@flights_from(@first_launch() + column * step_days))
  }

  all
}

fn Grid.flights_from(self, launch: Int) -> List<Dates> {
  proved require launch % step_days == 0 and @first_day <= launch <= @last_day
  claim every dates in result { @has(dates) }
  claim every dates: Dates {
    if @has(dates) and dates.launch == launch { result.has(dates) }
  }

  flights = List.filled_by(@flight_count(), row => {
    Dates { launch, arrival: launch + shortest_flight + row * step_days }
  })

  prove every dates: Dates {
    if @has(dates) and dates.launch == launch {
      flights[(dates.flight_days() - shortest_flight) / step_days] == dates
    }
  }

  flights
}

// Every path to one target, for each pair of a grid's dates. They don't depend on the goal, so a
// search works them out once for both.
pub type Routes { pub readonly target: Orbit, pub readonly grid: Grid, paths: List<List<Transfer>> }
  claim every found in @paths {
    any dates: Dates {
      @grid.has(dates) and identical(found, transfer.paths_on(@target, dates))
    }
  }
  claim every dates: Dates {
    if @grid.has(dates) {
      any found in @paths { identical(found, transfer.paths_on(@target, dates)) }
    }
  }
  claim every dates: Dates {
    if @grid.has(dates) { transfer.paths_on(@target, dates) returns _ }
  }

pub fn Grid.routes_to(self, target: Orbit) -> Routes {
  claim identical(result.target, target) and result.grid == self

  (home, away) = (@ephemeris(earth), @ephemeris(target))
  all_dates = @all_dates()
  var paths = List<List<Transfer>>()
  for done, dates in all_dates {
    invariant paths.size == done and every place, found in paths {
      identical(found, transfer.paths_on(target, all_dates[place]))
    }

    invariant every earlier in all_dates[..done] { transfer.paths_on(target, earlier) returns _ }

    paths.push(transfer.between(home.on(dates.launch), away.on(dates.arrival)))
  }

  Routes { target, grid: self, paths }
}

// The goal's trip on each pair of dates, in their order, including any that are too fast.
pub fn Routes.trips(self, goal: Goal, fastest_pass: Speed?) -> List<Transfer> {
  claim every found in result { @grid.gives(found, @target, goal, fastest_pass) }
  claim every found in result {
    transfer.on_dates(@target, found.dates, goal, fastest_pass) returns _
  }

  claim every dates: Dates {
    if @grid.has(dates) { covers(result, @target, dates, goal, fastest_pass) }
  }

  @paths.filter_map(it => transfer.best_path(it, goal, fastest_pass))
}

// It's the very trip that the goal takes to the target, on one pair of the grid's dates.
pub spec fn Grid.gives(
  self,
  trip: Transfer,
  target: Orbit,
  goal: Goal,
  fastest_pass: Speed?,
) -> Bool {
  identical(trip.target, target)
    and @has(trip.dates)
    and transfer.on_dates(target, trip.dates, goal, fastest_pass) is some(solved)
    and identical(solved, trip)
}

// If there's a trip to the target on these dates, the list has it.
spec fn covers(
  trips: [Transfer],
  target: Orbit,
  dates: Dates,
  goal: Goal,
  fastest_pass: Speed?,
) -> Bool {
  if transfer.on_dates(target, dates, goal, fastest_pass) is some(expected) {
    any found in trips { identical(found, expected) }
  }
}

// A body's waypoints on every day that the grid has, so that each is worked out only once.
type Ephemeris { body: Orbit, first_day: Int, waypoints: List<Waypoint> }
  claim every step, waypoint in @waypoints {
    identical(waypoint.body, @body) and waypoint.day == @first_day + step * step_days
  }

fn Grid.ephemeris(self, body: Orbit) -> Ephemeris {
  first_day = @first_launch()
  count = @launch_count() + shortest_flight / step_days + @flight_count()
  waypoints = List.filled_by(count, step => Waypoint(body, first_day + step * step_days))
  Ephemeris { body, first_day, waypoints }
}

fn Ephemeris.on(self, day: Int) -> read Waypoint {
  require (day - @first_day) % step_days == 0
  claim identical(result, Waypoint(@body, day))

  @waypoints[(day - @first_day) / step_days]
}
