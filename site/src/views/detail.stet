// One asteroid in full: the trip that the search found, or any other that the student picks or
// points at on its chart.
import ../planner
import ../search/catalog { Asteroid }
import ../search/launch_window { LaunchWindow }
import ../search/shortlist { Candidate }
import ../search/transfer { Dates, Transfer, tolerance_km }
import ../wording { day_text, miss_text, size_text }
import ./chart { Chart }
import ./map { CatalogMap, TripMap }
import ./settings

// Give it a key that changes with the asteroid, the grid and the goal, so that the flight starts
// over, and the dates that were pointed at for one of those aren't kept for the next.
pub view Detail(candidate: Candidate) {
  var pointed: Dates? = none

  live asteroid = candidate.asteroid
  live found = candidate.trip().dates
  live picked: Dates? = planner.picks.get(@asteroid.id)

  // The figures go back to these dates when the pointer leaves the chart.
  live resting = @picked else @found
  live dates = @pointed else @resting
  live trip = transfer.on_dates(@asteroid.orbit, @dates, settings.goal, settings.fastest_pass)
  live is_too_fast = @trip is some(trip) and trip.is_too_fast(settings.goal, settings.fastest_pass)

  fn pick(dates: Dates) {
    planner.pick(candidate, dates)
    @pointed = none
  }

  fn go_back() {
    planner.forget_pick(@asteroid.id)
    @pointed = none
  }

  <div class="stage" class.short={settings.wants_window}>
    <Heading asteroid={@asteroid}/>
    if @trip is some(trip) { <TripMap candidate={candidate} trip={trip}/> }
  </div>
  <section class="trip" class.too-fast={@is_too_fast} aria-label="Trip">
    <header>
      <h3 aria-live="polite">
        if @is_too_fast {
          "This pass is too fast"
        } else if @dates != @found {
          "Another trip"
        } else if settings.wants_window {
          "Window's worst trip"
        } else {
          "Cheapest trip"
        }
      </h3>
      if @resting != @found {
        <button class="link" on.click={go_back()}>
          if settings.wants_window { "Back to the worst trip" } else { "Back to the cheapest" }
        </button>
      } else {
        <small>"Pick other dates on the chart"</small>
      }
    </header>
    if @trip is some(trip) {
      <Figures trip={trip}/>
    } else {
      <p>"No transfer was found on these dates."</p>
    }
    if not settings.wants_window { <PickNote id={@asteroid.id}/> }
  </section>
  <Chart
    id={@asteroid.id}
    window={candidate.window}
    shown={@dates}
    on.point={@pointed = value}
    on.pick={pick(value)}
  />
  if settings.wants_window {
    <WindowDays window={candidate.window} current={@resting} on.pick={pick(value)}/>
  }
}

pub view NoDetail() {
  <div class="stage whole">
    <hgroup>
      <h2>"The catalog"</h2>
      <p>"Where every asteroid is on {day_text(settings.grid.first_day)}"</p>
    </hgroup>
    <CatalogMap/>
  </div>
}

view Heading(asteroid: Asteroid) {
  live orbit = asteroid.orbit

  <hgroup>
    <h2>{asteroid.name}</h2>
    <p>
      "{asteroid.family.label} · {asteroid.makeup.label} · {size_text(asteroid.meters_across)} · "
      "{@orbit.nearest().to_fixed(2)}–{@orbit.farthest().to_fixed(2)} au from the sun, "
      "tilted {@orbit.inclination.to_fixed(1)}°"
    </p>
  </hgroup>
}

view Figures(trip: Transfer) {
  live cost = trip.cost(settings.goal)
  live is_over = @cost > settings.budget

  <dl aria-live="polite">
    <div>
      <dt>"Launch"</dt>
      <dd>{day_text(trip.dates.launch)}</dd>
      <dd>"burn {trip.launch_burn} km/s"</dd>
    </div>
    <div>
      <dt>
        "{trip.dates.flight_days()} days later"
        if trip.laps > 0 {
          ", " <span class="laps">{trip.laps.with_noun("full lap", "full laps")}</span>
        }
      </dt>
      <dd>{day_text(trip.dates.arrival)}</dd>
      <dd class="arrival-speed">
        match settings.goal {
          :flyby => "pass at {trip.passing_speed} km/s"
          :stop => "burn {trip.passing_speed} km/s"
        }
      </dd>
    </div>
    <div class="total" class.over={@is_over}>
      <dt>"Total"</dt>
      <dd>"{@cost} km/s"</dd>
      <dd>
        if @is_over {
          "{@cost - settings.budget} over budget"
        } else {
          "{settings.budget - @cost} to spare"
        }
      </dd>
    </div>
  </dl>
  <small class="check">
    "Flown forward, it misses by {miss_text(trip.miss_km)}. The tolerance is {tolerance_km} km."
  </small>
}

// Says why the shortlist doesn't give the picked dates, if it doesn't.
view PickNote(id: Int) {
  live verdict = planner.entries.first_where(it => it.asteroid.id == id)?.verdict

  <small class="pick-note" role="status">
    if @verdict == :too_fast {
      "Your pick is too fast to be listed."
    } else if @verdict == :over_budget {
      "Your pick is over budget, so it isn't listed."
    }
  </small>
}

view WindowDays(window: LaunchWindow, current: Dates, on.pick: Dates) {
  <section class="days" aria-label="Days of the window">
    <h3>"Days of the window"</h3>
    <ol>
      for trip in window.trips key trip.dates.launch {
        <li>
          <button class="plain" aria-current={trip.dates == current} on.click={on.pick(trip.dates)}>
            <b>{day_text(trip.dates.launch)}</b>
            <span>"arrives {day_text(trip.dates.arrival)}"</span>
            <strong>"{trip.cost(settings.goal)} km/s"</strong>
          </button>
        </li>
      }
    </ol>
  </section>
}
