// The map of the solar system, on which a trip plays out.
import icons { Icon }
import ../pictures/sky { Point, Sky }
import ../planner
import ../search/shortlist { Candidate }
import ../search/standings { Standing }
import ../search/transfer { Transfer }
import ../space/orbit { earth, mars }
import ../wording { day_text }
import ./settings

// However long a flight is, it plays in this time.
const playing_ms = 5000.0

pub view TripMap(candidate: Candidate, trip: Transfer) {
  var is_playing = not Window.matches_media("(prefers-reduced-motion: reduce)")
  var part = if @is_playing { 0.0 } else { 1.0 }

  live days = trip.dates.flight_days()
  live days_flown = (@part * F64(@days)).round().to_int_clamped()
  live date = day_text(trip.dates.launch + @days_flown)

  task play {
    run while @is_playing

    if @part >= 1.0 { @part = 0.0 }
    var last_frame = await Window.next_frame()
    while @part < 1.0 {
      now = await Window.next_frame()

      // A hidden tab gets no frames, so a long gap counts as a short one.
      @part = min(@part + min(now - last_frame, 100.0) / playing_ms, 1.0)
      last_frame = now
    }

    @is_playing = false
  }

  <Flight candidate={candidate} trip={trip} part={@part}/>
  <div class="timeline">
    <button
      class="icon small"
      aria-label={if @is_playing { "Pause" } else { "Play the flight" }}
      on.click={@is_playing = not @is_playing}
    >
      <Icon name={if @is_playing { icons.pause } else { icons.play }}/>
    </button>
    <input
      type="range"
      aria-label="Day of the flight"
      aria-valuetext={@date}
      max={@days}
      value={@days_flown}
      on.pointerdown={@is_playing = false}
      on.input={(@is_playing, @part) = (false, F64(value) / F64(@days))}
    />
    <time>{@date}</time>
  </div>
}

view Flight(candidate: Candidate, trip: Transfer, part: F64) {
  live target = candidate.asteroid
  live course = sky.course(trip)

  // The view always takes in the listed trip, so it holds still while others near that are tried.
  live frame = Sky.around(sky.course(candidate.trip()) + @course)
  live day = F64(trip.dates.launch) + part * F64(trip.dates.flight_days())
  live flown = sky.course(trip, part: part)
  live home = @frame.point(earth.state_on(@day).position)
  live away = @frame.point(@target.orbit.state_on(@day).position)

  <System frame={@frame} day={@day} label="The way from Earth to {@target.name}, seen from above">
    <path class="orbit target" d={@frame.line(sky.lap(@target.orbit))}/>
    <path class="course" d={@frame.line(@course)}/>
    <path class="flown" d={@frame.line(@flown)}/>
    <Body class="earth" name="Earth" at={@home} is_named_above={@home.y < @away.y}/>
    <Body class="target" name={@target.name} at={@away} is_named_above={@home.y >= @away.y}/>
    if @flown.last() is some(position) {
      craft = @frame.point(position)
      <circle class="craft" cx={craft.x} cy={craft.y} r="2.6"/>
    }
  </System>
}

// What there is to see while there's no trip to show.
pub view CatalogMap() {
  live day = F64(settings.grid.first_day)
  live frame = Sky { reach: 3.0 }

  <System frame={@frame} day={@day} label="The whole catalog, seen from above">
    <Body class="earth" name="Earth" at={@frame.point(earth.state_on(@day).position)}/>
  </System>
}

view System(frame: Sky, day: F64, label: Str, children: view()) {
  <svg viewBox="-160 -140 320 280" role="img" aria-label={label}>
    <radialGradient id="sunlight">
      <stop offset="0" stop-color="#ffd98a" stop-opacity="0.55"/>
      <stop offset="0.2" stop-color="#ffb454" stop-opacity="0.12"/>
      <stop offset="1" stop-color="#ffb454" stop-opacity="0"/>
    </radialGradient>
    <circle class="sunlight" r="90"/>
    <circle class="sun" r="6"/>
    for standing in Standing.all { <Swarm frame={frame} day={day} standing={standing}/> }
    <path class="orbit mars" d={frame.line(sky.lap(mars))}/>
    <path class="orbit earth" d={frame.line(sky.lap(earth))}/>
    <Body class="mars" name="Mars" at={frame.point(mars.state_on(day).position)}/>
    children()
  </svg>
}

view Swarm(frame: Sky, day: F64, standing: Standing) {
  live asteroids = standings.with_standing(planner.survey, settings.goal, settings.budget, standing)

  <path
    class="dots {standing.name}"
    d={frame.dots(@asteroids.map(it => it.orbit.state_on(day).position))}
  />
}

view Body(name: Str, at: Point, is_named_above: Bool = true, ...g) {
  <g ...>
    <circle cx={at.x} cy={at.y} r="4.5"/>
    <text x={at.x} y={at.y + if is_named_above { -9.0 } else { 17.0 }}>
      {name}
    </text>
  </g>
}
