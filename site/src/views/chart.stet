// The chart of what a trip to one asteroid costs, by its departure and its arrival.
import time { Date }
import ../pictures/axes { Axes, Cell, Upward, card_grid }
import ../pictures/shading { Scale, band_count, bright_bands, too_fast_band }
import ../planner
import ../search/catalog
import ../search/grid { Grid }
import ../search/launch_window { LaunchWindow }
import ../search/transfer { Dates }
import ../wording { day_text, month_text }
import ./settings

var upward = Upward.arrival

live axes = Axes { grid: settings.grid, upward: @upward }

// It starts at the cheapest cell of any chart, so a window changes no cell's color.
live scale = Scale {
  cheapest: planner.survey.findings.filter_map(it => it.least_cost(settings.goal)).min()
    else settings.budget,
  budget: settings.budget,
}

// A finalist's chart, which has only the launches around that of its trip.
pub view CardChart(id: Int, window: LaunchWindow) {
  live grid = card_grid(settings.grid, window.worst.dates.launch)

  <figure class="card-chart">
    <div>"↑ {@upward.label}"</div>
    <div class="picture"><Shades id={id} grid={@grid} window={window}/></div>
    <div class="months">
      <span>{month_text(Date.from_day_number(@grid.first_launch()))}</span>
      <span>{month_text(Date.from_day_number(@grid.last_launch()))}</span>
    </div>
    <div class="onward">"Launch date →"</div>
  </figure>
}

// The colored cells, with a bracket on the window's days and a ring around its worst trip.
view Shades(id: Int, grid: Grid, window: LaunchWindow) {
  live own_axes = Axes { grid, upward: @upward }
  live prices =
    shading.prices(catalog.asteroids[id].orbit, grid, settings.goal, settings.fastest_pass)
  live paths = shading.band_paths(@prices, @own_axes, @scale)

  <div class="shades">
    <Layer on_axes={@own_axes}>
      for band, path in @paths[..band_count] key band { <path class="band-{band}" d={path}/> }
    </Layer>
    if not @paths[too_fast_band].is_empty() {
      <Layer class="too-fast" on_axes={@own_axes}><path d={@paths[too_fast_band]}/></Layer>
    }
    if settings.has_window { <Bracket on_axes={@own_axes} window={window}/> }
    <Marker class="planned" on_axes={@own_axes} dates={window.worst.dates}/>
  </div>
}

view Layer(on_axes: Axes, children: view(), ...svg) {
  <svg
    viewBox="0 0 {on_axes.columns()} {on_axes.rows()}"
    preserveAspectRatio="none"
    aria-hidden="true"
    ...
  >
    children()
  </svg>
}

view Bracket(on_axes: Axes, window: LaunchWindow) {
  live column_width = 100.0 / F64(on_axes.columns())

  <span
    class="bracket"
    style.left="{F64(on_axes.cell_of(window.trips[0].dates).column) * @column_width}%"
    style.width="{F64(window.trips.size) * @column_width}%"
  ></span>
}

view Marker(on_axes: Axes, dates: Dates, ...span) {
  live place = on_axes.place_of(dates)

  <span style.left="{@place.0 * 100.0}%" style.bottom="{@place.1 * 100.0}%" ...></span>
}

// `on.point` tells of the dates under the pointer, or none when it leaves. `on.pick` tells of those
// that were clicked, or reached with the arrow keys.
pub view Chart(id: Int, window: LaunchWindow, marked: Dates, on.point: Dates?, on.pick: Dates) {
  fn step(event: KeyEvent) {
    // These make the browser's own shortcuts, such as Alt+Left for going back.
    if event.alt or event.ctrl or event.meta { return }
    (across, up) = direction(event.key) else return
    event.prevent_default()
    cell = @axes.cell_of(marked)
    on.pick(@axes.dates_near(Cell { column: cell.column + across, row: cell.row + up }))
  }

  <figure class="chart">
    <UpwardChoice/>
    <div class="ticks up" aria-hidden="true">
      for tick in @axes.ticks_up() {
        <span style.bottom="{tick.along * 100.0}%">{tick.label}</span>
      }
    </div>
    <div
      class="plot"
      role="slider"
      tabindex="0"
      aria-label="Dates on the cost chart"
      aria-valuemax={@axes.columns() - 1}
      aria-valuenow={@axes.cell_of(marked).column}
      aria-valuetext="Launch {day_text(marked.launch)}, arrive {day_text(marked.arrival)}"
      on.pointermove={if not event.touch { on.point(dates_under(event)) }}
      on.pointerleave={on.point(none)}
      on.click={on.pick(dates_under(event))}
      on.keydown={step(event)}
    >
      <Shades id={id} grid={settings.grid} window={window}/>
      <Marker class="marked" on_axes={@axes} dates={marked}/>
    </div>
    <div class="ticks across" aria-hidden="true">
      for tick in @axes.ticks_across() {
        <span style.left="{tick.along * 100.0}%">{tick.label}</span>
      }
    </div>
    <span class="axis">"Launch date"</span>
    <Legend/>
  </figure>
}

fn dates_under(event: PointerEvent) -> Dates {
  @axes.dates_at(event.x / event.width, 1.0 - event.y / event.height)
}

table direction(key: Str) -> (Int, Int)? {
  "ArrowLeft"  => (-1, 0)
  "ArrowRight" => (1, 0)
  "ArrowDown"  => (0, -1)
  "ArrowUp"    => (0, 1)
  else         => none
}

view UpwardChoice() {
  <div class="segmented" role="group" aria-label="Up the side of the chart">
    for choice in Upward.all {
      <button class="small" aria-pressed={choice == @upward} on.click={@upward = choice}>
        {choice.label}
      </button>
    }
  </div>
}

view Legend() {
  <figcaption>
    <div class="costs">
      <span>"{@scale.cheapest}"</span>
      for band in 0..band_count {
        if band == bright_bands { <strong>"{@scale.budget} km/s"</strong> }
        <i class="band-{band}"></i>
      }
      <span>"over budget"</span>
    </div>
    if settings.has_window { <div><i class="bracket"></i>"launch window"</div> }
    if settings.limits_pass {
      <div><i class="too-fast"></i>"too fast"</div>
    }
  </figcaption>
}
