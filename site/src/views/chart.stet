// The chart of what a trip to one asteroid costs, by its departure and its arrival.
import page
import time { Date }
import ../pictures/axes { Axes, Cell, Upward, card_grid }
import ../pictures/shading { Scale, cost_bands, bright_bands, too_fast_band }
import ../planner
import ../search/catalog
import ../search/grid { Grid }
import ../search/launch_window { LaunchWindow }
import ../search/transfer { Dates }
import ../wording { day_text, month_text }
import ./settings

var upward = Upward.arrival

live axes = Axes { grid: settings.grid, upward: @upward }

// It starts at the cheapest cell of any chart, so a window changes no cell's color.
live scale = Scale {
  cheapest: planner.survey.findings.filter_map(it => it.least_cost(settings.goal)).min()
    else settings.budget,
  budget: settings.budget,
}

// A finalist's chart, which has only the launches around that of its trip.
pub view CardChart(id: Int, window: LaunchWindow) {
  live grid = card_grid(settings.grid, window.worst.dates.launch)

  <figure class="card-chart">
    <div>"↑ {@upward.label}"</div>
    <div class="picture"><Shades id={id} grid={@grid} window={window}/></div>
    <div class="months">
      <span>{month_text(Date.from_day_number(@grid.first_launch()))}</span>
      <span>{month_text(Date.from_day_number(@grid.last_launch()))}</span>
    </div>
    <div class="onward">"Launch date →"</div>
  </figure>
}

// The colored cells, with a bracket on the window's days and a ring around its worst trip.
view Shades(id: Int, grid: Grid, window: LaunchWindow) {
  var own_id = page.uuid()

  live own_axes = Axes { grid, upward: @upward }
  live prices =
    shading.prices(catalog.asteroids[id].orbit, grid, settings.goal, settings.fastest_pass)
  live paths = shading.band_paths(@prices, @own_axes, @scale)

  // Bright cells may spread over their neighbors, so they're drawn after the rest, cheapest last.
  <div class="shades" style.--columns={@own_axes.columns()} style.--rows={@own_axes.rows()}>
    if not @paths[too_fast_band].is_empty() {
      <Layer class="too-fast" on_axes={@own_axes}><path d={@paths[too_fast_band]}/></Layer>
    }
    <Layer on_axes={@own_axes}>
      for band in bright_bands..cost_bands { <path class="band-{band}" d={@paths[band]}/> }
      <g id="bright-{@own_id}" class="bright">
        for band in reverse 0..bright_bands { <path class="band-{band}" d={@paths[band]}/> }
      </g>
    </Layer>
    if settings.wants_window { <Bracket on_axes={@own_axes} window={window}/> }
    <Marker class="planned" on_axes={@own_axes} dates={window.worst.dates}/>
    <Layer class="showing-through" on_axes={@own_axes}><use href="#bright-{@own_id}"/></Layer>
  </div>
}

view Layer(on_axes: Axes, children: view(), ...svg) {
  <svg
    viewBox="0 0 {on_axes.columns()} {on_axes.rows()}"
    preserveAspectRatio="none"
    aria-hidden="true"
    ...
  >
    children()
  </svg>
}

view Bracket(on_axes: Axes, window: LaunchWindow) {
  live column_width = 100.0 / F64(on_axes.columns())

  <span
    class="bracket"
    style.left="{F64(on_axes.cell_of(window.trips[0].dates).column) * @column_width}%"
    style.width="{F64(window.trips.size) * @column_width}%"
  ></span>
}

view Marker(on_axes: Axes, dates: Dates, ...span) {
  live place = on_axes.place_of(dates)

  <span style.left="{@place.0 * 100.0}%" style.bottom="{@place.1 * 100.0}%" ...></span>
}

// `marked` is the trip whose figures are showing. `on.point` tells of the dates under the pointer,
// or none when it leaves. `on.pick` tells of those that were clicked, tapped, or reached with the
// arrow keys.
pub view Chart(id: Int, window: LaunchWindow, marked: Dates, on.point: Dates?, on.pick: Dates) {
  // Where a mouse or a pen is in the window, while it's over the plot.
  var pointer: (F64, F64)? = none

  // Where the latest press landed, unless it was a mouse's.
  var tapped: Dates? = none

  fn point() {
    if @pointer is some((x, y)) { _ = on.point(dates_under(x, y)) }
  }

  fn follow(event: PointerEvent) {
    if event.touch { return }
    @pointer = (event.client_x, event.client_y)
    point()
  }

  // Scrolling brings other dates under a pointer that hasn't moved. This looks once a frame, since
  // page.watch_rect would hang the page if pointing ever moved the plot.
  task follow_plot {
    run while @pointer is not none

    loop {
      before = page.rect(".plot")
      _ = await Window.next_frame()
      if page.rect(".plot") != before { point() }
    }
  }

  fn leave() {
    @pointer = none
    on.point(none)
  }

  fn press(event: PointerEvent) {
    @tapped = if event.touch or event.pen {
      dates_under(event.client_x, event.client_y)
    } else {
      none
    }
  }

  // A click's own position is no use, since it's in whole pixels and a cell can be smaller.
  fn click() {
    on.pick(if @pointer is none { @tapped.take() else marked } else { marked })
  }

  fn step(event: KeyEvent) {
    // These make the browser's own shortcuts, such as Alt+Left for going back.
    if event.alt or event.ctrl or event.meta { return }
    (across, up) = direction(event.key) else return
    event.prevent_default()
    cell = @axes.cell_of(marked)
    on.pick(@axes.dates_near(Cell { column: cell.column + across, row: cell.row + up }))
  }

  // If the plot itself heard presses, it would hold the pointer, and letting go outside would pick.
  <figure class="chart" on.pointerdown={press(event)}>
    <UpwardChoice/>
    <div class="ticks up" aria-hidden="true">
      for tick in @axes.ticks_up() {
        <span style.bottom="{tick.along * 100.0}%">{tick.label}</span>
      }
    </div>
    <div
      class="plot"
      role="slider"
      tabindex="0"
      aria-label="Dates on the cost chart"
      aria-valuemax={@axes.columns() - 1}
      aria-valuenow={@axes.cell_of(marked).column}
      aria-valuetext="Launch {day_text(marked.launch)}, arrive {day_text(marked.arrival)}"
      on.pointerenter={follow(event)}
      on.pointermove={follow(event)}
      on.pointerleave={leave()}
      on.click={click()}
      on.keydown={step(event)}
    >
      <Shades id={id} grid={settings.grid} window={window}/>
      <Marker class="marked" on_axes={@axes} dates={marked}/>
    </div>
    <div class="ticks across" aria-hidden="true">
      for tick in @axes.ticks_across() {
        <span style.left="{tick.along * 100.0}%">{tick.label}</span>
      }
    </div>
    <span class="axis">"Launch date"</span>
    <Legend/>
  </figure>
}

// `x` and `y` are from the window's top left corner.
fn dates_under(x: F64, y: F64) -> Dates? {
  box = try page.rect(".plot")
  @axes.dates_at((x - box.x) / box.width, 1.0 - (y - box.y) / box.height)
}

table direction(key: Str) -> (Int, Int)? {
  "ArrowLeft"  => (-1, 0)
  "ArrowRight" => (1, 0)
  "ArrowDown"  => (0, -1)
  "ArrowUp"    => (0, 1)
  else         => none
}

view UpwardChoice() {
  <div class="segmented" role="group" aria-label="Up the side of the chart">
    for choice in Upward.all {
      <button class="small" aria-pressed={choice == @upward} on.click={@upward = choice}>
        {choice.label}
      </button>
    }
  </div>
}

view Legend() {
  <figcaption>
    <div class="costs">
      <span>"{@scale.cheapest}"</span>
      for band in 0..cost_bands {
        if band == bright_bands { <strong>"{@scale.budget} km/s"</strong> }
        <i class="band-{band}"></i>
      }
      <span>"over budget"</span>
    </div>
    if settings.wants_window { <div><i class="bracket"></i>"launch window"</div> }
    if settings.limits_pass {
      <div><i class="too-fast"></i>"too fast"</div>
    }
  </figcaption>
}
