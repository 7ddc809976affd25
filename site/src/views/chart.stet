// The large chart of what a trip to one asteroid costs, by its departure and its arrival.
import page
import ../pictures/axes { Axes, Cell, Upward }
import ../search/launch_window { LaunchWindow }
import ../search/transfer { Dates }
import ../wording { day_text }
import ./ring { Ring }
import ./settings
import ./shades { Legend, Shades }

// The cards' charts follow this too.
pub var upward = Upward.arrival

live axes = Axes { grid: settings.grid, upward: @upward }

// `shown` is the trip whose figures are showing. `on.point` tells of the dates under the pointer,
// or none when it leaves. `on.pick` tells of those that were clicked, tapped, or reached with the
// arrow keys.
pub view Chart(id: Int, window: LaunchWindow, shown: Dates, on.point: Dates?, on.pick: Dates) {
  // Where a mouse or a pen is in the window, while it's over the plot.
  var pointer: (F64, F64)? = none

  // Where the latest press landed, unless it was a mouse's.
  var tapped: Dates? = none

  fn point() {
    if @pointer is some((x, y)) { _ = on.point(dates_under(x, y)) }
  }

  fn follow(event: PointerEvent) {
    if event.touch { return }
    @pointer = (event.client_x, event.client_y)
    point()
  }

  // Scrolling brings other dates under a pointer that hasn't moved. This looks once a frame, since
  // page.watch_rect would hang the page if pointing ever moved the plot.
  task follow_plot {
    run while @pointer is not none

    loop {
      before = page.rect(".plot")
      _ = await Window.next_frame()
      if page.rect(".plot") != before { point() }
    }
  }

  fn leave() {
    @pointer = none
    on.point(none)
  }

  fn press(event: PointerEvent) {
    @tapped = if event.touch or event.pen {
      dates_under(event.client_x, event.client_y)
    } else {
      none
    }
  }

  // A click's own position is no use, since it's in whole pixels and a cell can be smaller.
  fn click() {
    on.pick(if @pointer is none { @tapped.take() else shown } else { shown })
  }

  fn step(event: KeyEvent) {
    // These make the browser's own shortcuts, such as Alt+Left for going back.
    if event.alt or event.ctrl or event.meta { return }
    (across, up) = direction(event.key) else return
    event.prevent_default()
    cell = @axes.cell_of(shown)
    on.pick(@axes.dates_near(Cell { column: cell.column + across, row: cell.row + up }))
  }

  // If the plot itself heard presses, it would hold the pointer, and letting go outside would pick.
  <figure class="chart" on.pointerdown={press(event)}>
    <UpwardChoice/>
    <div class="ticks up" aria-hidden="true">
      for tick in @axes.ticks_up() {
        <span style.bottom="{tick.along * 100.0}%">{tick.label}</span>
      }
    </div>
    <div
      class="plot"
      role="slider"
      tabindex="0"
      aria-label="Dates on the cost chart"
      aria-valuemax={@axes.columns() - 1}
      aria-valuenow={@axes.cell_of(shown).column}
      aria-valuetext="Launch {day_text(shown.launch)}, arrive {day_text(shown.arrival)}"
      on.pointerenter={follow(event)}
      on.pointermove={follow(event)}
      on.pointerleave={leave()}
      on.click={click()}
      on.keydown={step(event)}
    >
      <Shades id={id} axes={@axes} window={window}>
        <Ring kind={:found} axes={@axes} dates={window.worst.dates}/>
        <Ring kind={:shown} axes={@axes} dates={shown}/>
      </Shades>
    </div>
    <div class="ticks across" aria-hidden="true">
      for tick in @axes.ticks_across() {
        <span style.left="{tick.along * 100.0}%">{tick.label}</span>
      }
    </div>
    <span class="axis">"Launch date"</span>
    <Legend/>
  </figure>
}

// `x` and `y` are from the window's top left corner.
fn dates_under(x: F64, y: F64) -> Dates? {
  box = try page.rect(".plot")
  @axes.dates_at((x - box.x) / box.width, 1.0 - (y - box.y) / box.height)
}

table direction(key: Str) -> (Int, Int)? {
  "ArrowLeft"  => (-1, 0)
  "ArrowRight" => (1, 0)
  "ArrowDown"  => (0, -1)
  "ArrowUp"    => (0, 1)
  else         => none
}

view UpwardChoice() {
  <div class="segmented" role="group" aria-label="Up the side of the chart">
    for choice in Upward.all {
      <button class="small" aria-pressed={choice == @upward} on.click={@upward = choice}>
        {choice.label}
      </button>
    }
  </div>
}
