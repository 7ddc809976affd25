// The large chart of what a trip to one asteroid costs, by its departure and its arrival.
import ../pictures/axes { Axes, Upward }
import ../search/launch_window { LaunchWindow }
import ../search/transfer { Dates }
import ../wording { day_text }
import ./chart_input { chart_input }
import ./ring { Ring }
import ./settings
import ./shades { Legend, Shades }

// The cards' charts follow this too.
pub var upward = Upward.arrival

live axes = Axes { grid: settings.grid, upward: @upward }

// `shown` is the trip that the figures give. The two handlers are as for `chart_input`.
pub view Chart(id: Int, window: LaunchWindow, shown: Dates, on.point: Dates?, on.pick: Dates) {
  live input = chart_input(@axes, shown, on.point: on.point(value), on.pick: on.pick(value))

  // If the plot itself heard presses, it would hold the pointer, and letting go outside would pick.
  <figure class="chart" on.pointerdown={@input.press(event)}>
    <UpwardChoice/>
    <div class="ticks up" aria-hidden="true">
      for tick in @axes.ticks_up() {
        <span style.bottom="{tick.along * 100.0}%">{tick.label}</span>
      }
    </div>
    <div
      class="plot"
      role="slider"
      tabindex="0"
      aria-label="Dates on the cost chart"
      aria-valuemax={@axes.columns() - 1}
      aria-valuenow={@axes.cell_of(shown).column}
      aria-valuetext="Launch {day_text(shown.launch)}, arrive {day_text(shown.arrival)}"
      on.pointerenter={@input.follow(event)}
      on.pointermove={@input.follow(event)}
      on.pointerleave={@input.leave()}
      on.click={@input.click()}
      on.keydown={@input.step(event)}
    >
      <Shades id={id} axes={@axes} window={window}>
        <Ring kind={:found} axes={@axes} dates={window.worst.dates}/>
        <Ring kind={:shown} axes={@axes} dates={shown}/>
      </Shades>
    </div>
    <div class="ticks across" aria-hidden="true">
      for tick in @axes.ticks_across() {
        <span style.left="{tick.along * 100.0}%">{tick.label}</span>
      }
    </div>
    <span class="axis">"Launch date"</span>
    <Legend/>
  </figure>
}

view UpwardChoice() {
  <div class="segmented" role="group" aria-label="Up the side of the chart">
    for choice in Upward.all {
      <button class="small" aria-pressed={choice == @upward} on.click={@upward = choice}>
        {choice.label}
      </button>
    }
  </div>
}
