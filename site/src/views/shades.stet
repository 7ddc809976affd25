// The colored cells of a cost chart, large or small, and the legend that explains them.
import page
import ../pictures/axes { Axes }
import ../pictures/shading { Scale, bright_bands, cost_bands, too_fast_band }
import ../planner
import ../search/catalog
import ../search/launch_window { LaunchWindow }
import ./settings

// It starts at the cheapest cell of any chart, so a window changes no cell's color.
live scale = Scale {
  cheapest: planner.survey.findings.filter_map(it => it.least_cost(settings.goal)).min()
    else settings.budget,
  budget: settings.budget,
}

// One asteroid's cells, with a bracket on the window's days. The children are its rings.
pub view Shades(id: Int, axes: Axes, window: LaunchWindow, children: view()) {
  // This names the bright cells, so that they can be drawn again. Each chart needs its own.
  var own_id = page.uuid()

  // The prices are slow to work out, so they follow the grid alone, and not the choice of side.
  live grid = axes.grid
  live prices =
    shading.prices(catalog.asteroids[id].orbit, @grid, settings.goal, settings.fastest_pass)
  live paths = shading.band_paths(@prices, axes, @scale)

  <div class="shades" style.--columns={axes.columns()} style.--rows={axes.rows()}>
    if not @paths[too_fast_band].is_empty() {
      <Layer class="too-fast" axes={axes}><path d={@paths[too_fast_band]}/></Layer>
    }
    <Layer axes={axes}>
      for band in bright_bands..cost_bands { <path class="band-{band}" d={@paths[band]}/> }

      // Bright cells may spread over their neighbors, so they come after the rest, cheapest last.
      <g id="bright-{@own_id}" class="bright">
        for band in reverse 0..bright_bands { <path class="band-{band}" d={@paths[band]}/> }
      </g>
    </Layer>
    if settings.wants_window { <Bracket axes={axes} window={window}/> }
    children()

    // The line of a ring or the bracket could hide the only trip that fits. So the bright cells are
    // drawn a second time on top, where shades.css masks them down to fine dots.
    <Layer class="showing-through" axes={axes}><use href="#bright-{@own_id}"/></Layer>
  </div>
}

view Layer(axes: Axes, children: view(), ...svg) {
  <svg
    viewBox="0 0 {axes.columns()} {axes.rows()}"
    preserveAspectRatio="none"
    aria-hidden="true"
    ...
  >
    children()
  </svg>
}

view Bracket(axes: Axes, window: LaunchWindow) {
  live column_width = 100.0 / F64(axes.columns())

  <span
    class="bracket"
    style.left="{F64(axes.cell_of(window.trips[0].dates).column) * @column_width}%"
    style.width="{F64(window.trips.size) * @column_width}%"
  ></span>
}

pub view Legend() {
  <figcaption>
    <div class="costs">
      <span>"{@scale.cheapest}"</span>
      for band in 0..cost_bands {
        if band == bright_bands { <strong>"{@scale.budget} km/s"</strong> }
        <i class="band-{band}"></i>
      }
      <span>"over budget"</span>
    </div>
    if settings.wants_window { <div><i class="bracket"></i>"launch window"</div> }
    if settings.limits_pass {
      <div><i class="too-fast"></i>"too fast"</div>
    }
  </figcaption>
}
