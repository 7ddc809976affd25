// A finalist's chart, which has only the launches around that of its trip.
import time { Date }
import ../pictures/axes { Axes, card_grid }
import ../search/entry { Entry }
import ../wording { month_text }
import ./chart
import ./ring { Ring }
import ./settings
import ./shades { Shades }

pub view CardChart(finalist: Entry) {
  live dates = finalist.trip().dates
  live grid = card_grid(settings.grid, @dates.launch)
  live axes = Axes { grid: @grid, upward: chart.upward }

  <figure class="card-chart">
    <div>"↑ {chart.upward.label}"</div>
    <div class="picture">
      <Shades id={finalist.asteroid.id} axes={@axes} window={finalist.window}>
        <Ring
          kind={if finalist.is_picked() { :picked } else { :found }}
          axes={@axes}
          dates={@dates}
        />
      </Shades>
    </div>
    <div class="months">
      <span>{month_text(Date.from_day_number(@grid.first_launch()))}</span>
      <span>{month_text(Date.from_day_number(@grid.last_launch()))}</span>
    </div>
    <div class="onward">"Launch date →"</div>
  </figure>
}
