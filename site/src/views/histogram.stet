// Bars above the budget's slider, which show where more fuel would bring more asteroids in reach.
import ../mission { least_budget, most_budget }
import ../planner
import ../search/shortlist
import ../search/speed { Speed }
import ./settings

pub const bar_width: Speed = 0.25
const bar_count = (most_budget - least_budget).units / bar_width.units

pub view Histogram() {
  live costs = shortlist.ranked(planner.survey, settings.goal).map(it => it.cost)
  live path = bars(counts(@costs))
  live lit = F64((settings.budget - least_budget).units) / F64(bar_width.units)

  <small class="bars-label">
    if settings.wants_window {
      "Bars count asteroids by their window's cost."
    } else {
      "Bars count asteroids by their cheapest trip."
    }
  </small>
  <svg viewBox="0 0 {bar_count} 100" preserveAspectRatio="none" aria-hidden="true">
    <clipPath id="in-budget"><rect width={@lit} height="100"/></clipPath>
    <path class="all" d={@path}/>
    <path class="lit" d={@path}/>
  </svg>
}

// A bar counts the costs above its left edge, up to and including its right edge.
fn counts(costs: [Speed]) -> List<Int> {
  List.filled_by(bar_count, bar => {
    left = least_budget + bar_width * bar
    costs.count(cost => left < cost <= left + bar_width)
  })
}

fn bars(heights: [Int]) -> Text {
  tallest = heights.max() else 0
  var path = ""
  for bar, count in heights {
    if count > 0 {
      path.add("M{bar}.1 100h0.8V{100 - (count * 100).ceil_div(tallest)}h-0.8z")
    }
  }

  path
}
