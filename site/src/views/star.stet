import icons { Icon }
import ../planner
import ../search/catalog

// A button that keeps an asteroid among the finalists, for as long as it's within reach.
pub view Star(id: Int) {
  <button
    class="star ghost icon small"
    aria-label="Star {catalog.asteroids[id].name}"
    aria-pressed={planner.starred.has(id)}
    on.click={planner.toggle_star(id)}
  >
    <Icon name={icons.star}/>
  </button>
}
