// A ring around one trip's cell on a cost chart.
import ../pictures/axes { Axes }
import ../search/transfer { Dates }

// - `found` is white, and goes around the trip that the search found.
// - `shown` is orange, and on the large chart goes around the trip that the figures give.
// - `picked` is orange, and takes the white one's place on a card whose pick stands in.
pub type RingKind = found | shown | picked

pub view Ring(kind: RingKind, axes: Axes, dates: Dates) {
  live place = axes.place_of(dates)

  <span
    class="ring {kind.name}"
    style.left="{@place.0 * 100.0}%"
    style.bottom="{@place.1 * 100.0}%"
  ></span>
}
