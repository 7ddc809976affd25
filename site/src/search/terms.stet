// The settings that a search depends on, so that a change to any of them needs a new one. The goal
// and the budget aren't among them.
import ./grid { Grid }
import ./speed { Speed }

// With no fastest pass, any will do.
pub data Terms { grid: Grid, fastest_pass: Speed? = none }

// These terms have all of the other's dates, and allow at least as fast a pass.
pub spec fn Terms.takes_in(self, other: Terms) -> Bool {
  @grid.takes_in(other.grid)
    and if @fastest_pass is some(limit) {
      other.fastest_pass is some(stricter) and stricter <= limit
    }
}
