// The colors of a cost chart. Costs fall into bands, and each band's cells become one SVG path.
import ../search/grid { Grid }
import ../search/speed { Speed }
import ../search/transfer { Dates, Goal }
import ../space/orbit { Orbit }
import ./axes { Axes, Cell }

// The first bands are bright, and divide up the costs within the budget. The rest are dim, and each
// is for two more km/s over it.
pub const bright_bands = 8
pub const band_count = 12

pub data Price { dates: Dates, cost: Speed }

pub fn prices(target: Orbit, grid: Grid, goal: Goal) -> List<Price> {
  grid.transfers_to(target).map(it => Price { dates: it.dates, cost: it.cost(goal) })
}

// All the charts on the page share one scale, so that they can be compared.
pub data Scale { cheapest: Speed, budget: Speed }

pub fn Scale.band(self, cost: Speed) -> Int {
  claim 0 <= result < band_count
  claim (result < bright_bands) == (cost <= @budget)

  if cost > @budget {
    return min(bright_bands + ((cost - @budget).units - 1) / 200, band_count - 1)
  }

  if cost <= @cheapest { return 0 }
  (cost - @cheapest).units * bright_bands / ((@budget - @cheapest).units + 1)
}

// Cells of one band that lie one above another, from `bottom` up.
data Run { bottom: Cell, height: Int, band: Int }

// A path for each band, in which a cell is one unit square, and y points down.
pub fn band_paths(all: [Price], axes: Axes, scale: Scale) -> List<Text> {
  var paths: List<Text> = List.filled(band_count, "")
  for run in runs(all, axes, scale) {
    top = axes.rows() - run.bottom.row - run.height
    paths[run.band].add("M{run.bottom.column} {top}h1v{run.height}h-1z")
  }

  paths
}

fn runs(all: [Price], axes: Axes, scale: Scale) -> List<Run> {
  var found = List<Run>()
  for price in all {
    (cell, band) = (axes.cell_of(price.dates), scale.band(price.cost))
    if found.last() is some(run) and run.band == band and run.is_just_below(cell) {
      found[found.size - 1].height += 1
    } else {
      found.push(Run { bottom: cell, height: 1, band })
    }
  }

  found
}

fn Run.is_just_below(self, cell: Cell) -> Bool {
  cell == Cell { ..@bottom, row: @bottom.row + @height }
}
