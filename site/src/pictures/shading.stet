// The colors of a cost chart. Costs fall into bands, and each band's cells become one SVG path.
import ../search/grid { Grid }
import ../search/speed { Speed }
import ../search/transfer { Dates, Goal, Transfer }
import ../space/orbit { Orbit }
import ./axes { Axes, Cell }

// Of the bands for costs, the first are bright, and divide up the costs within the budget. The rest
// are dim, and each is for two more km/s over it.
pub const bright_bands = 8
pub const cost_bands = 12

// After those comes one for the dates on which every path is too fast, whatever they cost.
pub const too_fast_band = cost_bands
const band_count = cost_bands + 1

pub data Price { dates: Dates, cost: Speed, is_too_fast: Bool }

fn price_of(trip: Transfer, goal: Goal, fastest_pass: Speed?) -> Price {
  Price {
    dates: trip.dates,
    cost: trip.cost(goal),
    is_too_fast: trip.is_too_fast(goal, fastest_pass),
  }
}

pub fn prices(target: Orbit, grid: Grid, goal: Goal, fastest_pass: Speed?) -> List<Price> {
  claim every price in result { grid.has(price.dates) }
  claim every price in result { is_fair(price, target, goal, fastest_pass) }
  claim every dates: Dates {
    if grid.has(dates) and transfer.on_dates(target, dates, goal, fastest_pass) is not none {
      any price in result { price.dates == dates }
    }
  }

  trips = grid.routes_to(target).trips(goal, fastest_pass)
  prove every trip in trips {
    is_fair(price_of(trip, goal, fastest_pass), target, goal, fastest_pass)
  }

  trips.map(it => price_of(it, goal, fastest_pass))
}

// The price is that of the trip on its own dates.
spec fn is_fair(price: Price, target: Orbit, goal: Goal, fastest_pass: Speed?) -> Bool {
  transfer.on_dates(target, price.dates, goal, fastest_pass) is some(trip)
    and price.cost == trip.cost(goal)
    and price.is_too_fast == trip.is_too_fast(goal, fastest_pass)
}

// All the charts on the page share one scale, so that they can be compared.
pub data Scale { cheapest: Speed, budget: Speed }

pub fn Scale.band(self, cost: Speed) -> Int {
  claim 0 <= result < cost_bands
  claim (result < bright_bands) == (cost <= @budget)

  if cost > @budget {
    return min(bright_bands + ((cost - @budget).units - 1) / 200, cost_bands - 1)
  }

  if cost <= @cheapest { return 0 }
  (cost - @cheapest).units * bright_bands / ((@budget - @cheapest).units + 1)
}

fn Price.band(self, scale: Scale) -> Int {
  if @is_too_fast { too_fast_band } else { scale.band(@cost) }
}

// A student who goes for the brightest cell is never led to a dearer trip than a dimmer one has.
pub proof fn dearer_is_never_brighter(scale: Scale, low: Speed, high: Speed) {
  require low <= high
  claim scale.band(low) <= scale.band(high)
}

// Cells of one band that lie one above another, from `bottom` up.
data Run { bottom: Cell, height: Int, band: Int }

spec fn Run.covers(self, cell: Cell) -> Bool {
  cell.column == @bottom.column and @bottom.row <= cell.row < @bottom.row + @height
}

// A rectangle for each of one band's runs, in SVG's words.
spec fn outlines(found: [Run], band: Int, rows: Int) -> [u8] {
  found.flat_map(run => {
    if run.band != band { return [] }
    "M{run.bottom.column} {rows - run.bottom.row - run.height}h1v{run.height}h-1z".bytes
  })
}

// A path for each band, in which a cell is one unit square, and y points down.
pub fn band_paths(all: [Price], axes: Axes, scale: Scale) -> List<Text> {
  claim result.size == band_count
  claim if axes.rows() returns rows {
    every band, path in result { path.bytes == outlines(runs(all, axes, scale), band, rows) }
  }

  var paths: List<Text> = List.filled(band_count, "")
  found = runs(all, axes, scale)
  for run in found {
    top = axes.rows() - run.bottom.row - run.height
    paths[run.band].add("M{run.bottom.column} {top}h1v{run.height}h-1z")
  }

  paths
}

fn runs(all: [Price], axes: Axes, scale: Scale) -> List<Run> {
  spec is_on_grid = every price in all { axes.grid.has(price.dates) }
  claim if is_on_grid { paints(result, all, axes, scale) }

  var found = List<Run>()
  for done, price in all {
    invariant if is_on_grid { paints(found, all[..done], axes, scale) }

    (cell, band) = (axes.cell_of(price.dates), price.band(scale))
    if found.last() is some(run) and run.band == band and run.is_just_below(cell) {
      found[found.size - 1].height += 1
    } else {
      found.push(Run { bottom: cell, height: 1, band })
    }
  }

  found
}

// The runs cover each price's cell in that price's band, and cover nothing else.
spec fn paints(found: [Run], all: [Price], axes: Axes, scale: Scale) -> Bool {
  misses_none = every price in all {
    any run in found {
      run.band == price.band(scale)
        and any cell: Cell { run.covers(cell) and axes.stands_for(cell, price.dates) }
    }
  }

  misses_none and every run in found {
    run.height >= 1 and every cell: Cell {
      if run.covers(cell) {
        any price in all {
          axes.stands_for(cell, price.dates) and price.band(scale) == run.band
        }
      }
    }
  }
}

fn Run.is_just_below(self, cell: Cell) -> Bool {
  cell == Cell { ..@bottom, row: @bottom.row + @height }
}

// A cell is drawn if and only if its dates are on the grid and have a trip, and then only in the
// band of that trip. So it's bright just if that trip is within the budget, and isn't too fast.
pub proof fn a_cell_shows_its_own_trip(
  target: Orbit,
  axes: Axes,
  goal: Goal,
  fastest_pass: Speed?,
  scale: Scale,
  cell: Cell,
  dates: Dates,
) {
  require axes.stands_for(cell, dates)

  claim if prices(target, axes.grid, goal, fastest_pass) returns all
      and runs(all, axes, scale) returns drawn {
    every run in drawn {
      if run.covers(cell) {
        axes.grid.has(dates)
          and transfer.on_dates(target, dates, goal, fastest_pass) is some(trip)
          and if trip.is_too_fast(goal, fastest_pass) {
            run.band == too_fast_band and run.band >= bright_bands
          } else {
            run.band == scale.band(trip.cost(goal))
              and (run.band < bright_bands) == (trip.cost(goal) <= scale.budget)
          }
      }
    }
  }

  claim if prices(target, axes.grid, goal, fastest_pass) returns all
      and runs(all, axes, scale) returns drawn {
    if axes.grid.has(dates) and transfer.on_dates(target, dates, goal, fastest_pass) is not none {
      any run in drawn { run.covers(cell) }
    }
  }

  if prices(target, axes.grid, goal, fastest_pass) returns all
      and runs(all, axes, scale) returns drawn {
    prove every price in all { axes.grid.has(price.dates) }
    prove paints(drawn, all, axes, scale)
  }
}
