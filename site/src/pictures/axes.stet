// Where a pair of dates lies on a cost chart. Launch dates go across, and a cell is one step of the
// grid each way.
import time { Date }
import ../search/grid { Grid, shortest_flight, step_days }
import ../search/transfer { Dates }
import ../wording { day_text, month_text }

// What goes up the side of the chart.
pub table Upward | label: Str {
  arrival        | "Arrival date"
  flight         | "Days in flight"
}

// Row 0 is at the bottom.
pub data Cell { column: Int, row: Int }

// `along` is how far along its axis the label belongs, from 0 to 1.
pub data Tick { along: F64, key label: Text }

pub data Axes { grid: Grid, upward: Upward }

// How far a finalist's card reaches on each side of its trip's launch.
const card_reach = 18 * step_days

// The part of a grid that a card shows. That's 37 launch days, or all that there are, with every
// length of flight. `launch` is in the middle, unless the card has met that end of the period.
pub fn card_grid(whole: Grid, launch: Int) -> Grid {
  require launch % step_days == 0
  claim whole.takes_in(result) and result.longest_flight == whole.longest_flight
  claim result.launch_count() == min(whole.launch_count(), 37)
  claim if whole.first_day <= launch <= whole.last_day {
    result.first_day <= max(launch - 180, whole.first_launch())
      and min(launch + 180, whole.last_launch()) <= result.last_day
  }

  latest_start = whole.last_launch() - 2 * card_reach
  first_day = max(min(launch - card_reach, latest_start), whole.first_launch())
  Grid { ..whole, first_day, last_day: min(first_day + 2 * card_reach, whole.last_launch()) }
}

pub fn Axes.columns(self) -> Int { @grid.launch_count() }

pub fn Axes.rows(self) -> Int { @grid.flight_count() + @first_row(@columns() - 1) }

// The row of the shortest flight. A later launch arrives later, which makes the chart slant.
fn Axes.first_row(self, column: Int) -> Int {
  if @upward == :arrival { column } else { 0 }
}

// What a cell stands for. Each axis begins at the least value that the grid has, and goes up by one
// step of the grid with each cell.
pub spec fn Axes.stands_for(self, cell: Cell, dates: Dates) -> Bool {
  first_launch = @grid.first_day.ceil_div(step_days) * step_days
  up = if @upward == :arrival { dates.arrival - first_launch } else { dates.arrival - dates.launch }
  dates.launch == first_launch + cell.column * step_days
    and up == shortest_flight + cell.row * step_days
}

pub fn Axes.cell_of(self, dates: Dates) -> Cell {
  claim if @grid.has(dates) { @stands_for(result, dates) }
  claim if @grid.has(dates) and @rows() returns rows {
    0 <= result.column < @columns() and 0 <= result.row < rows
  }

  column = (dates.launch - @grid.first_launch()) / step_days
  Cell { column, row: @first_row(column) + (dates.flight_days() - shortest_flight) / step_days }
}

// The dates of a cell. For one that's off the grid, they're the nearest that the student allowed.
pub fn Axes.dates_near(self, cell: Cell) -> Dates {
  require @grid.launch_count() > 0 and @grid.flight_count() > 0
  claim @grid.has(result)
  claim every dates: Dates {
    if @grid.has(dates) and @cell_of(dates) == cell { result == dates }
  }

  column = cell.column.clamp(0, @columns() - 1)
  flight = (cell.row - @first_row(column)).clamp(0, @grid.flight_count() - 1)
  launch = @grid.first_launch() + column * step_days
  Dates { launch, arrival: launch + shortest_flight + flight * step_days }
}

// `across` and `up` go from 0 to 1, starting at the chart's bottom left corner.
pub fn Axes.dates_at(self, across: F64, up: F64) -> Dates {
  column = (across * F64(@columns())).floor().to_int_clamped(0, @columns())
  row = (up * F64(@rows())).floor().to_int_clamped(0, @rows())
  @dates_near(Cell { column, row })
}

// How far across and up the middle of a cell is, from 0 to 1.
pub fn Axes.place_of(self, dates: Dates) -> (F64, F64) {
  cell = @cell_of(dates)
  ((F64(cell.column) + 0.5) / F64(@columns()), (F64(cell.row) + 0.5) / F64(@rows()))
}

pub fn Axes.ticks_across(self) -> List<Tick> { date_ticks(@grid.first_launch(), @columns()) }

pub fn Axes.ticks_up(self) -> List<Tick> {
  match @upward {
    :arrival => date_ticks(@grid.first_launch() + shortest_flight, @rows())
    :flight => flight_ticks(@rows())
  }
}

const most_ticks = 5

// Marks the starts of months, or on a short axis, the grid's own days.
fn date_ticks(first_day: Int, cells: Int) -> List<Tick> {
  last_day = first_day + (cells - 1) * step_days
  var ticks = List<Tick>()
  if cells <= 10 {
    for day in first_day..=last_day by step_days * cells.ceil_div(4) {
      ticks.push(Tick { along: along(day, first_day, cells), label: day_text(day) })
    }

    return ticks
  }

  months = [1, 2, 3, 6, 12, 24].first_where(it => it * 3 * most_ticks >= cells) else 36
  for day in first_day - step_days / 2..=last_day {
    date = Date.from_day_number(day)
    if date.day != 1 or (Int(date.year) * 12 + date.month - 1) % months != 0 { continue }
    label = if months >= 12 { "{date.year}" } else { month_text(date) }
    ticks.push(Tick { along: along(day, first_day, cells), label })
  }

  ticks
}

fn flight_ticks(cells: Int) -> List<Tick> {
  gap = [10, 20, 50, 100].first_where(it => it * most_ticks >= cells * step_days) else 200
  var ticks = List<Tick>()
  for days in shortest_flight..shortest_flight + cells * step_days {
    if days % gap != 0 { continue }
    ticks.push(Tick { along: along(days, shortest_flight, cells), label: "{days} days" })
  }

  ticks
}

// The first day is in the middle of the first cell.
fn along(day: Int, first_day: Int, cells: Int) -> F64 {
  (F64(day - first_day) / F64(step_days) + 0.5) / F64(cells)
}
