// Steps and questions about the cost charts, for the page tests.
import test_tabs { BoundingBox, BrowserTab, css }
import ../wording { day_text }
import ./browsing { choose }
import ./paths { cells_in }

// The part of the large chart that has the cells, and takes the pointer and the keys.
pub const plot = "Dates on the cost chart"

// The cells of a chart that are in the bright bands, each as its column and its row from the top.
pub fn bright_cells(tab: BrowserTab, chart: Str) -> List<(Int, Int)> {
  var cells = List<(Int, Int)>()
  for band in 0..8 {
    path = tab.attribute(css("{chart} path.band-{band}"), "d") else panic("a band has a path")
    cells.append(cells_in(path))
  }

  cells.sorted()
}

// The grid's day, from 2028 to 2039, that the page writes like this.
pub fn day_of(text: Str) -> Int {
  List.filled_by(440, step => 21_180 + step * 10).first_where(it => day_text(it) == text)
    else panic("it's on the grid")
}

// The launch and the arrival that the large chart's orange ring is on.
pub fn ringed(tab: BrowserTab) -> (Int, Int) {
  words = tab.attribute(plot, "aria-valuetext") else ""
  (launch, arrival) = words.replace("Launch ", "").cut_text(", arrive ")
  (day_of(launch), day_of(arrival else ""))
}

// Chooses an asteroid, and walks the ring to these dates with the arrow keys.
pub fn pick(tab: BrowserTab, name: Str, launch: Str, arrival: Str) {
  choose(tab, name)
  across = (day_of(launch) - ringed(tab).0) / 10
  for _ in 0..across.abs() {
    tab.press_in(plot, if across < 0 { "left" } else { "right" })
  }

  up = (day_of(arrival) - ringed(tab).1) / 10
  for _ in 0..up.abs() {
    tab.press_in(plot, if up < 0 { "down" } else { "up" })
  }

  expect ringed(tab) == (day_of(launch), day_of(arrival))
}

pub fn click_in_place(tab: BrowserTab) {
  tab.pointer_down()
  tab.pointer_up()
}

// How many cells a chart has each way. These are counted by hand, and the sums below are their own,
// so that a slip in pictures/axes.stet can't change a test too. Rows count from the top.
pub data ChartSize { columns: Int, rows: Int }

pub const spring_chart = ChartSize { columns: 6, rows: 23 }

// A year of launches, with flights of up to 450 days and of up to 720.
pub const year_chart = ChartSize { columns: 37, rows: 79 }
pub const long_chart = ChartSize { columns: 37, rows: 106 }

// A cell's width and height in pixels, if the chart fills this box.
pub fn ChartSize.cell_in(self, box: BoundingBox) -> (F64, F64) {
  (box.width / F64(@columns), box.height / F64(@rows))
}

// Turns pixels across and down the box into cells.
pub fn ChartSize.in_cells(self, box: BoundingBox, x: F64, y: F64) -> (F64, F64) {
  (width, height) = @cell_in(box)
  (x / width, y / height)
}

// The middle of one of the plot's cells, in pixels from its top left corner.
pub fn ChartSize.middle_of(self, tab: BrowserTab, column: Int, row: Int) -> (F64, F64) {
  (width, height) = @cell_in(tab.bounding_box(plot))
  ((F64(column) + 0.5) * width, (F64(row) + 0.5) * height)
}

pub fn ChartSize.point_at(self, tab: BrowserTab, column: Int, row: Int) {
  (x, y) = @middle_of(tab, column, row)
  tab.point_at(plot, x, y)
}

// How many cells across a chart, and how many down it, the middle of an element is.
pub fn ChartSize.place_of(self, tab: BrowserTab, target: Str, chart: Str = plot) -> (F64, F64) {
  (frame, box) = (tab.bounding_box(chart), tab.bounding_box(target))
  @in_cells(frame, box.x + box.width / 2.0 - frame.x, box.y + box.height / 2.0 - frame.y)
}

// The next two are for the long chart of 2029, whose top left corner has a launch on 1 Jan 2029 and
// an arrival on 17 Dec 2031. This gives the middle of a cell, in pixels from that corner.
pub fn pixels_of(tab: BrowserTab, launch: Str, arrival: Str) -> (F64, F64) {
  column = (day_of(launch) - day_of("1 Jan 2029")) / 10
  long_chart.middle_of(tab, column, (day_of("17 Dec 2031") - day_of(arrival)) / 10)
}

// The dates at a point, or on the blank part, the nearest on that launch day.
pub fn dates_at(tab: BrowserTab, x: F64, y: F64) -> (Int, Int) {
  (across, down) = long_chart.in_cells(tab.bounding_box(plot), x, y)
  launch = day_of("1 Jan 2029") + 10 * across.floor().to_int_clamped()
  arrival = day_of("17 Dec 2031") - 10 * down.floor().to_int_clamped()
  (launch, arrival.clamp(launch + 30, launch + 720))
}
