// Turns the mouse, a pen, a finger, scrolling and the arrow keys into dates on the large chart.
import page
import ../pictures/axes { Axes, Cell }
import ../search/transfer { Dates }

// The element in chart.stet that the cells fill.
const plot_selector = ".plot"

// `shown` is the trip that the figures give. `on.point` tells of the dates under the pointer, or
// none when it leaves. `on.pick` tells of those that were clicked, tapped, or reached with the
// arrow keys.
pub helper chart_input(axes: Axes, shown: Dates, on.point: Dates?, on.pick: Dates) {
  // Where a mouse or a pen is in the window, while it's over the plot.
  var pointer: (F64, F64)? = none

  // Where the latest press landed, unless it was a mouse's.
  var tapped: Dates? = none

  fn point() {
    if @pointer is some((x, y)) { _ = on.point(dates_under(axes, x, y)) }
  }

  pub fn follow(event: PointerEvent) {
    if event.touch { return }
    @pointer = (event.client_x, event.client_y)
    point()
  }

  // Scrolling brings other dates under a pointer that hasn't moved. This looks once a frame, since
  // page.watch_rect would hang the page if pointing ever moved the plot.
  task follow_plot {
    run while @pointer is not none

    loop {
      before = page.rect(plot_selector)
      _ = await Window.next_frame()
      if page.rect(plot_selector) != before { point() }
    }
  }

  pub fn leave() {
    @pointer = none
    on.point(none)
  }

  pub fn press(event: PointerEvent) {
    @tapped = if event.touch or event.pen {
      dates_under(axes, event.client_x, event.client_y)
    } else {
      none
    }
  }

  // A tap picks the cell that it landed on, and any other click picks the trip that's shown. A
  // click's own position is no use, since it's in whole pixels and a cell can be smaller.
  pub fn click() {
    // A finger, or a pen that doesn't hover, has left the plot by the time that its click comes.
    has_left = @pointer is none
    if has_left and @tapped.take() is some(dates) { on.pick(dates) } else { on.pick(shown) }
  }

  pub fn step(event: KeyEvent) {
    // These make the browser's own shortcuts, such as Alt+Left for going back.
    if event.alt or event.ctrl or event.meta { return }
    (across, up) = direction(event.key) else return
    event.prevent_default()
    cell = axes.cell_of(shown)
    on.pick(axes.dates_near(Cell { column: cell.column + across, row: cell.row + up }))
  }
}

// `x` and `y` are from the window's top left corner.
fn dates_under(axes: Axes, x: F64, y: F64) -> Dates? {
  box = try page.rect(plot_selector)
  axes.dates_at((x - box.x) / box.width, 1.0 - (y - box.y) / box.height)
}

table direction(key: Str) -> (Int, Int)? {
  "ArrowLeft"  => (-1, 0)
  "ArrowRight" => (1, 0)
  "ArrowDown"  => (0, -1)
  "ArrowUp"    => (0, 1)
  else         => none
}
