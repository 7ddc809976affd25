// A card for each finalist, so that their charts can be compared side by side.
import icons { Icon }
import page { Rect }
import ../planner
import ../search/entry { Entry }
import ../search/shortlist { leader_count }
import ../wording { day_text, short_day_text }
import ./card_chart { CardChart }
import ./settings
import ./star { Star }
import ./your_dates { YourDates }

pub view Finalists() {
  <section class="finalists" aria-label="Finalists">
    <header>
      <h2>"Finalists"</h2>
      if planner.finalists.last() is some(last) { <MoreCards key={last.asteroid.id}/> }
      <small>
        "The {leader_count} cheapest, and any that you star. Bright dates fit your budget."
      </small>
    </header>
    if not planner.finalists.is_empty() {
      <ul tabindex="-1">
        for finalist in planner.finalists key finalist.asteroid.id { <Card finalist={finalist}/> }
      </ul>
    }
    if not planner.starred_out_of_reach.is_empty() {
      <p class="dropped">
        "Starred, but not within reach:"
        for asteroid in planner.starred_out_of_reach {
          <span>{asteroid.name}<Star id={asteroid.id}/></span>
        }
      </p>
    }
  </section>
}

// Says how many cards are cut off at the right, and brings in the next. Give it the last card's
// key.
view MoreCards() {
  var row: Rect? = none
  var last: Rect? = none

  task watch_row { await page.watch_rect(".finalists ul", box => @row = box) }
  task watch_last {
    await page.watch_rect(".finalists li:last-child", box => @last = box)
  }

  live count = if (@row, @last) is (some(row), some(last)) { cut_off(row, last) } else { 0 }

  fn show_next() {
    next = planner.finalists.get(planner.finalists.size - @count) else return
    Window.focus("card-name-{next.asteroid.id}")
    Window.scroll_into_view("card-{next.asteroid.id}")
  }

  if @count > 0 {
    <button class="link more" on.click={show_next()}>
      "{@count} more"<Icon name={icons.arrow_right}/>
    </button>
  }
}

// In pixels, as in finalists.css.
const card_gap = 8.0

// The cards are all as wide as the last. One that's over by a pixel or less counts as whole.
fn cut_off(row: Rect, last: Rect) -> Int {
  beyond = last.x + last.width - (row.x + row.width) - 1.0
  max((beyond / (last.width + card_gap)).ceil().to_int_clamped(), 0)
}

view Card(finalist: Entry) {
  live id = finalist.asteroid.id
  live dates = finalist.trip().dates

  <li id="card-{@id}">
    <header>
      <button
        id="card-name-{@id}"
        class="plain name"
        aria-current={planner.shown?.asteroid.id == @id}
        on.click={planner.choose(@id)}
      >
        {finalist.asteroid.name}
      </button>
      <Star id={@id}/>
    </header>
    if finalist.is_picked() { <YourDates/> }
    <CardChart finalist={finalist}/>
    <p><strong>"{finalist.cost} km/s"</strong></p>
    <p><Icon name={icons.rocket}/>{day_text(@dates.launch)}</p>
    <p><Icon name={icons.hourglass}/>"{@dates.flight_days()} days"</p>
    if settings.goal == :flyby { <p>"Pass {finalist.trip().passing_speed} km/s"</p> }
    if settings.wants_window {
      <p>"Opens {short_day_text(finalist.window.opens)}"</p>
      <p>"Closes {short_day_text(finalist.window.closes)}"</p>
    }
  </li>
}
