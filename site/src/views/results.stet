// The shortlist, as a table to sort and search, or else what to do about its being empty.
import fields
import icons { Icon }
import extra/data_table { FilterOption, column }
import ../mission { Budget }
import ../planner
import ../search/catalog { Makeup }
import ../search/entry { Entry, by_shown_cost }
import ../search/grid { step_days }
import ../search/shortlist
import ../search/speed { Speed }
import ../wording { day_text, short_day_text, size_text }
import ./settings
import ./sharing { Download }
import ./star { Star }
import ./your_dates { YourDates }

data Row {
  id: Int,
  name: Text,
  makeup: Makeup,
  size: Int,
  opens: Int,
  closes: Int,
  launch: Int,
  flight: Int,
  pass: Speed,
  cost: Speed,
  is_picked: Bool,
}

Row is fields.Fields

fn row_for(listed: Entry) -> Row {
  (asteroid, dates) = (listed.asteroid, listed.trip().dates)
  Row {
    id: asteroid.id,
    name: asteroid.name,
    makeup: asteroid.makeup,
    size: asteroid.meters_across,
    opens: listed.window.opens,
    closes: listed.window.closes,
    launch: dates.launch,
    flight: dates.flight_days(),
    pass: listed.trip().passing_speed,
    cost: listed.cost,
    is_picked: listed.is_picked(),
  }
}

fn is_shown(field: Str) -> Bool {
  match field {
    "opens" => settings.wants_window
    "pass" => settings.goal == :flyby
    else => true
  }
}

pub view Results() {
  live makeups = Makeup.all.map(it => FilterOption { value: it.name, label: it.label })

  // results.css knows "Made of", "Size" and "Star" by these labels.
  live columns = [
    column("name", "Asteroid"),
    column("makeup", "Made of", options: @makeups, searchable: false),
    column("size", "Size", searchable: false),
    column("opens", "Window", searchable: false),
    column("launch", "Launch", searchable: false),
    column("flight", "Days", searchable: false),
    column("pass", "Pass", searchable: false),
    column("cost", "km/s", searchable: false),
    data_table.actions_column("Star"),
  ].filter(it => is_shown(it.field))
  live rows = by_shown_cost(planner.entries).map(row_for)
  live table = data_table.table(@rows, row => "{row.id}", @columns, default_sort: "cost")

  <section
    class="results"
    class.crowded={is_shown("opens") or is_shown("pass")}
    class.windowed={is_shown("opens")}
    aria-label="Shortlist"
  >
    if @rows.is_empty() {
      <NoResults/>
    } else {
      <header>
        <h2>"Shortlist"</h2>
        <data_table.Search table={@table} label="Find by name"/>
        <data_table.Filter table={@table} field="makeup"/>
        <Download/>
      </header>
      <data_table.Table table={@table} label="Asteroids within reach" cards={false}>
        view cell(row, field) { <Cell row={row} field={field}/> }
      </data_table.Table>
      <data_table.Footer table={@table}/>
    }
  </section>
}

view Cell(row: Row, field: Str) {
  match field {
    "name" => {
      <button
        class="plain row-link"
        aria-current={planner.shown?.asteroid.id == row.id}
        on.click={planner.choose(row.id)}
      >
        {row.name}
      </button>
      if row.is_picked { <YourDates/> }
    }
    "makeup" => "{row.makeup.label}"
    "size" => "{size_text(row.size)}"
    "opens" => <span class="window">
      <span>{short_day_text(row.opens)}</span> " " <span>"to {short_day_text(row.closes)}"</span>
    </span>
    "launch" => <span class="launch">{day_text(row.launch)}</span>
    "flight" => "{row.flight}"
    "pass" => "{row.pass}"
    "cost" => <strong>"{row.cost}"</strong>
    else => <Star id={row.id}/>
  }
}

view NoResults() {
  live launches = settings.grid.launch_count()
  live needed = settings.terms.window_launches()

  <div class="empty">
    <Icon name={icons.telescope}/>
    if @launches < @needed {
      <h2>"The launch period is too short for the window"</h2>
      <p>
        "A window of {settings.window_days} days takes {@needed} launch days, {step_days} days "
        "apart, and this period has {@launches}. Lengthen the period, or shorten the window."
      </p>
    } else if planner.tally.waiting > 0 {
      <h2>"Still looking"</h2>
      <p>"Asteroids will appear here as trips to them are found."</p>
    } else {
      <h2>"Nothing was found in budget"</h2>
      <Advice/>
    }
  </div>
}

view Advice() {
  live cheapest = shortlist.ranked(planner.survey, settings.goal).first()

  if @cheapest is some(nearest) {
    (name, cost) = (nearest.asteroid.name, nearest.cost)
    if settings.wants_window {
      <p>"The best window on these dates is to {name}, and its worst trip takes {cost} km/s."</p>
    } else if settings.limits_pass {
      <p>"The cheapest trip that's slow enough is to {name}, for {cost} km/s."</p>
    } else {
      <p>"The cheapest trip on these dates is to {name}, for {cost} km/s."</p>
    }
    if Budget.of(cost) is some(enough) {
      <button class="primary" on.click={settings.set_budget(enough)}>
        "Raise the budget to {enough} km/s"
      </button>
    }
    <p>"A longer launch period or a longer flight may turn up a cheaper one."</p>
  } else if settings.limits_pass {
    <p>
      "At any budget, no asteroid has a pass that's slow enough"
      if settings.wants_window { " on every day of a window." } else { " on these dates." }
    </p>
  }
  if settings.wants_window { <p>"Shortening the window may help."</p> }
  if settings.limits_pass { <p>"Allowing a faster pass may help."</p> }
}
