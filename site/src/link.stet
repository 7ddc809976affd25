// The student's work is kept in the page's address, so that it outlasts a reload and can be shared.
import time
import ./mission {
  Budget, FlightDays, Mission, Month, Pass, Tenths, WindowDays, first_year, month_start,
}
import ./search/catalog
import ./search/grid { Grid, step_days }
import ./search/speed { Speed }
import ./search/transfer { Dates, Goal }

pub data Work {
  mission: Mission = Mission {},
  starred: List<Int> = [],
  chosen_id: Int? = none,
  // The dates that were picked on this mission's charts, by the asteroid's id.
  picks: Map<Int, Dates> = Map(),
}

pub fn Work.address(self) -> Href {
  Mission { goal, first_month, last_month, longest_flight, budget, window_days, fastest_pass } =
    @mission
  (from, to) = (month_code(first_month), month_code(last_month))
  stars = @starred.map(name_of).join("-")
  show = @chosen_id.map(name_of) else ""
  var address: Href = "?goal={goal.name}&from={from}&to={to}&days={longest_flight}&budget={budget}&stars={stars}&show={show}"
  if window_days > 0 { address = "{address}&window={window_days}" }
  if fastest_pass is some(limit) { address = "{address}&pass={limit}" }
  others = @picks.filter((id, _) => id != @chosen_id).map(pick_code).join(".")
  if not others.is_empty() { address = "{address}&picks={others}" }
  id = @chosen_id else return address
  dates = @picks.get(id) else return address
  "{address}&launch={day_code(dates.launch)}&arrival={day_code(dates.arrival)}"
}

// Anyone can edit an address, so a part that's missing or makes no sense gets its usual value.
pub fn read_work(query: fn(Str) -> Text?) -> Work {
  claim every _, dates in result.picks { result.mission.grid().has(dates) }

  usual = Mission {}
  first_month = read_month(query("from") else "") else usual.first_month
  mission = Mission {
    goal: Goal.from_name(query("goal") else "") else usual.goal,
    first_month,
    last_month: max(first_month, read_month(query("to") else "") else usual.last_month),
    longest_flight: read_flight(query("days") else "") else usual.longest_flight,
    budget: read_budget(query("budget") else "") else usual.budget,
    window_days: read_window(query("window") else "") else usual.window_days,
    fastest_pass: read_pass(query("pass") else ""),
  }

  var starred = List<Int>()
  for name in (query("stars") else "").split('-') {
    if id_of(name) is some(id) and not starred.has(id) { starred.push(id) }
  }

  grid = mission.grid()
  var picks = Map<Int, Dates>()
  for code in (query("picks") else "").split('.') {
    if read_pick(code, grid) is some((id, dates)) { picks[id] = dates }
  }

  chosen_id = id_of(query("show") else "")
  picked = read_dates(query("launch") else "", query("arrival") else "", grid)
  if (chosen_id, picked) is (some(id), some(dates)) { picks[id] = dates }
  Work { mission, starred, chosen_id, picks }
}

// As in 2029-01.
fn month_code(month: Month) -> Text {
  date = month_start(month)
  "{date.year}-{Int(date.month).zero_pad(2)}"
}

fn read_month(code: Str) -> Month? {
  date = try time.Date.parse("{code}-01")
  Month.of((Int(date.year) - first_year) * 12 + date.month - 1)
}

// As in 2029-01-31.
fn day_code(day: Int) -> Text { "{time.Date.from_day_number(day)}" }

fn read_dates(launch: Str, arrival: Str, grid: Grid) -> Dates? {
  dates = Dates {
    launch: (try time.Date.parse(launch)).day_number(),
    arrival: (try time.Date.parse(arrival)).day_number(),
  }

  if grid.has(dates) { dates } else { none }
}

// As in Aldo_2029-02-20_2029-05-21.
fn pick_code(id: Int, dates: Dates) -> Text {
  "{name_of(id)}_{day_code(dates.launch)}_{day_code(dates.arrival)}"
}

fn read_pick(code: Str, grid: Grid) -> (Int, Dates)? {
  [name, launch, arrival] = code.split('_').list() else return none
  (try id_of(name), try read_dates(launch, arrival, grid))
}

// The slider has only the grid's own lengths, and rounding down to one of those loses no trip.
fn read_flight(text: Str) -> FlightDays? {
  FlightDays.of((try text.to_int()) / step_days * step_days)
}

fn read_budget(text: Str) -> Budget? { Budget.of(try Speed.read(text)) }

fn read_window(text: Str) -> WindowDays? { WindowDays.of(try text.to_int()) }

fn read_pass(text: Str) -> Pass? {
  hundredths = (try Speed.read(text)).units
  if hundredths % 10 == 0 { Pass.of(Tenths.units(hundredths / 10)) } else { none }
}

fn name_of(id: Int) -> Text { catalog.asteroids[id].name }

fn id_of(name: Str) -> Int? { catalog.asteroids.find_where(it => it.name == name) }
