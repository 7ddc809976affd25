// The mission's settings, and the controls that are tied to them.
import router
import widgets/range_slider { Range }
import ../link
import ../mission {
  Budget, FlightDays, Mission, Pass, Tenths, WindowDays, fuel_percent, least_budget, least_flight,
  least_pass, month_count, month_start, most_budget, most_flight, most_pass, most_window,
}
import ../search/grid { step_days }
import ../search/speed { parking_height_km }
import ../search/transfer { Goal }
import ../wording { month_text }

// What the address held when the page was opened.
pub var opened = link.read_work(name => router.query(name))

pub var goal = @opened.mission.goal
pub var budget: Budget = @opened.mission.budget
var months = Range { low: @opened.mission.first_month, high: @opened.mission.last_month }
pub var window_days: WindowDays = @opened.mission.window_days
var longest_flight: FlightDays = @opened.mission.longest_flight

// The slider's last place, just past the greatest limit, stands for "Any".
const any_pass: Tenths = most_pass + 0.1
var pass_slider: Tenths = @opened.mission.fastest_pass else any_pass

pub live mission = Mission {
  goal: @goal,
  first_month: @months.low,
  last_month: @months.high,
  longest_flight: @longest_flight,
  budget: @budget,
  window_days: @window_days,
  fastest_pass: Pass.of(@pass_slider),
}

pub live grid = @mission.grid()
pub live terms = @mission.terms()
pub live fastest_pass = @terms.fastest_pass
pub live wants_window = @window_days > 0
pub live limits_pass = @goal == :flyby and @fastest_pass is not none

pub fn set_budget(speed: Budget) { @budget = speed }

// The children go above the budget's slider.
pub view Settings(children: view()) {
  <section class="settings" aria-label="Your mission">
    <GoalSetting/>
    <PeriodSetting/>
    <WindowSetting/>
    <FlightSetting/>
    <BudgetSetting>children()</BudgetSetting>
    if @goal == :flyby { <PassSetting/> }
  </section>
}

table goal_label(goal: Goal) -> Str {
  :flyby => "Fly past"
  :stop  => "Stop there"
}

table goal_hint(goal: Goal) -> Str {
  :flyby => "One burn, to leave Earth. You get a brief look."
  :stop  => "One burn to leave Earth, and one to match the asteroid's speed."
}

view GoalSetting() {
  <div class="setting">
    <div class="segmented" role="group" aria-label="At the asteroid">
      for choice in Goal.all {
        <button aria-pressed={choice == @goal} on.click={@goal = choice}>
          {goal_label(choice)}
        </button>
      }
    </div>
    <small>{goal_hint(@goal)}</small>
  </div>
}

view PeriodSetting() {
  live first = month_text(month_start(@months.low))
  live last = month_text(month_start(@months.high))

  <div class="setting">
    <header>
      <span>"Launch"</span>
      <output id="period">
        if @first == @last { {@first} } else { "{@first} – {@last}" }
      </output>
    </header>
    <range_slider.Slider
      aria-label="Launch period"
      low_label="First launch month"
      high_label="Last launch month"
      max={month_count - 1}
      value={edit @months}
    />
  </div>
}

view WindowSetting() {
  <div class="setting">
    <header>
      <label for="window">"Launch window"</label>
      <output id="window-days">"{@window_days} days"</output>
    </header>
    <input
      id="window"
      type="range"
      min="0"
      max={most_window}
      step={step_days}
      value={edit @window_days}
    />
  </div>
}

view FlightSetting() {
  <div class="setting">
    <header>
      <label for="flight">"Longest flight"</label>
      <output id="flight-days">"{@longest_flight} days"</output>
    </header>
    <input
      id="flight"
      type="range"
      min={least_flight}
      max={most_flight}
      step={step_days}
      value={edit @longest_flight}
    />
  </div>
}

view BudgetSetting(children: view()) {
  <div class="setting">
    <header>
      <label for="budget">"Budget for changing speed"</label>
      <output id="budget-speed">"{@budget} km/s"</output>
    </header>
    children()
    <input
      id="budget"
      type="range"
      min="{least_budget}"
      max="{most_budget}"
      step="0.01"
      value={edit @budget}
    />
    <small id="fuel">
      "From an orbit {parking_height_km} km above Earth. To spend it all, "
      "{fuel_percent(@budget)}% of your craft must be fuel."
    </small>
  </div>
}

view PassSetting() {
  live words = if @mission.fastest_pass is some(limit) { "{limit} km/s" } else { "Any" }

  <div class="setting">
    <header>
      <label for="pass">"Fastest pass"</label>
      <output id="pass-speed">{@words}</output>
    </header>
    <input
      id="pass"
      type="range"
      min="{least_pass}"
      max="{any_pass}"
      step="0.1"
      aria-valuetext={@words}
      value={edit @pass_slider}
    />
  </div>
}
