// How far the search has got: three counts, and a dot for each asteroid in the catalog.
import ../planner
import ../search/standings { Standing }
import ./settings

const dots_across = 40

pub view Progress() {
  live tally = planner.tally
  live total = planner.survey.asteroids.size
  live grid = planner.survey.terms.grid

  <section class="progress" aria-label="Search">
    <svg viewBox="0 0 {dots_across} {@total.ceil_div(dots_across)}" aria-hidden="true">
      for standing in Standing.all { <path class="dots {standing.name}" d={dots(standing)}/> }
    </svg>
    <dl>
      <div class="in_reach"><dt>"Within reach"</dt><dd>"{@tally.in_reach}"</dd></div>
      <div class="nothing_found">
        <dt>"Nothing found in budget"</dt><dd>"{@tally.nothing_found}"</dd>
      </div>
      <div class="waiting"><dt>"Waiting to be examined"</dt><dd>"{@tally.waiting}"</dd></div>
    </dl>
    <small role="status">
      if @tally.waiting > 0 { "Trying " } else { "Tried " }
      "{@grid.size().with_commas()} pairs of dates for each of {@total} asteroids"
      if @tally.waiting > 0 { "…" } else { "." }
    </small>
  </section>
}

// A line of no length is drawn as a dot, by its round ends.
fn dots(standing: Standing) -> Text {
  asteroids = standings.with_standing(planner.survey, settings.goal, settings.budget, standing)
  asteroids.map(it => "M{it.id % dots_across}.5 {it.id / dots_across}.5h0").join("")
}
