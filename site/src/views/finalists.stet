// A card for each finalist, so that their charts can be compared side by side.
import icons { Icon }
import ../planner
import ../search/shortlist { Candidate, leader_count }
import ../wording { day_text }
import ./chart { CardChart }
import ./star { Star }

pub view Finalists() {
  <section class="finalists" aria-label="Finalists">
    <header>
      <h2>"Finalists"</h2>
      <small>
        "The {leader_count} cheapest, and any that you star. Bright dates fit your budget."
      </small>
    </header>
    if not planner.finalists.is_empty() {
      <ul tabindex="-1">
        for finalist in planner.finalists key finalist.asteroid.id { <Card finalist={finalist}/> }
      </ul>
    }
    if not planner.starred_out_of_reach.is_empty() {
      <p class="dropped">
        "Starred, but not within reach:"
        for asteroid in planner.starred_out_of_reach {
          <span>{asteroid.name}<Star id={asteroid.id}/></span>
        }
      </p>
    }
  </section>
}

view Card(finalist: Candidate) {
  live id = finalist.asteroid.id
  live dates = finalist.transfer.dates

  <li>
    <header>
      <button
        class="plain name"
        aria-current={planner.shown?.asteroid.id == @id}
        on.click={planner.choose(@id)}
      >
        {finalist.asteroid.name}
      </button>
      <Star id={@id}/>
    </header>
    <CardChart id={@id} cheapest={@dates}/>
    <p><strong>"{finalist.cost} km/s"</strong></p>
    <p><Icon name={icons.rocket}/>{day_text(@dates.launch)}</p>
    <p><Icon name={icons.hourglass}/>"{@dates.flight_days()} days"</p>
  </li>
}
