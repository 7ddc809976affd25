// What the page calculates, and what it leaves out.
import icons { Icon }
import widgets/dialog
import ../search/grid { shortest_flight, step_days }
import ../search/speed { parking_height_km }
import ../search/transfer { tolerance_km }
import ./histogram { bar_width }

pub view Help() {
  var is_open = false

  <button class="ghost small" on.click={@is_open = true}>
    <Icon name={icons.info}/>"How it works"
  </button>
  if @is_open {
    <dialog.Dialog aria-label="How it works" on.close={@is_open = false}>
      <header>
        <h2>"How it works"</h2>
        <button class="ghost icon" aria-label="Close" on.click={@is_open = false}>
          <Icon name={icons.x}/>
        </button>
      </header>
      <Explanation/>
    </dialog.Dialog>
  }
}

view Explanation() {
  <h3>"The search"</h3>
  <p>
    "The page tries a launch every {step_days} days, and flights from {shortest_flight} days up in "
    "steps of {step_days}. For each pair of dates, it finds every orbit that joins Earth to the "
    "asteroid, going the way that Earth does, with any number of full laps of the sun. It then "
    "flies each forward by another method, and keeps it only if it ends within {tolerance_km} km "
    "of the asteroid."
  </p>
  <h3>"The cost"</h3>
  <p>
    "Your craft starts in a circular orbit {parking_height_km} km above Earth, and needs 3.2 km/s "
    "just to escape. Flying past takes that one burn. Stopping takes a second, as large as the "
    "speed at which you would have passed. Each is rounded up to 0.01 km/s. The share of fuel is "
    "for an engine whose exhaust leaves at 3.2 km/s. The trip on a pair of dates is the cheapest "
    "orbit for your goal, so flying past and stopping may take different ones. Of two that cost "
    "the same, the slower arrival wins, and then fewer laps."
  </p>
  <p>
    "Each bar over the budget's slider counts the asteroids that cost that much to reach, in steps "
    "of {bar_width} km/s. The lit ones are within your budget."
  </p>
  <h3>"The launch window"</h3>
  <p>
    "Launches slip, so you can ask for several launch days in a row, all inside your launch period. "
    "A window of {2 * step_days} days is three of them. Each day takes its own best trip, with its "
    "own arrival, and a window needs a trip on every day. Your craft is fueled for the worst of "
    "those: the dearest, then the longest, then the latest to launch. An asteroid is listed by the "
    "window whose worst trip is best, or the earlier of two that share it, and costs what that "
    "trip does. A window of 0 days is a single launch, on the best dates of all."
  </p>
  <h3>"The fastest pass"</h3>
  <p>
    "A camera sees little of an asteroid that goes by too quickly. When flying past, an orbit counts "
    "only if its passing speed, as shown, is within your limit, even if a faster one is cheaper. "
    "Dates on which none counts are hatched on the charts, and picking them shows the cheapest "
    "one that's too fast. Stopping ignores the limit, but remembers it."
  </p>
  <h3>"The chart"</h3>
  <p>
    "Each cell is one pair of dates, colored by its own trip. The white ring is the trip that puts "
    "the asteroid in reach, and a bracket takes in its window's days. A large bright patch "
    "forgives a late launch. A dark seam is where a trip goes half way around the sun, and would "
    "have to tilt steeply to reach an asteroid above or below Earth's path. A finalist's card shows "
    "up to a year of launches around its ring, and the large chart shows your whole launch period."
  </p>
  <h3>"Your own dates"</h3>
  <p>
    "Click the large chart, or use the arrow keys on it, to pick a trip that suits you better. It "
    "takes the cheapest trip's place in the table, on the card and in the download, and is marked "
    "“Your dates”, with an orange ring. You can pick a trip for each asteroid, and a reload or a "
    "link keeps them all. Another goal, launch period or longest flight starts without them. “Back "
    "to the cheapest” undoes a pick. The finalists, the download's order, the counts and the bars "
    "still go by each asteroid's cheapest trip."
  </p>
  <p>
    "A pick isn't listed while it's over your budget or too fast, or while you ask for a launch "
    "window, whose worst trip stands. It's remembered until it fits."
  </p>
  <h3>"“Nothing found” isn't “impossible”"</h3>
  <p>
    "There may be a cheaper trip between the grid's dates, or one that steers on the way or swings "
    "past a planet. Only the sun pulls on the craft in flight, and the asteroids are all made up."
  </p>
}
