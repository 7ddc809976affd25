// The page's state: the search for the present mission, and what it has found so far.
import router
import worker
import ./link { Work }
import ./search/catalog { Asteroid }
import ./search/entry { Entry }
import ./search/finding { Finding }
import ./search/grid { Grid }
import ./search/shortlist { Candidate }
import ./search/standings
import ./search/survey { Survey }
import ./search/terms { Terms }
import ./search/transfer { Dates, Goal }
import ./views/settings

// A worker gets about this many pairs of dates at a time, which is 30 to 60 ms of work.
const dates_a_batch = 25_000

var latest = Survey(settings.terms, catalog.asteroids)

// When the terms change, the old findings go at once, even before the search has started over.
pub live survey = if @latest.terms == settings.terms {
  @latest
} else {
  Survey(settings.terms, catalog.asteroids)
}

tested claim @survey.terms == settings.terms and @survey.asteroids.size == catalog.asteroids.size

pub live tally = standings.tally(@survey, settings.goal, settings.budget)
live listed = shortlist.shortlist(@survey, settings.goal, settings.budget)

task search {
  restart on settings.terms

  terms = settings.terms
  @latest = @latest.started_over(terms, likely_ids())

  // A slider passes many values on its way, and those aren't worth a search.
  await sleep(120ms)

  batch_size = dates_a_batch.ceil_div(terms.grid.size())
  var has_worker = true
  while not @latest.waiting().is_empty() {
    batch: List<Asteroid> = @latest.waiting()[..min(batch_size, @latest.waiting().size)]
    from_worker = if has_worker { await worker.run(() => examine_all(batch, terms)) } else { none }

    // A worker can be slow to fail, so once one won't load, the page does the rest of the search
    // itself, and pauses to draw.
    has_worker = from_worker is not none
    if not has_worker { await sleep(1ms) }
    for found in (from_worker else examine_all(batch, terms)) { @latest.record(found) }
  }
}

// The student's own asteroids are examined first, and then those that were cheapest in the last
// search, so that the top of the shortlist settles long before the search ends.
fn likely_ids() -> List<Int> {
  own = if @chosen_id is some(id) { [id] + @starred } else { @starred }
  own + shortlist.ranked(@latest, settings.goal).map(it => it.asteroid.id)
}

fn examine_all(batch: [Asteroid], terms: Terms) -> List<Finding> {
  batch.map(it => finding.examine(it, terms))
}

var chosen_id = settings.opened.chosen_id

// The asteroid that's shown in full. While the chosen one isn't listed, that's the cheapest.
pub live shown: Candidate? =
  @listed.first_where(it => it.asteroid.id == @chosen_id) else @listed.first()

pub fn choose(id: Int) {
  @chosen_id = id

  // Where style.css has only one column, the asteroid would otherwise change out of sight.
  if Window.matches_media("(width < 54rem)") { Window.scroll_to("detail") }
}

// Dates that are picked on an asteroid's chart hold only for that chart's grid and goal.
data Charts { grid: Grid, goal: Goal }

live charts = Charts { grid: settings.grid, goal: settings.goal }
var all_picks = Map.of([settings.opened.picks], picks => (@charts, picks))

// The present mission's picked dates, by the asteroid's id.
pub live picks: Map<Int, Dates> = @all_picks.get(@charts) else Map()

pub fn pick(candidate: Candidate, dates: Dates) {
  is_forgotten = entry.forgets_pick(candidate, dates, settings.terms)
  set_pick(candidate.asteroid.id, if is_forgotten { none } else { dates })
}

pub fn forget_pick(id: Int) { set_pick(id, none) }

// This chooses the asteroid too, so that a cheaper one can't take its place.
fn set_pick(id: Int, dates: Dates?) {
  @chosen_id = id
  edit own = @all_picks.get_or_insert(@charts, Map())
  if dates is some(picked) { own[id] = picked } else { own.swap_remove(id) }
}

fn with_picks(candidates: [Candidate]) -> List<Entry> {
  entry.entries(candidates, @picks, settings.terms, settings.goal, settings.budget)
}

// The shortlist, with the trips that the table and the download give.
pub live entries = with_picks(@listed)

pub var starred = settings.opened.starred

live cheapest_finalists = shortlist.finalists(@survey, settings.goal, settings.budget, @starred)
pub live finalists = with_picks(@cheapest_finalists)

pub live starred_out_of_reach =
  standings.starred_out_of_reach(@survey, settings.goal, settings.budget, @starred)

pub fn toggle_star(id: Int) {
  if @starred.has(id) { @starred.retain(it => it != id) } else { @starred.push(id) }
}

live work = Work {
  mission: settings.mission,
  starred: @starred,
  chosen_id: @chosen_id,
  picks: @picks,
}

live is_saved = router.url.ends_with("{@work.address()}")

task keep_address {
  run while not @is_saved and not rest.running

  save_address()
  rest()
}

// Some browsers refuse a page that changes its address as often as a slider moves. The pause comes
// after saving, so that a lone change is safe from a reload at once.
action rest() {
  skip if running

  await sleep(250ms)
}

pub fn save_address() { router.replace(@work.address()) }
