import icons { Icon }
import site
import widgets/toasts
import widgets/tooltips
import ./planner
import ./views/detail { Detail, NoDetail }
import ./views/finalists { Finalists }
import ./views/help { Help }
import ./views/histogram { Histogram }
import ./views/progress { Progress }
import ./views/results { Results }
import ./views/settings { Settings }
import ./views/sharing { CopyLink }

const config = site.Config { base: "./" }

view Page() {
  <div class="finder dark">
    <aside>
      <header>
        <h1><Icon name={icons.orbit}/>"Reachable Asteroid Finder"</h1>
        <p>"Say what your spacecraft can afford, and see where it can go."</p>
      </header>
      <Settings><Histogram/></Settings>
      <Progress/>
      <footer><Help/><CopyLink/></footer>
    </aside>
    <main>
      if not (planner.finalists.is_empty() and planner.starred_out_of_reach.is_empty()) {
        <Finalists/>
      }
      <Results/>
    </main>
    <article id="detail" aria-label="Chosen asteroid">
      if planner.shown is some(shown) {
        <Detail key={(shown.asteroid.id, settings.grid, settings.goal)} candidate={shown}/>
      } else {
        <NoDetail/>
      }
    </article>
    <toasts.ToastList/>
    <tooltips.Tooltips/>
  </div>
}
