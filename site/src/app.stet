import icons { Icon }
import site
import ./views/progress { Progress }
import ./views/results { Results }
import ./views/settings { Settings }

const config = site.Config { base: "./" }

view Page() {
  <div class="finder dark">
    <aside>
      <header>
        <h1><Icon name={icons.orbit}/>"Reachable Asteroid Finder"</h1>
        <p>"Say what your spacecraft can afford, and see where it can go."</p>
      </header>
      <Settings/>
      <Progress/>
    </aside>
    <main><Results/></main>
  </div>
}
