// Steps and questions that the page tests share. Their expected figures come from
// reference.tests, which has its own ephemeris and its own Lambert solver.
import test_tabs { BrowserTab, becomes_true, css, open_tab }
import ./testing/paths { cells_in }
import ./wording { day_text }

// How many are within reach, how many had nothing found, and how many are waiting.
pub fn counts(tab: BrowserTab) -> List<Int> {
  tab.texts(css(".progress dd")).map(it => it.to_int() else panic("a count is a number"))
}

pub fn finish_search(tab: BrowserTab) { expect becomes_true(30s, () => counts(tab)[2] == 0) }

pub fn set_budget(tab: BrowserTab, speed: Str) { tab.type("Budget for changing speed", speed) }

pub fn set_window(tab: BrowserTab, days: Int) { tab.type("Launch window", "{days}") }

// The slider's last place, 15.1, is "Any".
pub fn set_pass(tab: BrowserTab, speed: Str) { tab.type("Fastest pass", speed) }

// A mission that's quick to search, with launches in March and April 2030.
pub fn set_spring_mission(tab: BrowserTab) {
  tab.type("Last launch month", "27")
  tab.type("First launch month", "26")
  tab.type("Longest flight", "200")
  set_budget(tab, "8")
}

pub fn open_spring_mission() -> BrowserTab {
  tab = open_tab("/")
  set_spring_mission(tab)
  finish_search(tab)
  tab
}

pub fn open_mission(query: Str) -> BrowserTab {
  tab = open_tab("/?{query}")
  tab.set_frame_rate(4)
  finish_search(tab)
  tab
}

// The asteroids in the shortlist's table, from the top.
pub fn names(tab: BrowserTab) -> List<Text> { tab.texts(css(".results .row-link")) }

pub fn choose(tab: BrowserTab, name: Str) { tab.click(css(".results .row-link", text: name)) }

pub fn shown_name(tab: BrowserTab) -> Text { tab.texts(css("#detail h2")).join("") }

// The trip's launch, its arrival and its total.
pub fn figures(tab: BrowserTab) -> List<Text> { tab.texts(css(".trip dl > div")) }

// The cells of a chart that are in the bright bands, each as its column and its row from the top.
pub fn bright_cells(tab: BrowserTab, chart: Str) -> List<(Int, Int)> {
  var cells = List<(Int, Int)>()
  for band in 0..8 {
    path = tab.attribute(css("{chart} path.band-{band}"), "d") else panic("a band has a path")
    cells.append(cells_in(path))
  }

  cells.sorted()
}

// The grid's day, from 2028 to 2039, that's written like this.
pub fn day_of(text: Str) -> Int {
  List.filled_by(440, step => 21_180 + step * 10).first_where(it => day_text(it) == text)
    else panic("it's on the grid")
}

// The launch and the arrival that are marked on the large chart.
pub fn ringed(tab: BrowserTab) -> (Int, Int) {
  words = tab.attribute("Dates on the cost chart", "aria-valuetext") else ""
  (launch, arrival) = words.replace("Launch ", "").cut_text(", arrive ")
  (day_of(launch), day_of(arrival else ""))
}

// The lines of a new download.
pub fn download(tab: BrowserTab) -> List<Text> {
  tab.click("Download the shortlist")
  files = tab.downloads()
  files[files.size - 1].text().lines().map(it => copy it)
}

// An asteroid's line in the download, from its goal on.
pub fn line(tab: BrowserTab, name: Str) -> Text {
  whole = download(tab).first_where(it => it.starts_with("{name},")) else panic("it's listed")
  whole.split(',').list()[4..].join(",")
}

// A row's figures, from its launch on.
pub fn row(tab: BrowserTab, name: Str) -> Text {
  tab.texts(css("tr:has([aria-label='Star {name}']) td:nth-child(n + 4)")).join(" ").trim()
}
