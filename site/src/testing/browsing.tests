// Steps and questions that the page tests share. Those about the charts are in charts.tests.
//
// The page tests' expected figures aren't read off the page. They were given by its owner, or come
// from ../reference.tests, which has its own ephemeris and its own Lambert solver.
import test_tabs { BrowserTab, becomes_true, css, open_tab }
import ./samples { spring_mission }

// Fenis with 720 days, and its trip of 250 days picked, as the page writes that in the address.
pub const fenis_picked = "goal=stop&from=2029-01&to=2029-12&days=720&budget=5.50&stars=&show=Fenis&launch=2029-07-20&arrival=2030-03-27"

// How many are within reach, how many had nothing found, and how many are waiting.
pub fn counts(tab: BrowserTab) -> List<Int> {
  tab.texts(css(".progress dd")).map(it => it.to_int() else panic("a count is a number"))
}

pub fn finish_search(tab: BrowserTab) { expect becomes_true(30s, () => counts(tab)[2] == 0) }

pub fn set_budget(tab: BrowserTab, speed: Str) { tab.type("Budget for changing speed", speed) }

pub fn set_window(tab: BrowserTab, days: Int) { tab.type("Launch window", "{days}") }

// The slider's last place, 15.1, is "Any".
pub fn set_pass(tab: BrowserTab, speed: Str) { tab.type("Fastest pass", speed) }

pub fn set_spring_mission(tab: BrowserTab) {
  tab.type("Last launch month", "{spring_mission.last_month}")
  tab.type("First launch month", "{spring_mission.first_month}")
  tab.type("Longest flight", "{spring_mission.longest_flight}")
  set_budget(tab, "{spring_mission.budget}")
}

pub fn open_spring_mission() -> BrowserTab {
  tab = open_tab("/")
  set_spring_mission(tab)
  finish_search(tab)
  tab
}

pub fn open_mission(query: Str, browser: Str = "tab") -> BrowserTab {
  tab = open_tab("/?{query}", browser: browser)
  tab.set_frame_rate(4)
  finish_search(tab)
  tab
}

// Copies the tab's link, and opens it in another browser.
pub fn send_to_a_friend(tab: BrowserTab) -> BrowserTab {
  tab.click("Copy link")
  open_mission((tab.copied() else "").cut('?').1 else "", browser: "friend")
}

// The asteroids in the shortlist's table, from the top.
pub fn names(tab: BrowserTab) -> List<Text> { tab.texts(css(".results .row-link")) }

pub fn choose(tab: BrowserTab, name: Str) { tab.click(css(".results .row-link", text: name)) }

pub fn shown_name(tab: BrowserTab) -> Text { tab.texts(css("#detail h2")).join("") }

// The trip's launch, its arrival and its total.
pub fn figures(tab: BrowserTab) -> List<Text> { tab.texts(css(".trip dl > div")) }

// Why the shown asteroid's pick isn't listed, if the page says.
pub fn note(tab: BrowserTab) -> Text { tab.texts(css(".pick-note")).join("") }

pub fn finalists(tab: BrowserTab) -> List<Text> { tab.texts(css(".finalists .name")) }

// A card's figures.
pub fn card(tab: BrowserTab, name: Str) -> Text {
  tab.texts(css(".finalists li:has([aria-label='Star {name}']) p")).join(", ")
}

// The lines of a new download.
pub fn download(tab: BrowserTab) -> List<Text> {
  tab.click("Download the shortlist")
  files = tab.downloads()
  files[files.size - 1].text().lines().map(it => copy it)
}

// An asteroid's line in the download, from its goal on.
pub fn line(tab: BrowserTab, name: Str) -> Text {
  whole = download(tab).first_where(it => it.starts_with("{name},")) else panic("it's listed")
  whole.split(',').list()[4..].join(",")
}

// A row's figures, from its launch on.
pub fn row(tab: BrowserTab, name: Str) -> Text {
  tab.texts(css("tr:has([aria-label='Star {name}']) td:nth-child(n + 4)")).join(" ").trim()
}

// Fenis is examined first, so there's no need to wait for the rest.
pub fn open_fenis(width: Int, height: Int, scale: F64 = 1.0) -> BrowserTab {
  tab = open_tab("/?goal=stop&days=720&show=Fenis")
  tab.resize(width, height, pixel_ratio: scale)
  expect becomes_true(1s, () => shown_name(tab) == "Fenis")
  tab
}

// The shortlist's names, each with its cost.
pub fn costs(tab: BrowserTab) -> List<Text> {
  tab.texts(css(".results tbody :is(.row-link, strong)")).chunks(2).map(it => it.join(" "))
}

// What the figures are headed with.
pub fn heading(tab: BrowserTab) -> Text { tab.texts(css(".trip h3")).join("") }
