# Reachable Asteroid Finder

This page is for students who are designing a space mission and need somewhere to go. You say when
you can launch, how long you can fly, and how much change of speed you can afford, which stands for
fuel. The page searches 480 made-up asteroids, and lists those that you can fly past or stop at.

It runs in the browser and has no server. It's written in Stet, whose pages are experimental, and it
has been tried only in Chromium.

## Running it

Run these from the project's top folder.

    stet run --watch       # serves the page at http://127.0.0.1:8080
    stet prove             # proves the claims
    stet test --scripts    # runs the tests, some of them in Chromium
    stet release           # writes the site to site/dist

## From a mission to a shortlist

1. Choose "Fly past" or "Stop there", and set the launch period, the longest flight and the budget.
   You can also ask for a launch window, which is several launch days in a row, and for a flyby
   that's slow enough to see.
2. Watch the shortlist fill in. The search is over when no asteroid is waiting to be examined.
3. Compare the finalists, which are the three cheapest and any that you star. Each has a chart of
   cost by launch and arrival, which is bright where a trip fits your budget.
4. Choose an asteroid to watch its flight. If other dates suit you better, click them on its large
   chart.
5. Press the download button above the table to get the shortlist as a CSV file. "Copy link" gives
   you an address that opens the same work.

### An example

Start the page, and open <http://127.0.0.1:8080/?goal=stop&days=720>. This mission launches in 2029,
flies for up to 720 days, and has 5.50 km/s with which to leave Earth and stop at the asteroid.

After a few seconds, the page counts 15 asteroids within reach, 465 with nothing found in budget,
and 0 waiting. These are the finalists.

| Finalist | Cost | Launch | Flight |
|-|-|-|-|
| Fenis | 4.23 km/s | 20 Jul 2029 | 550 days |
| Novide | 4.28 km/s | 10 Jul 2029 | 180 days |
| Aldo | 4.36 km/s | 10 Feb 2029 | 150 days |

The download has a line of headings and then 15 asteroids, of which this is the first.

    Fenis,Aten,Stony,120,stop,2029-07-20,2031-01-21,550,3.35,0.88,4.23,1,2029-07-20,2029-07-20,no

## What is proved, and what is only tested

Stet proves these things of the calculations behind the page, for every input on which they finish.

- Every listed trip keeps to your dates and your budget, and has passed a check that it ends within
  100 km of its asteroid. That check is made on every call.
- Of the trips that the solver proposes and the check accepts, none that you could afford is
  overlooked.
- Raising the budget never removes an asteroid.
- Asteroids that are still waiting are counted apart from those where nothing was found.

The rules below that are marked **Proved** give the exact terms, and some smaller promises. All else
is only tested. That includes the physics, that the solver proposes every orbit there is, that the
page gives the calculations the right settings, and all that it draws and downloads.
[How it's tested](#how-its-tested) says how.

## The page's rules

An asteroid's trip and cost are the ones that the search found, except under
[Picked dates](#picked-dates).

### What it calculates

- A trip starts in a circular orbit 300 km above Earth, which takes 3.2 km/s just to leave. Flying
  past is that one burn, and stopping adds the speed at arrival. Each is rounded up to 0.01 km/s.
- The search tries a grid of dates. It has a launch on every tenth day of the calendar, and flights
  from 30 days up, in tens. Launches can be from 2028 to 2037, flights up to 720 days, and budgets
  from 3 to 12 km/s.
- Only the sun pulls on the craft. It goes the way that Earth does, and makes no burn on the way. So
  "nothing found" doesn't mean that no trip exists.
- A pair of dates has one path of less than a lap of the sun, and two more for each number of full
  laps that there's time for.
- The fastest pass runs from 0.5 to 15.0 km/s, and then to "Any", which is usual. Its slider is
  there only for flying past. Stopping ignores the limit, but remembers it.
- **Proved:** The trip on a pair of dates is the cheapest path that counts, so the two goals may
  take different ones. A path fails to count only when flying past faster than the limit. Of two
  that cost the same, the slower arrival wins, and then fewer laps. Speeds are compared after
  rounding, as the page shows them. If no path counts, looking up the dates gives the cheapest of
  them all.
- The launch window runs from 0 days, which is usual, to 60. A window of 20 days is three of the
  grid's launch days in a row, and a window of 0 is one.
- **Proved:** A window is as long as was asked for, lies inside the launch period, and has a trip on
  every day. That's the day's cheapest, with its own arrival, and of two that cost the same, the
  shorter. The craft is fueled for the window's worst trip: the dearest, then the longest, then the
  latest to launch. An asteroid is listed by the window whose worst trip is best, or the earlier of
  two that share it, and that is the asteroid's trip. So with a window of 0, its trip is the
  cheapest of all, then the shortest, then the earliest.
- **Proved:** On every day of a listed window, the trip takes no longer than allowed, isn't too
  fast, and costs no more than the asteroid is listed for, which is within the budget. It ends
  within the tolerance of 100 km, however many laps it takes. Its cost and its laps come from that
  same flight, which is the very one that looking up its dates gives for the figures and the map.
  The distance is checked on every call, by flying the solver's proposal forward, and what's proved
  is that no trip can skip the check. That the forward flight, the orbits, and the formulas for laps
  and for leaving Earth are right is only tested.
- **Proved:** An examined asteroid is left off only if every window of the launch period has a day
  on which every path that the solver proposes, for every length of flight, is over the budget, is
  too fast or is refused by the check. That the solver proposes every orbit, with any number of
  laps, and that the check refuses none of them, is only tested.

### The search and the shortlist

- The shortlist fills in as the search goes. A new budget or goal applies at once. New dates, a new
  window or a new fastest pass start a new search, and nothing from the old one is shown meanwhile.
- If the launch period has too few of the grid's days for the window, nothing is listed, and the
  page says so.
- **Proved:** The shortlist is in order of cost, then of the shorter flight, and then of the
  catalog. It has no asteroid twice.
- **Proved:** Raising the budget removes no asteroid from the shortlist or from the finalists. It
  only adds to the shortlist's end, and changes no cost that the search found.
- **Proved:** A faster pass, a shorter window, a longer launch period or a longer flight removes
  nothing from the shortlist. An asteroid that was listed is back as soon as it has been examined
  again, and costs no more. That the search gets to every asteroid is only tested.
- **Proved:** Each asteroid is counted once: as within reach if it's on the shortlist, as waiting if
  it hasn't been examined, and otherwise as nothing found. The dots match the counts. A result for
  other dates, another window or another fastest pass is never counted, and none is counted twice.

### The finalists and the table

- **Proved:** The finalists are just the shortlist's first three and its starred asteroids, each
  once, with the trips that the shortlist gives them. "Starred, but not within reach" has just the
  starred ones for which nothing was found.
- That list shows below the cards, even if there are no finalists. There's no limit on stars. Cards
  that don't fit are counted above their row, as in "2 more", and pressing that brings in the next.
- **Proved:** The table is given every listed asteroid, in order of the cost that it shows and then
  of the shorter flight. Its own sorting, searching and filtering are only tested. They change
  neither the counts, the finalists nor the download.
- When flying past, the cards and the table give the passing speed. With a window, they give its
  first and last day, without the year, which the launch beside them has.
- A narrow table drops what an asteroid is made of, and then its size, but no other column. With a
  window, it drops them sooner.
- Choose any listed asteroid to watch its flight. The map frames the craft's path, so an asteroid
  that starts far away comes into view on the way. With a window, each of its days is listed too.

### The charts

- **Proved:** Each cell has the shade of the trip on its own dates. Every trip on the grid has a
  cell, and no other cell is drawn. A cell has one of the eight bright shades just if its trip is
  within the budget and isn't too fast. Dates that are too fast have a shade of their own, whatever
  they cost, and among the rest, a dearer trip is never brighter. Where the cells land on the
  screen, the axes' labels and the cost at which the shades start are only tested.
- Dates that are too fast are hatched. Their figures give the cheapest path, and say that it's too
  fast. A bracket takes in a window's days, but the cells keep their colors.
- Every trip that fits shows bright within two pixels of its place, on the large chart and on a card
  that has its dates. Where cells are smaller than two pixels, a bright one covers its neighbors,
  hatched ones too, but nothing is bright more than two pixels from the cell of a trip that fits. So
  at the edge of a patch, the figures may give a trip that doesn't. Where a ring or the bracket
  crosses bright cells, they show through it as fine dots.
- **Proved:** A card has 37 of the period's launch days, or all if there are fewer, with every
  length of flight. They include each one that's within 18 steps of its trip's, so they slide along
  at either end of the period.
- A card labels both axes, and names the first and last launch month that it shows. The large chart
  shows the whole period, and its choice of "Days in flight" for the side applies to the cards too.
- Pointing at the large chart shows that trip's figures, and picks nothing. The figures follow the
  mouse, also when the chart scrolls under it.
- Pointing at the chart or clicking it never moves it, at any width from 320 pixels up. So in a
  narrow window, the figures keep room for their longest words.

### Picked dates

- **To pick dates,** click or tap the large chart, use the arrow keys on it, or choose one of a
  window's days. A click picks the trip that the figures are giving, at any window size, display
  scale or scroll position, and a tap picks the cell that it lands on. On the chart's blank part,
  both pick the nearest dates on that launch day. Letting go of the mouse off the chart picks
  nothing, and an arrow with Alt, Ctrl or Meta held is left to the browser. Picking dates also
  chooses that asteroid.
- **Proved:** Dates that are picked on a chart, or typed into the address, are ones that the mission
  allows.
- **Proved:** An asteroid's row, its card and its line in the download give the same trip. The
  picked trip stands in for the search's just if the launch window is 0, and the pick is on the
  grid, within the budget, not too fast and not the cheapest trip itself. Its window is then its
  launch day. So whatever is picked, the trip that's given keeps to the tolerance, the budget, the
  launch period, the longest flight and the fastest pass, and costs what it says. Picking adds,
  drops and moves no asteroid, among the finalists or in the download.
- **A pick that stands in** is marked "Your dates" in its row and on its card, whose chart rings it
  in orange. The table sorts by the figures that it shows, so a row can move, as it can when a new
  budget lets a pick in. The counts and the budget's bars still go by the search's trips.
- **A pick that's kept out** is remembered, and stands in as soon as the settings allow. If there's
  no window, a note below the figures says when it's too fast or over budget, and of one that's
  both, only that it's too fast. The choice of reason is proved, and the note is only tested. It
  shows only for the chosen asteroid, and no row, card or line tells of such a pick.
- **Each chart has its own pick,** so several asteroids can have one. It outlasts a new budget,
  window or fastest pass. Another goal, launch period or longest flight starts without it, and going
  back to those settings brings it back, unless the page has been reloaded meanwhile.
- **A pick is lost, with no undo,** when another replaces it, even by a click on the chart's blank
  part or a look through a window's days. "Back to the cheapest" forgets it, and so does picking the
  cheapest trip's own dates when there's no window. "Back to the worst trip" forgets it too, though
  it isn't in use while there's a window.

### The address and the download

- The address keeps the mission, the stars, the chosen asteroid and that mission's picks, so a link
  shares them. The chosen asteroid's dates are `launch` and `arrival`, and the others' are in
  `picks`. It has `window=20` and `pass=3.0` only when they aren't usual, and a value that the
  control doesn't offer gets the usual one. It leaves out the chart's choice of side, and the
  table's order and filters.
- A change is saved in the address at once, or within a quarter of a second if it closely follows
  another. A reload within that time can lose it.
- The download is the whole shortlist as CSV, and is offered once the search is over. Its last
  columns are a trip's full laps, the days on which its window opens and closes, and "Picked", which
  says yes or no.

### Limits

- The mission that the page opens with takes two to four seconds to search. The largest takes from
  20 to 70, depending on the machine, and there 140 stars hold up a change of goal for one or two.
- If the search's worker won't load, the page searches by itself. But each search first waits for as
  long as the browser takes to give up on the worker, so a stalled request leaves the page at "Still
  looking".
- Print and high-contrast colors aren't catered for. In both, the counts lose their colored keys, so
  nothing says which dots are which. In high contrast, the chart's scale is blank too.

## How it's tested

- The physics is compared with step-by-step integration of Newton's law, with Hohmann's transfer and
  with Perseverance's launch to Mars. For launches in 2029, with 450 days and with 720, both of
  every asteroid's best transfers are integrated, and arrive within the tolerance. So do those of
  generated missions, on every day of their windows.
- To see that no path is lost, a test solves all 12 million pairs of dates that the page can ask for
  (480 asteroids, 365 launch days and 70 lengths of flight). Each has one path of less than a lap,
  and two for each number of laps up to the most that's found. That no greater number would fit is
  compared with the reference on 168,000 of those pairs, and on generated missions.
- The costs and the windows are compared with a slow reference, which has its own ephemeris, solver
  and grid. The tests' expected costs are its answers or the owner's, and the top of
  site/src/reference.tests shows how to print them. It follows this README, so it can't show that
  the rules themselves are good ones.
- Tests turn every launch period's months into the grid's days, and the slider's tenths of a km/s
  into the search's limit. They draw generated trips with all of their laps and no visible corner.
- Page tests read back the counts, the dots, the table, the charts, the map and the download. After
  random steps, two compare the page with the reference, one of them with picks, and a third checks
  that the address keeps the work through a reload and in another browser. After each event, a
  `tested claim` checks that the search is for the present dates, window and fastest pass.
- Tests in Chromium point, click and tap at random window sizes, display scales and scroll
  positions. At a dozen widths, they check that the chart holds still. On screens of several sizes,
  they measure the table, the badges, the cards, the rings, a window's days and the controls.
- Scripts try the built page in Chromium: the search with and without its worker, the largest
  mission, a pen, the browser's arrow shortcuts, and that the map keeps clear of its controls. Two
  of them compare screenshots with the trips that fit, for random windows and budgets, both choices
  of side and five display scales.
- One test reads the style sheet, and checks that each of a chart's bands is darker than the last,
  with a clear step at the budget. Nothing checks the page's other colors.

## The code

| In site/src | What it has |
|-|-|
| space/ | Orbits, the Lambert solver, and the forward flight that checks it |
| search/ | Transfers, the grid, launch windows, the survey, the shortlist and the counts, with the main claims. entry.stet decides what becomes of a pick |
| pictures/ | The geometry of the charts and the map |
| mission.stet, link.stet, report.stet | What's asked for, its address, and the CSV |
| wording.stet | How dates and sizes are written |
| planner.stet | The search task, its results, the stars and the picks. views/settings.stet holds the mission |
| app.stet, views/ | The page and its views. A view's styles are beside it, and site/style.css has the columns and the shared colors |
| views/chart.stet, card_chart.stet | The large chart and a card's. Both draw with shades.stet and ring.stet, and chart_input.stet works the large one |
| testing/ | Helpers for tests, and no tests: sample missions, and steps and questions for the page, its charts and its SVG paths |
| reference.tests | The slow reference |

A module's tests are in the .tests file of the same name. A view's page tests are beside it too,
though stars and rings are tested with the finalists and the charts. app.tests follows a mission
through several views, planner.tests compares the page with the reference, and layout.tests checks
that the page fits and the chart holds still. The scripts in test/ try the built page, and
proofs/found/ keeps the proofs that took a long search.

Some code looks like a copy of what it checks: reference.tests, space/newton.tests, the forward
flight in space/coast.stet, and spec functions such as `gives`, `explains`, `standing_at`,
`outlines` and `beats`. Keep each apart, or one slip would change both.

The page uses Stet's look, data table, range slider, dialog, toasts, tooltips and icons. It leaves
out extra/zoomable, since the map frames each trip itself and pointing at the chart picks dates;
extra/panes, since the columns rearrange by the window's width; and tabs, since the two switches
change a setting and not a panel. A window's days are a list of buttons and not a data table, since
they're there to be chosen, and have only one order.
