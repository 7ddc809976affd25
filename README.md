# Reachable Asteroid Finder

A page for students who are designing a mission. Set a launch period, a longest flight and a budget
for changing speed, and it searches 480 made-up asteroids for the ones that you can fly past, or
stop at. You can also ask for a launch window, and for a pass that's slow enough to see. It's
written in Stet, whose pages are experimental, and has been tried only in Chromium.

    stet run --watch       # serves it at http://127.0.0.1:8080
    stet prove             # proves the claims
    stet test --scripts    # runs the tests, some of them in Chromium
    stet release           # writes the site to site/dist

- **The shortlist** fills in as the search goes. A new budget or goal applies at once. New dates,
  a new window or a new fastest pass start a new search, and nothing from the old one is shown
  meanwhile. Here the first mission took under two seconds, and the largest took about 30.
- **Fastest pass** runs from 0.5 to 15.0 km/s, and then "Any", which is usual. It's shown for flying
  past, where the cards and the table give the passing speed. Stopping ignores it, but remembers it.
  Dates on which every path is too fast are hatched on the charts, whatever they cost. Picking them
  shows their cheapest path, and says that it's too fast.
- **Launch window** runs from 0 days, which is usual, to 60. Above 0, an asteroid's trip and cost
  are those of its window's worst trip, all over the page. The table and the cards give the window's
  first and last day, and the charts bracket its days, but keep their colors. The chosen asteroid
  lists each day, and choosing one picks its dates, which replaces an earlier pick. If the launch
  period has too few of the grid's days for the window, nothing is listed, and the page says so.
- **The finalists** are the three cheapest, and any that you star. Each has a chart of cost by
  departure and arrival, which is bright where a trip fits the budget. A starred asteroid that has
  been examined and isn't within reach is named below them, even if there are no finalists. There's
  no limit on stars, though on the largest mission 140 of them hold up a change of goal for about
  two seconds. Cards that don't fit are counted above their row, as in "2 more", which brings in the
  next.
- **Every trip that fits shows bright,** on the large chart and on a card that has its dates, within
  two pixels of its place. Where cells are smaller than two pixels, a bright one covers its
  neighbors, hatched ones too, but nothing is bright more than two pixels from the cell of a trip
  that fits. So at the edge of a patch, the figures may give a trip that doesn't. Where a ring or
  the bracket crosses bright cells, they show through it as fine dots.
- **A finalist's card** shows at most 37 launch days: that of the trip that it gives and 18 on each
  side, slid along to stay within the launch period. It labels both axes, and names the first and
  last launch month that it shows. The large chart shows the whole period, and its choice of "Days
  in flight" for the side applies to the cards too.
- **The table** gives a window's days without their year, which the launch beside them has. With a
  window, a narrow table drops what an asteroid is made of, and its size, sooner.
- **Choose any listed asteroid** to watch its flight. The map frames the craft's path, so an
  asteroid that starts far away comes into view on the way. Point at its chart, or use the arrow
  keys, to try other dates. An arrow with Alt, Ctrl or Meta held is left to the browser. Picking
  dates chooses that asteroid. They belong to that chart, so another asteroid, goal, launch period
  or longest flight starts without them. They outlast a new budget, window or fastest pass.
- **A click picks the trip that the figures are giving,** at any window size, display scale or
  scroll position. They follow the mouse, also when the chart scrolls under it. A tap picks the cell
  that it lands on. On the chart's blank part, both pick the nearest dates on that launch day.
- **Pointing at the chart or clicking it never moves it,** at any width from 320 pixels up. So in a
  narrow window, the figures keep room for their longest words.
- **A picked trip stands in for the cheapest** in its asteroid's row, on its card and in the
  download, and several asteroids can have one. The row and the card are marked "Your dates", the
  card's chart rings that trip, and the table sorts by the figures that it shows. Pointing changes
  none of this. "Back to the cheapest", or picking the cheapest trip's own dates, forgets the pick.
  Which asteroids are listed, the finalists and their order, the download's order, the counts and
  the budget's bars all still go by the cheapest trips.
- **A picked trip doesn't stand in** while it's over the budget or too fast, and the page says so
  below its figures. Nor does it with a launch window above 0. It's remembered, and stands in as
  soon as the settings allow.
- **The address** keeps the mission, the stars, the chosen asteroid and all of the dates picked for
  that mission, so a link shares them. The chosen asteroid's are `launch` and `arrival`, and the
  others' are in `picks`. It has `window=20` and `pass=3.0` only when they aren't usual, and a value
  that the control doesn't offer gets the usual one. It leaves out dates picked for another goal,
  launch period or longest flight, the chart's choice of axis, and the table's order and filters.
- **The download** is the shortlist as CSV. Its last columns are a trip's full laps, the days on
  which its window opens and closes, and "Picked", which says yes or no. A picked trip's window is
  its launch day.
- **Print and high-contrast colors** aren't catered for.

## What it calculates

The brief leaves these open. The owner has settled the laps, the grid's step, the fastest pass and
the window, and the rest are this page's choices.

- A trip starts in a circular orbit 300 km above Earth, which takes 3.2 km/s just to leave. Flying
  past is that one burn, and stopping adds the speed at arrival. Each is rounded up to 0.01 km/s.
- The tolerance is 100 km.
- The grid has a launch on every tenth day of the calendar, and flights from 30 days up, in tens.
  Launches can be from 2028 to 2037, flights up to 720 days, and budgets from 3 to 12 km/s.
- Only the sun pulls on the craft. It goes the way that Earth does, and makes no burn on the way. So
  "nothing found" doesn't mean that no trip exists.
- A pair of dates has one path of less than a lap of the sun, and two more for each number of full
  laps that there's time for. The trip on those dates is the cheapest path for the goal, so the two
  goals may take different ones. Of two that cost the same, the slower arrival wins, by the rounded
  speed that the page shows, and then fewer laps.
- When flying past, a path counts only if its passing speed, as shown, is within the fastest pass.
  The trip on a pair of dates is the best path that counts, even if a faster one is cheaper.
- Of two trips on different dates that cost the same, the shorter flight wins. If they tie on that
  too, the earlier launch is an asteroid's trip, and the shortlist keeps the catalog's order.
- A window of 20 days is three of the grid's launch days in a row, all inside the launch period.
  Each takes that day's best trip, with its own arrival, and a window needs a trip on every day.
- The craft is fueled for the window's worst trip: the dearest, then the longest, then the latest to
  launch. An asteroid's window is the one whose worst trip is best, and of two that share that trip,
  the earlier. A window of 0 is one launch day, so its trip is the cheapest of all.

## The rules, and how they're kept

### Proved

These rules are proved of the calculations behind the page's lists, counts and charts, whenever
those finish. The rest is only tested: that the page gives them the right settings and picks, and
that it shows and downloads their answers correctly. Unless a rule speaks of picks, an asteroid's
trip and cost are the ones that the search found.

- **On every launch day of a listed asteroid's window, a transfer meets it within the tolerance, the
  budget and, when flying past, the fastest pass.** The window is as long as was asked for. Each
  transfer leaves Earth in the launch period, takes no longer than allowed, costs no more than the
  asteroid is listed for, and ends within 100 km of it, however many laps it takes. Its cost and its
  laps come from that same flight, which is the very one that looking up its dates gives for the
  figures and the map. The distance is checked on every call, by flying the solver's proposal
  forward, and what's proved is that no transfer can skip the check. That the forward flight, the
  orbits, and the formulas for laps and for leaving Earth are right is only tested.
- **No affordable window that the solver finds is overlooked.** An examined asteroid is left off
  only if every window of the launch period has a day on which every path that the solver proposes,
  for every length of flight, is over the budget, is too fast or is refused by the check. That the
  solver proposes every orbit there is, with any number of laps, and that the check refuses none of
  them, is only tested.
- **On one pair of dates, the cheapest path that counts is the trip.** Of two that cost the same,
  the slower arrival wins, and then fewer laps. A path fails to count only when flying past faster
  than the limit. If none counts, looking up the dates gives the cheapest of them all.
- **Each day of a window has that day's cheapest trip,** and of two that cost the same, the shorter.
  The asteroid's trip is the worst of those: the dearest, then the longest, then the latest to
  launch. No other window has a better worst trip, and no earlier one has as good a one.
- **The shortlist is in order of cost, and then of the shorter flight.** It has no asteroid twice,
  and puts any that still tie in the catalog's order.
- **The finalists are just the shortlist's first three and its starred asteroids,** each once, with
  the trips that the shortlist gives them.
- **Raising the budget never removes an asteroid,** from the shortlist or from the finalists. It
  only adds to the shortlist's end, and changes no cost that the search found. A row's figures and
  its place in the table can still change, when the new budget lets a picked trip in.
- **A faster pass, a shorter window, a longer launch period or a longer flight removes nothing from
  the shortlist.** An asteroid that was listed is back as soon as it has been examined again, and
  costs no more. That the search gets to every asteroid is only tested.
- **Asteroids that are waiting are counted apart from those where nothing was found.** Each asteroid
  in the search is counted once: as within reach if it's on the shortlist, as waiting if it hasn't
  been examined, and otherwise as nothing found. The dots match the counts. "Starred, but not within
  reach" has just the starred ones for which nothing was found. A result for other dates, another
  window or another fastest pass is never counted, and no result is counted twice.
- **An asteroid's row, its card and its line in the download give the same trip.** That's the picked
  trip, marked, if the launch window is 0 and the pick is on the grid, within the budget, not too
  fast and not the cheapest trip itself. Its window is then its launch day. Otherwise it's the
  search's trip, unmarked. The table is given every listed asteroid, in order of the cost that it
  shows and then of the shorter flight. The table's own sorting and searching are only tested.
- **Picking dates adds, drops and moves no asteroid,** among the finalists or in the download.
- **Whatever is picked, the trip in a row, a card or a line meets its asteroid within the tolerance,
  the budget, the launch period, the longest flight and the fastest pass,** and costs what it says.
- **Each cell of a chart has the shade of the trip on its own dates.** Every trip on the grid has a
  cell, and no other cell is drawn. A cell has one of the eight bright shades just if its trip is
  within the budget and isn't too fast. Dates that are too fast have a shade of their own, and among
  the rest, a dearer trip is never brighter. Where the cells land on the screen and which cover
  their neighbors, the axes' labels, the window's bracket and the cost at which the shades start
  are only tested.
- **Dates that are picked on a chart, or typed into the address, are ones that the mission allows.**
  That a click picks the trip that's shown is only tested.
- **A card has 37 of the period's launch days, or all if there are fewer,** with every length of
  flight. They include each one that's within 18 steps of its trip's. The months that it names are
  only tested.

### Only tested

- The physics, against step-by-step integration of Newton's law, Hohmann's transfer and
  Perseverance's launch to Mars. For launches in 2029, with 450 days and with 720, both of every
  asteroid's best transfers are integrated, and arrive within the tolerance. So do those of
  generated missions, on every day of their windows.
- That no path is lost. On all 12 million pairs of dates that the page can ask for (480 asteroids,
  365 launch days and 70 lengths of flight), there's one path of less than a lap, and two for each
  number of laps up to the most that's found. That no greater number would fit is compared with the
  reference on 168,000 of those pairs, spread over every asteroid, and on generated missions.
- The costs and the windows, against a slow reference with its own ephemeris, solver and grid. The
  tests' expected costs are its answers or the owner's, and the top of site/src/reference.tests
  shows how to print them. It follows this README, so it can't show that the choices above are good.
- Turning months into the grid's days, for every launch period, and the slider's tenths of a km/s
  into the search's limit.
- All that the page draws and does. Page tests read back the counts, the dots, the table, the
  charts, the map and the download, and two compare the page with the reference after random steps,
  one of them with picks. After each event in those tests, a `tested claim` checks that the search
  is for the present dates, window and fastest pass.
- That a pick is kept for its own chart and no other, and that pointing picks nothing.
- In Chromium, at random window sizes, display scales and scroll positions: that the figures give
  the cell under the mouse, that a click picks what they gave, and that a tap picks its own cell.
  At a dozen widths, that pointing and clicking move no part of the page.
- That the address keeps the work, through a reload and in another browser, after random steps. A
  change is saved at once, or within a quarter of a second if it closely follows another.
- The built page's search in Chromium, with its worker, and by itself when the worker won't load.
  Each search waits once for the worker, for as long as the browser takes to give up on it.
- That a course is drawn with all of its laps and no visible corner, for generated trips.
- In Chromium: the largest mission's counts, that no control takes the browser's arrow shortcuts,
  and that the map keeps clear of its controls, the search box has room, checkboxes are square, the
  table, its marks and a window's days fit, the large chart's rings go around a small patch and the
  count of cards that don't fit is right, on screens of several sizes.
- In Chromium's screenshots, for random windows and budgets, both choices of side and five display
  scales: that each trip that fits is bright within two pixels, even under a ring, and nothing else.
- That each of a chart's bands is darker than the last, with a clear step at the budget. That reads
  the style sheet and not the screen, and nothing checks the page's other colors.

## The code

| In site/src | |
|-|-|
| space/ | Orbits, the Lambert solver, and the forward flight that checks it |
| search/ | Transfers, the grid, launch windows, the survey, the shortlist, its entries after picks and the standings, with the main claims |
| pictures/ | The geometry of the chart and the map |
| mission.stet, link.stet, report.stet | What's asked for, and its address and CSV |
| planner.stet | The page's state, and the search task |
| views/ | The views, each with its styles and its page tests |
| reference.tests | The slow reference, which must share no working with the search |

The scripts in test/ try the built page, and proofs/found/ keeps the proofs that took a long search.

It uses Stet's look, data table, range slider, dialog, toasts, tooltips and icons. It leaves out
extra/zoomable, since the map frames each trip itself and pointing at the chart picks dates;
extra/panes, since the columns rearrange by the window's width; and tabs, since the two switches
change a setting and not a panel. A window's days are a list of buttons and not a data table, since
they're there to be chosen, and have only one order.
