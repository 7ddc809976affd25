# Reachable Asteroid Finder

A page for students who are designing a mission. Set a launch period, a longest flight and a budget
for changing speed, and it searches 480 made-up asteroids for the ones that you can fly past, or
stop at. It's written in Stet, whose pages are experimental, and has been tried only in Chromium.

    stet run --watch    # serves it at http://127.0.0.1:8080
    stet prove          # proves the claims
    stet test           # runs the tests, some of them in Chromium
    stet release        # writes the site to site/dist

- **The shortlist** fills in as the search goes. A new budget or goal applies at once, and new dates
  start a new search. Here the first mission took about a second, and the largest took 15.
- **The finalists** are the three cheapest, and any that you star. Each has a chart of cost by
  departure and arrival, which is bright where a trip fits the budget.
- **Choose any listed asteroid** to watch its flight. Point at its chart, or use the arrow keys, to
  try other dates.
- **The address** keeps your work, so a link shares it. The shortlist also downloads as CSV.

## What it calculates

The brief leaves these open, so they're this page's choices.

- A trip starts in a circular orbit 300 km above Earth, which takes 3.2 km/s just to leave. Flying
  past is that one burn, and stopping adds the speed at arrival. Each is rounded up to 0.01 km/s.
- The tolerance is 100 km.
- The grid has a launch on every tenth day of the calendar, and flights from 30 days up, in tens.
  Launches can be from 2028 to 2037, flights up to 720 days, and budgets from 3 to 12 km/s.
- Only the sun pulls on the craft. It goes the way that Earth does, by less than one lap, and makes
  no burn on the way. So "nothing found" doesn't mean that no trip exists.
- Of two trips that cost the same, the shorter flight wins.

## The rules, and how they're kept

### Proved

The claims are about the functions that the page gets its lists and counts from, and about calls
that return.

- **Every listed asteroid has a transfer that meets it, within the tolerance and the budget.** The
  transfer leaves Earth in the launch period, takes no longer than allowed, and ends within 100 km
  of that asteroid. Its cost is priced from that same flight. The distance is checked on every call,
  by flying the solver's proposal forward, and what's proved is that no transfer can skip the check.
  That the forward flight, the orbits and the formula for leaving Earth are right is only tested.
- **Raising the budget never removes an asteroid,** from the shortlist or from the finalists.
- **Asteroids that are waiting are counted apart from those where nothing was found.** The three
  counts add up to the asteroids in the search, and the first is the shortlist's length. A finding
  that was made for other dates, or made twice, is never counted.
- **Nothing affordable is overlooked.** An examined asteroid is left off only if no pair of dates on
  the grid gives a transfer within the budget, and the transfer that's kept for it is the grid's
  cheapest. That the solver finds a transfer on each pair of dates is only tested.
- A cost gets a bright color if and only if it's within the budget, and a cell of the chart never
  leads to dates that the mission doesn't allow.

### Only tested

- The physics, against step-by-step integration of Newton's law, Hohmann's transfer and
  Perseverance's launch to Mars. On the first mission, both of every asteroid's best transfers are
  integrated, and arrive within the tolerance.
- Turning months into the grid's days, the shortlist's order, and who the finalists are.
- That a longer period or a longer flight removes nothing.
- All that the page draws and does. Page tests read back the counts, the table, the charts, the map
  and the download. Their expected costs came from a separate program with another solver, which
  isn't in this project.

If a browser can't load the worker, the page searches by itself. That was only tried by hand.

## The code

| In site/src | |
|-|-|
| space/ | Orbits, the Lambert solver, and the forward flight that checks it |
| search/ | Transfers, the grid, the survey and the shortlist, with the main claims |
| pictures/ | The geometry of the chart and the map |
| mission.stet, link.stet, report.stet | What's asked for, and its address and CSV |
| planner.stet | The page's state, and the search task |
| views/ | The views, each with its styles and its page tests |

It uses Stet's look, data table, range slider, dialog, toasts, tooltips and icons. It leaves out
extra/zoomable, since the map frames each trip itself and pointing at the chart picks dates;
extra/panes, since the columns rearrange by the window's width; and tabs, since the two switches
change a setting and not a panel.
