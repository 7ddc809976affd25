# Reviews

The five bugs below have since been fixed. The owner has settled the seven questions: the page stays
as it is.

## 9 January 2027, second review, at 1f07a8d

Three more bugs were found, all smaller than the two in the review below, which still stand. No
wrong cost, count or list was found, but costs weren't solved independently again.

**What was tried,** on the released page in Chromium, where the review below didn't look:

- Back and Forward, leaving or freezing the page during a search, going offline, a site in a
  subfolder, other time zones and languages, and "Copy link" just after a change. The work was kept.
- 150 restarts of a search, which left the same download, and no growth in memory.
- About 1,700 random steps on a desktop, a tablet and a phone. The stars, the dots, "2 more" and the
  flight's timeline always agreed with the rest of the page.
- Pointing at all 7,560 cells of six charts, where the craft always ended on its asteroid, and at
  the axes' labels for periods from a month to ten years. Counting the charts' bright pixels.
- Dragging the launch period's thumbs, the keyboard alone, the mouse's wheel, the "Made of" filter,
  printing and high-contrast colors.

### Bugs

Positions are in CSS pixels from the window's top left corner, at a display scale of 100%.

**1. After the wheel scrolls the chart, a click picks a different trip from the one shown.**

- Input: `?goal=stop&days=720&show=Fenis`, in a window of 1366 by 650, which cuts off the large
  chart's foot. Point at (1160, 561), where the figures give 30 Jul 2029 to 20 Jul 2031, for
  4.89 km/s. Scroll down 60 pixels with the wheel, and click without moving the mouse.
- Right: the figures and the click give the same trip, since a student chooses by those figures.
- Seen: three seconds after the scroll, the figures still give 720 days at 4.89, and the orange ring
  has moved up with the chart. The click lists 270 days at 4.77, and the line in the download ends
  `2029-07-30,2030-04-26,270,3.42,1.35,4.77,0,2029-07-30,2029-07-30,yes`.
- Unlike the two bugs below, this needs neither a high-resolution screen nor a narrow window.

**2. Over a long launch period, a listed asteroid's chart can have nothing bright on it.**

- Input: `?from=2028-01&to=2037-12&days=720&budget=3.50`, in a window of 1440 by 900. When the
  search ends, press "Raise the budget to 3.90 km/s", which lists Fenis.
- Right: its trip, 29 Jun 2035 to 18 Jun 2037, shows bright. README.md says that every trip has a
  cell, and that a chart is bright where a trip fits the budget.
- Seen: the large chart has no bright pixel, even inside the ring, so by its legend every trip is
  over budget. The trip does show on the card, with "Days in flight", and at a scale of 200%.
- It happened to 8 of the 21 cheapest asteroids with the budget at their own cost, and to 13 in a
  window of 1366 by 650, where Vespyra's card, at 4.86, had nothing bright either.
- It's rare with budget to spare, but Brenus has 0.76, and no bright pixel, in that smaller window
  at `?goal=flyby&from=2028-01&to=2037-12&days=450&pass=0.7&show=Brenus`.

**3. The "Made of" filter's checkboxes are stretched into long bars.**

- Input: open any mission that lists something, and press "Made of" above the table.
- Right: three square checkboxes, since they're ticked and not typed in.
- Seen: each is 160 by 16 pixels in a window of 1440 by 900, and 206 by 18 on a phone 390 wide.
  Unticked, they look like empty text fields. They still filter correctly.

### For the owner to decide

1. **A click on the chart's blank part replaces a pick.** In a window of 1440 by 900, open the
   ticket's link of case 8 and click (1211, 810), where no cell is drawn. That picks the nearest
   dates, 30 days at 25.01 km/s. The 250 days are gone, with no undo, and the download goes back to
   550. Over ten years most of the chart is blank. Should a click there do nothing?
2. **A stalled request for the worker holds up the whole search,** as README.md allows. With a server
   that held that one request for 130 seconds, the page said "Still looking", with 480 waiting, for
   two minutes, and then finished by itself. Should it stop waiting after a few seconds?
3. **In print and in high-contrast colors, the counts lose their colored keys,** so nothing says
   which dots are which. In high contrast the chart's scale is blank too. Do those uses matter?

## 9 January 2027, at 2a8b013

Two bugs were found, both in picking a trip with the mouse. No wrong cost, count or list was found.

**What was tried,** on the built page in Chromium, with the browser's own mouse, key and touch input:

- Fifty rounds of random goals, flights, budgets, windows, passes and picks, for launches in 2028
  and in 2037, with changes during a search and with reloads. The downloads, counts and finalists
  matched a solver written for this review, and the rows and cards matched the downloads.
- Pointing and clicking in windows from 320 to 1920 pixels wide, and at display scales of 100%, 125%
  and 200%. Tapping on a phone's screen picked the right cells.
- Sorting by every heading, and by one that then goes away; finding by name; the table's last page
  under a lower budget; broken and out-of-range links; and a period too short for its window.
- The largest mission, also with 140 stars and a pick for all 480 asteroids. Its search took about
  70 seconds here, and the first mission's about 4, which is twice what README.md gives.

### Bugs

Both start from `?goal=stop&days=720&show=Fenis`. Positions are in CSS pixels from the window's top
left corner. In both, the right answer is that a click picks the trip whose dates and cost the page
is showing for the pointer, since those figures are how a student chooses among cells this small.

**1. On a high-resolution screen, a click often picks a different trip from the one shown.**

- Input: a window of 1440 by 900, at a display scale of 200%. Point at (1213, 728.5) on the large
  chart, where the figures give the ticket's own trip: 20 Jul 2029 to 27 Mar 2030, for 4.56 km/s.
  Click without moving.
- Right: Fenis is listed for 250 days at 4.56.
- Seen: it's listed for 260 days at 4.61, marked "Your dates". Its line in the download ends
  `2029-07-20,2030-04-06,260,3.40,1.21,4.61,0,2029-07-20,2029-07-20,yes`.
- At (1213, 722.5) the figures say 5.16, with "0.34 to spare". The click picks a trip of 6.43, which
  is over the budget, so the row goes back to the cheapest.
- Of 100 random clicks, 11 went wrong at 200%, 18 at 125% and none at 100%. On the largest mission,
  56 did at 200%.

**2. In a narrow window, the chart jumps under the mouse, and a click picks a trip months away.**

- Input: a window of 400 by 900, at 100%, with a mouse. Scroll until the large chart's plot is at
  the window's bottom edge, point at (254, 768), and click without moving.
- Right: the chart holds still, and the click picks the trip that's shown, which is 9 Aug 2029 to
  2 Nov 2030, for 33.36 km/s.
- Seen: the chart moves up 18 pixels, and the click picks 9 Aug 2029 to 4 Aug 2030, for 4.84. It
  happens the other way too, so that a click on "4.84, 0.66 to spare" picks the trip of 33.36.
- Moving the mouse down a pixel at a time, from (240, 773), makes the chart shake, and the arrival
  goes 3 Oct, 5 Jul, 23 Sep, 25 Jun.
- At widths from 320 to 470, between an eighth and a half of random clicks went wrong, and 3 in 100
  did in a window of 870 by 700. None did at 490, 768, 880 or any greater width that was tried.

### For the owner to decide

README.md allows each of these, but each can cost a student their picked trip. They start from the
link above, with 20 Jul 2029 to 27 Mar 2030 picked for Fenis.

1. **Looking through a window's days replaces the pick.** Set a window of 20, choose its first day,
   10 Jul, and set the window back to 0. The download now gives 550 days at 4.31 as picked, and the
   250 days are gone. "Back to the worst trip" also erases the pick, though it isn't in use while
   there's a window. Should a pick outlast both?
2. **A reload loses the picks made for other settings.** Switch to flying past, reload, and switch
   back: nothing is picked, though without the reload the pick returns. The address drops picks for
   another longest flight or launch period too, without warning. Should it keep them?
3. **A pick that's over the budget drops out of the download quietly.** Lower the budget to 4.50 and
   choose Novide. Fenis is back at 550 days, with "no" for "Picked", and the only note of why shows
   while Fenis is the chosen asteroid. Should its row say so? See also README.md's own question.
4. **A reload within a quarter of a second can lose the last change.** Two quick presses of the up
   arrow on the chart, and then a reload at once, kept only the first.
