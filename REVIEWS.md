# Reviews

## 9 January 2027, at 2a8b013

Two bugs were found, both in picking a trip with the mouse. No wrong cost, count or list was found.

**What was tried,** on the built page in Chromium, with the browser's own mouse, key and touch input:

- Fifty rounds of random goals, flights, budgets, windows, passes and picks, for launches in 2028
  and in 2037, with changes during a search and with reloads. The downloads, counts and finalists
  matched a solver written for this review, and the rows and cards matched the downloads.
- Pointing and clicking in windows from 320 to 1920 pixels wide, and at display scales of 100%, 125%
  and 200%. Tapping on a phone's screen picked the right cells.
- Sorting by every heading, and by one that then goes away; finding by name; the table's last page
  under a lower budget; broken and out-of-range links; and a period too short for its window.
- The largest mission, also with 140 stars and a pick for all 480 asteroids. Its search took about
  70 seconds here, and the first mission's about 4, which is twice what README.md gives.

### Bugs

Both start from `?goal=stop&days=720&show=Fenis`. Positions are in CSS pixels from the window's top
left corner. In both, the right answer is that a click picks the trip whose dates and cost the page
is showing for the pointer, since those figures are how a student chooses among cells this small.

**1. On a high-resolution screen, a click often picks a different trip from the one shown.**

- Input: a window of 1440 by 900, at a display scale of 200%. Point at (1213, 728.5) on the large
  chart, where the figures give the ticket's own trip: 20 Jul 2029 to 27 Mar 2030, for 4.56 km/s.
  Click without moving.
- Right: Fenis is listed for 250 days at 4.56.
- Seen: it's listed for 260 days at 4.61, marked "Your dates". Its line in the download ends
  `2029-07-20,2030-04-06,260,3.40,1.21,4.61,0,2029-07-20,2029-07-20,yes`.
- At (1213, 722.5) the figures say 5.16, with "0.34 to spare". The click picks a trip of 6.43, which
  is over the budget, so the row goes back to the cheapest.
- Of 100 random clicks, 11 went wrong at 200%, 18 at 125% and none at 100%. On the largest mission,
  56 did at 200%.

**2. In a narrow window, the chart jumps under the mouse, and a click picks a trip months away.**

- Input: a window of 400 by 900, at 100%, with a mouse. Scroll until the large chart's plot is at
  the window's bottom edge, point at (254, 768), and click without moving.
- Right: the chart holds still, and the click picks the trip that's shown, which is 9 Aug 2029 to
  2 Nov 2030, for 33.36 km/s.
- Seen: the chart moves up 18 pixels, and the click picks 9 Aug 2029 to 4 Aug 2030, for 4.84. It
  happens the other way too, so that a click on "4.84, 0.66 to spare" picks the trip of 33.36.
- Moving the mouse down a pixel at a time, from (240, 773), makes the chart shake, and the arrival
  goes 3 Oct, 5 Jul, 23 Sep, 25 Jun.
- At widths from 320 to 470, between an eighth and a half of random clicks went wrong, and 3 in 100
  did in a window of 870 by 700. None did at 490, 768, 880 or any greater width that was tried.

### For the owner to decide

README.md allows each of these, but each can cost a student their picked trip. They start from the
link above, with 20 Jul 2029 to 27 Mar 2030 picked for Fenis.

1. **Looking through a window's days replaces the pick.** Set a window of 20, choose its first day,
   10 Jul, and set the window back to 0. The download now gives 550 days at 4.31 as picked, and the
   250 days are gone. "Back to the worst trip" also erases the pick, though it isn't in use while
   there's a window. Should a pick outlast both?
2. **A reload loses the picks made for other settings.** Switch to flying past, reload, and switch
   back: nothing is picked, though without the reload the pick returns. The address drops picks for
   another longest flight or launch period too, without warning. Should it keep them?
3. **A pick that's over the budget drops out of the download quietly.** Lower the budget to 4.50 and
   choose Novide. Fenis is back at 550 days, with "no" for "Picked", and the only note of why shows
   while Fenis is the chosen asteroid. Should its row say so? See also README.md's own question.
4. **A reload within a quarter of a second can lose the last change.** Two quick presses of the up
   arrow on the chart, and then a reload at once, kept only the first.
