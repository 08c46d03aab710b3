# Reviews

## 2027-01-09, of a6608ef

Each case begins as the page opens, paused, with the volunteers stood down. Places are in miles east and south of the chart's top left corner, and strokes are straight. The brush's radius is 115 miles, as it is in a window of 1344 by 740. Both bugs were seen on the page itself.

### Bugs

**1. A service adds a ship that it doesn't need, even against the chosen number, and says that it had to.**

- **Input.** Open Meridian and choose 2. Paint 14 knots from (600, 900) to (1100, 1400).
- **The right answer** is 2 ships for Meridian, and 18 in all. Paint the same stroke at 10 knots instead, and Meridian detours and keeps its port times with 2, on a route of 5,746 miles. Whatever can be sailed under 10 knot zones can be sailed under the same zones at 14. The ticket says that a service runs the chosen number, and README.md that it "adds a ship only when it has to".
- **What it did.** "Meridian adds a ship", there are 19, and the page says "With the zones in force, 2 ships can't keep the port times, so it runs 3", which is false. It adds the ship on "Auto" too, and then painting the stricter 10 knots over the stroke gives "Meridian gives up a ship". The needless ship counts against the aim's two.
- **More of the same.** At 14 knots, (1900, 700) to (3000, 1800) gives Clipper a third ship, and (300, 1000) to (2700, 500) gives Aurora one, though each keeps 2 at 10 knots. Of 1,000 random 14 knot strokes, 110 added ships, and for 9 of those a service needed fewer at 10 knots. It happens with 10 knots alone too: (1600, 900) to (600, 1200) gives Meridian a third ship, and one more dab of zone, at (400, 1150), makes it give that up.

**2. A service leaves a lane, at great cost, because of a zone that doesn't slow it.**

- **Input.** Open Aurora and choose 5. Draw a lane from (800, 800) to (2500, 750). Aurora takes it both ways, at 8.0 knots, for −$159k. Paint 10 knots along the same line.
- **The right answer** is that Aurora stays in the lane, for −$159k, since a limit of 10 knots costs nothing at 8. The help says that a service compares "following your lanes" and "takes the cheapest route that keeps its port times".
- **What it did.** Aurora goes direct, still at 8.0 knots, for $119k, which is $278k more for each round trip. The lane is no longer among its "Routes compared". It leaves the lane on 3 and 4 ships too. So a watcher who draws a lane and slows it sees it abandoned by ships that are slow already.

Neither breaks a claim, or SPEC.md's "cheapest of its compared routes". In each, the better route isn't compared.

### For the owner to decide

- **A chosen number can be exceeded,** as README.md's question says. Meridian on 2 runs 3 under the ticket's band, and says why.
- **Undo keeps only the last 100 changes,** and the page doesn't say so. Choose 3 for Meridian, and then 4 and 5 by turns, 101 times. After 100 presses Undo is disabled, with Meridian on 4.
- **Trying a number for a day or two makes sailings late.** Choose 5 for Meridian, and "Auto" at hour 48. It leaves Merrow at hours 86, 245 and 401, and not 58, 226 and 394.
- **More ships leave a gap at the later ports.** With 5 chosen, Aurora next leaves Norhaven at hour 262, and not at 22 and 190. Its first port loses no sailing.

### Tried, with nothing found

- Each service with one to three more ships, and then fewer at every half day for five weeks (2,940 runs), and 840 runs of six choices under random zones and lanes. No sailing from a first port was lost.
- 1,800 random strokes, Clears and choices, with the volunteers on, checked each hour. No ship sped or jumped, each service took its cheapest compared route, its weeks added up and matched its ships, and nothing panicked.
- The forecast's 80% for six years, at five more sizes of the clock's step and with uneven steps.
- On the page: undoing three services' choices among a stroke and a Clear, the same news twice, keys while the help is open and after the focused button has gone, 150 random steps, scribbles over the whole sea with the lane, the brush and the eraser, and pictures at 640 by 360 and 360 by 740. Only a software GPU was at hand.

## 2027-01-09, of e41a803

The code is as it was in the review above, whose two bugs still stand. This one looked at what the page draws and says, by driving the built site in Chromium with a mouse, fingers and keys. The cases begin as those above do, in a window of 1344 by 740. All three bugs were seen on the page.

### Bugs

**1. The eraser leaves bits of zone that are in force but can't be seen.**

- **Input.** Click once with 10 knots at (1700, 700). Click once with Erase two pixels to the right, at (1707, 700). Zoom in on (1616, 624) to about two and a half times.
- **The right answer** is that whatever is left of the zone is drawn, or else that it's gone. README.md says that the zones in force are always drawn, and you can't erase what you can't find.
- **What it did.** The water is bare, but a 10 knot zone of 32 miles square is still in force there, and Aurora keeps its "detour" round it. In the view of the whole ocean it's a speck of three pixels, fainter than the dots of the routes beside it. One more click of Erase at (1616, 624) ends the detour.
- **More of the same.** After the same two clicks at (1200, 700), Albatross stays out of the opening's lane. Of 311 such pairs of clicks over open water, 193 left only cells that share no side, and in 68 of those a service's route, speeds or fuel had changed.

**2. The news says that a service eases off when it speeds up on every leg, and the other way round.**

- **Input.** Open Albatross. Paint 14 knots from (3100, 2100) to (1800, 900).
- **The right answer** is that Albatross speeds up to make up time, or at least not that it eases off. Its legs go from 16.4, 17.0 and 19.8 knots to 17.1, 18.0 and 20.6, and its spare hours from 65 to 36. A zone that sends ships faster through other water is the very thing that a watcher needs to be told of.
- **What it did.** "Albatross eases off.", beside the table that has the higher speeds. Of 2,000 random first strokes, 304 brought news of easing off, and in 28 of those Albatross was said to ease off while it went faster on every leg.
- **The other way round.** Paint 14 knots from (2200, 2400) to (800, 2000), and from (600, 600) to (1000, 1300). Then paint 10 knots from (1800, 600) to (1500, 1300). The news is that "Meridian, Zephyr and Petrel speed up to make up time", but Meridian goes from 20.8, 21.3 and 22.0 knots to 20.5, 20.9 and 21.7.

**3. Where scroll bars take up room, a long list of routes hides the "k" of every cost.**

- **Input.** Use a browser whose scroll bars take up room, as Chromium's do on Linux. Click once with 10 knots at each of (1300, 750), (850, 1300), (1800, 1900), (2100, 2200) and (2150, 950). Open Petrel.
- **The right answer** is a cost of "$1,079k" for the route that it takes.
- **What it did.** It reads "$1,079", under the heading "Cos". Each cost looks whole, and is a thousand times too small until the table is scrolled sideways. With a short list the costs can be read, though both of a service's tables still get a sideways scroll bar.

### For the owner to decide

- **A ship that's added while paused isn't drawn until time passes.** Choose 5 for Meridian, and "in port" floats over empty water at Merrow. The figures and the list do change at once.
- **A zone on land isn't drawn, but counts in the calendar.** Choose "Spring 5–6" and click at (20, 1900), and the fortnight is marked as having zones.
- **Escape doesn't abandon a stroke,** which is painted when the button is let go. Undo takes it back.
- **Holding P down** pauses and resumes with each repeat of the key.

### Tried, with nothing found

- Strokes that end over the panel, over the toolbar or outside the window, and the help opened in the middle of one. A pinch, a finger's stroke and a canceled touch, on a phone at twice the pixel density.
- Keys with the volunteers' switch focused and with Caps Lock, and scrolling the panel and the help by keys at 640 by 360. Nine quick choices of ships, after each of which the news that showed was the latest.
- 80 lanes and 40 zones with Petrel open, which ended with 54 routes compared. With no GPU drawing, the page never stalled for more than about 0.1 s.
- A hundred years left alone. Nothing panicked, no whale was ashore at the end of any fortnight, and each herd spent 80% of every fortnight in its outline.
- 150 runs of fortnights' zones and choices of ships, followed by Clear, "Auto" and standing the volunteers down. Sixteen weeks later, each had 18 hulls, with the risk and fuel at 0%.
- 400 runs of four strokes crowded into the north, to push a route into the chart's top 150 miles, which a wide window can't show. None went there.

Only a software GPU was at hand.
