# Reviews

## 2027-01-09, of a6608ef

Each case begins as the page opens, paused, with the volunteers stood down. Places are in miles east and south of the chart's top left corner, and strokes are straight. The brush's radius is 115 miles, as it is in a window of 1344 by 740. Both bugs were seen on the page itself.

### Bugs

**1. A service adds a ship that it doesn't need, even against the chosen number, and says that it had to.**

- **Input.** Open Meridian and choose 2. Paint 14 knots from (600, 900) to (1100, 1400).
- **The right answer** is 2 ships for Meridian, and 18 in all. Paint the same stroke at 10 knots instead, and Meridian detours and keeps its port times with 2, on a route of 5,746 miles. Whatever can be sailed under 10 knot zones can be sailed under the same zones at 14. The ticket says that a service runs the chosen number, and README.md that it "adds a ship only when it has to".
- **What it did.** "Meridian adds a ship", there are 19, and the page says "With the zones in force, 2 ships can't keep the port times, so it runs 3", which is false. It adds the ship on "Auto" too, and then painting the stricter 10 knots over the stroke gives "Meridian gives up a ship". The needless ship counts against the aim's two.
- **More of the same.** At 14 knots, (1900, 700) to (3000, 1800) gives Clipper a third ship, and (300, 1000) to (2700, 500) gives Aurora one, though each keeps 2 at 10 knots. Of 1,000 random 14 knot strokes, 110 added ships, and for 9 of those a service needed fewer at 10 knots. It happens with 10 knots alone too: (1600, 900) to (600, 1200) gives Meridian a third ship, and one more dab of zone, at (400, 1150), makes it give that up.

**2. A service leaves a lane, at great cost, because of a zone that doesn't slow it.**

- **Input.** Open Aurora and choose 5. Draw a lane from (800, 800) to (2500, 750). Aurora takes it both ways, at 8.0 knots, for −$159k. Paint 10 knots along the same line.
- **The right answer** is that Aurora stays in the lane, for −$159k, since a limit of 10 knots costs nothing at 8. The help says that a service compares "following your lanes" and "takes the cheapest route that keeps its port times".
- **What it did.** Aurora goes direct, still at 8.0 knots, for $119k, which is $278k more for each round trip. The lane is no longer among its "Routes compared". It leaves the lane on 3 and 4 ships too. So a watcher who draws a lane and slows it sees it abandoned by ships that are slow already.

Neither breaks a claim, or SPEC.md's "cheapest of its compared routes". In each, the better route isn't compared.

### For the owner to decide

- **A chosen number can be exceeded,** as README.md's question says. Meridian on 2 runs 3 under the ticket's band, and says why.
- **Undo keeps only the last 100 changes,** and the page doesn't say so. Choose 3 for Meridian, and then 4 and 5 by turns, 101 times. After 100 presses Undo is disabled, with Meridian on 4.
- **Trying a number for a day or two makes sailings late.** Choose 5 for Meridian, and "Auto" at hour 48. It leaves Merrow at hours 86, 245 and 401, and not 58, 226 and 394.
- **More ships leave a gap at the later ports.** With 5 chosen, Aurora next leaves Norhaven at hour 262, and not at 22 and 190. Its first port loses no sailing.

### Tried, with nothing found

- Each service with one to three more ships, and then fewer at every half day for five weeks (2,940 runs), and 840 runs of six choices under random zones and lanes. No sailing from a first port was lost.
- 1,800 random strokes, Clears and choices, with the volunteers on, checked each hour. No ship sped or jumped, each service took its cheapest compared route, its weeks added up and matched its ships, and nothing panicked.
- The forecast's 80% for six years, at five more sizes of the clock's step and with uneven steps.
- On the page: undoing three services' choices among a stroke and a Clear, the same news twice, keys while the help is open and after the focused button has gone, 150 random steps, scribbles over the whole sea with the lane, the brush and the eraser, and pictures at 640 by 360 and 360 by 740. Only a software GPU was at hand.
