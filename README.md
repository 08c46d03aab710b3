# Slow Water for Whales

Seven shipping services keep weekly schedules across an ocean where four herds of whales migrate. A ship burns far more fuel for a little more speed, so each service spreads its spare hours over its legs, takes a detour when that's cheaper, and adds a ship when its schedule no longer fits. Wakes are colored by speed, and a pink stain lasts wherever fast hulls have met whales.

You're an ocean watcher. Drag to paint a zone of 10 or 14 knots, or to draw a lane, and watch the services answer. Open a service to see its timetable and the routes that it compared, or to choose how many ships it runs. A zone in the wrong place sends ships racing through other whales to make up time, and the herds keep moving, so the calendar lets you plan each fortnight's zones by a forecast. Try to cut the risk by 75% with two more ships at most, both today and on average over three weeks. Volunteers in a plane declare a few zones of their own, unless you stand them down. The wheel or a pinch zooms, and `?` lists the keys, which can do all that a mouse can.

    stet run      # serves it at http://127.0.0.1:8080, for a browser that has WebGPU
    stet prove    # proves the claims
    stet test     # runs the tests, some of them in Chromium

## Choosing ships

An open service offers "Auto", and each number from its usual one up to three more. Every service starts on "Auto", and the list marks those that aren't on it.

- **The number.** On "Auto" a service runs its usual ships, and given a number it runs that many, in every fortnight, until you choose again. Either way, while it finds no route that fits in that many weeks, it runs the fewest ships with which one does. If you chose the number, it says why, and goes back to yours as soon as it can.
- **The change.** A choice takes effect at once, even while paused. The service plans again, and adds or gives up ships as it does after a stroke, with the usual news. The other services aren't affected.
- **The figures.** The ships count in Ships, in the aim and in each fortnight's estimate. The unseen sea keeps the usual numbers.
- **Taking it back.** Undo takes back a choice of ships in order with your other changes. Choosing what's already chosen isn't a change, but going from "Auto" to the usual number is. Erase and Clear leave the numbers alone, and a reload puts every service back on "Auto".

## The news

The news gives the largest part of each service's answer to a change: ships that it adds or gives up, then a lane that it takes, and then a detour. Failing those, it goes by the service's top speed, which is the highest of the Knots in its table. It "speeds up to make up time" when that rises by 0.5 or more, and "eases off" when it falls by 0.5 or more.

## The calendar

The calendar offers "All year", which the page opens on, and twelve fortnights from "Spring 1–2" to "Winter 5–6". It marks today's fortnight, and those that have zones. Choosing changes nothing at sea, and `[` and `]` go through the choices.

- **Painting.** A zone goes to the choice that was made when its stroke began. A fortnight's zones are in force from 00:00 on its first Monday for exactly two weeks, every year. Lanes are always for all year.
- **Overlaps.** Within one choice, a later stroke paints over an earlier one. Between the all-year zones, the fortnight's and the volunteers', the lowest limit wins.
- **The changeover.** The lines learn of a zone only when it comes into force. One fortnight gives way to the next in a single change, at that very second, and they answer as they do to a stroke. If the limits stay the same, nothing happens.
- **Taking things away.** With a fortnight chosen, Erase and Clear take only its zones. With "All year" chosen, Erase spares the fortnights, and Clear takes all that you've drawn, in every fortnight too. Undo takes back your last change, even after its fortnight has passed, and returns to the choice that it was made in. A changeover can't be undone.
- **What's drawn.** The zones in force always are. When the chosen fortnight's aren't in force, they have broken edges, with crosses for 10 knots and dashes for 14. A piece that's too small to shade, with fewer than nine cells of the chart afloat, is drawn as square tiles, over ships and whales and never less than 12 pixels wide. A zone on land isn't drawn, and a cell that's less than about a twentieth water counts as land.
- **The forecast.** With a fortnight chosen, each herd has a named outline of where it's expected over that fortnight: this time if it's today's, or else the next time that it comes. In each fortnight of the first two years, a herd's whales spend at least 80% of their time within its outline, which covers at most 5% of the chart.
- **The estimate.** With a fortnight chosen, the page says what ships and fuel it would take, counting the lanes, the all-year zones and its own, but not the volunteers'. That's exactly what Ships and Fuel will show then, if you change nothing more and the volunteers are stood down.

## The rules, and what's proved

These are proved for any zones and lanes, and any *tracks*, which are the ways that are proposed for each leg of a round trip. The proofs don't cover turning your strokes into the chart, giving each service its loads and stays, or what's drawn, and they don't say that every calculation finishes.

Nor do they cover finding the tracks. So "cheapest" and "fewest ships" are proved only among the routes that a service compares. A better route can be missed, and then a service pays more or adds a ship that it could have done without. The limit is that no service runs more ships than it would if every zone in force were a 10 knot one, which is only tested. Within that, a close call can still be missed, so painting more zone can even save a ship.

**Routes and timetables**

- **A service compares every mix of the tracks that are proposed for its legs,** and nothing else. A track is measured in short, straight stretches. Each is counted as less than a mile too long, is slowed only by a zone in the rectangle around it, and is in a lane just when both of its ends are.
- **A service takes the cheapest of its compared routes that meets its port times.** A route meets them if its legs can be sailed within the limits, and its stays made, in the service's number of weeks. Every service chooses again when the chart changes, and one does when its number of ships does.
- **A route costs $600 for each tonne of fuel, less $80 for each mile in a lane.** A mile burns 60 kg at 10 knots, which goes up with the load and with the square of the speed that it's sailed at. Hurrying never saves fuel.
- **Its legs and port stays total a whole number of weeks, with one ship for each week.** Every leg has time to be sailed.
- **No spare hour would be worth more on another leg,** where an hour's worth is the leg's load times the cube of its speed. That this comes near to the least fuel is only tested.
- **A service runs just the ships that you chose, or its usual ones on "Auto", if any compared route fits in that many weeks.** Otherwise it runs the fewest with which one does. A chosen number is from the usual one to three more, and only another choice changes it. The usual number never changes.
- **Choosing one service's ships leaves every other service just as it was.**

**Ships**

A ship *hurries* when it sails faster than its timetable's open-water speed for that leg. Its *turn* is the sailing that leaves the first port as many weeks after its present one as the service has ships. It has *lost* its turn if, even flat out, it would be more than two days late for it. That's judged afresh whenever the chart changes. In this part, and under "What's only tested", choosing a different number of ships counts as a change to that service's chart.

- **No ship plans to exceed a slow zone's limit.** At every moment of a ship's voyage, its planned speed is within the limit of the water that it's in. That holds for ships that are at sea when the chart changes, and for those that are leaving service.
- **Each ship in a fleet goes from leg to leg in order.** When it arrives, it takes just that port's stay, and sets out as soon as it's both ready and due out. However long a step of the clock is, no ship is left on a leg that it has finished.
- **A ship that's ready on time leaves on time, with a plan to arrive on time.** A change to the chart can make it late. A ship in a fleet that hasn't lost its turn plans to be late only if it's going flat out wherever that's allowed.
- **While the chart stays as it is, a late ship in a fleet that hasn't lost its turn makes up all of each leg's spare time, and never falls further behind.** So on a timetable with no time to spare, it stays exactly as late. This is proved within a round trip, and into the next if that's the ship's turn.
- **A ship that has been given up never hurries.** If it's late, it sails at the timetable's speed, and still takes its whole stays.
- **A ship that has lost its turn hurries only if it would otherwise be late for the sailing that it's needed for.** Then it goes flat out, until a port from which the timetable's speed will do. Otherwise it keeps to that speed. Easing off never makes it late for that sailing, or any later if it's late already. Finding that sailing is only tested.
- **The weekly sailings are taken in order, and no two ships in a fleet hold the same one.** No ship waits in its first port for a later week while a sailing that's still to come, and that it would be ready for, has no ship. None takes a sailing that it would be more than two days late for. It isn't proved that every week has a sailing.
- **A change to the chart cuts short no round trip, and lengthens no ship's cargo work.** A ship at sea goes on from where it is, by the same points. Ships are added only when the fleet grows, and given up only when it shrinks. One that's given up after it has left the first port calls at the rest of its ports, and isn't counted.
- **Changes that are taken back before any time passes leave no trace.** Given the same chart, tracks and numbers of ships again, every service and ship is just as it was, so no port call is lost or moved. That's proved for any number of changes to the chart, and for one service's ships at a time. Undoing several services' choices is only tested, and so is Undo itself, which keeps your last 100 changes.
- **Going between "Auto" and the usual number changes no service or ship.**

**Fortnights**

- **Every second is in just one fortnight,** which lasts exactly two weeks and comes round every 24. The time to the next changeover is exact, and so is the start of a fortnight's present or next turn.
- **Painting or erasing changes your zones only where the brush covers, and only in the calendar's choice that it's made for.** This isn't about lanes or the volunteers' zones, which the eraser takes whole.
- **A fortnight's limit at each place is the lower of its own and the all-year one.** So nothing that's painted or erased in a fortnight changes a limit outside its dates, or lifts an all-year limit. Adding the volunteers' zones, and giving the lines the new chart at the changeover, are only tested.
- **An estimate of ships and fuel comes true** whenever the services have the chart, tracks and choices of ships that it was made for, whatever has happened in between. Making it for the right chart and tracks, and rounding it as the Fuel figure is rounded, are only tested.

**The aim**

- **It's met just when the risk is cut by 75% or more, there are two extra ships at most today, and they average two at most over the last three weeks.** The risk is the panel's figure, to the nearest percent. When only the average fails, it's given rounded up to a tenth. Measuring the risk, and keeping the three weeks' record of ships, are only tested.

It's checked on each call, and not proved, that the proposals have the right number of services and legs, that a chosen number is one of those offered, and that the larger sums don't overflow.

## What's only tested

- That strokes become the right cells of the chart, and that Undo brings back the same chart, tracks and choices of ships.
- That a choice of ships reaches the right service, outlasts strokes, Clears and changeovers, counts in the aim, and leaves the unseen sea alone.
- That at every moment the lines' chart has the lowest of the limits in force, through strokes, Clears, Undos and changeovers. That's compared with a plain model. Also that the ships are the same however the clock's steps fall, and that a changeover which alters no limit alters nothing.
- The forecast's 80% and 5%, for two years at three sizes of the clock's step.
- That the best division of the spare hours would save less than 1% of the fuel. That's tried on trips of two, three and four legs, and on the seven services under random zones, with and without ships added.
- That the proposed tracks go from berth to berth and keep off the land, that a sample zone brings a detour and a sample lane is followed, and that each line's own weeks, loads and stays reach the rules. Nothing checks that the best way round a zone or along a lane is proposed.
- That no service needs more hours or ships than it would if every zone in force were a 10 knot one. That's tried on random zones and lanes.
- That a leg always has the tracks that it would have with no zones, and that zones which wouldn't slow a service on the route that it takes without them never make it pay more. Both are tried on random zones and lanes.
- That a ship moves evenly along each stretch.
- That once the chart is left alone, there's soon a sailing in every week, at most two days late. They come back to their exact hours only if the timetable has time to spare.
- That while the chart is left alone, easing off never loses or delays a sailing from a first port, and that a ship which hurries out of its turn would otherwise have been late for the sailing that it then takes. Both are compared with a plain model, on the seven services under random zones and on samples whose ships are bunched.
- That a sailing whose hour has passed is still taken by a ship that can leave within two days of it, and that none is made again once its ship is done with it or has been given up.
- Which ships are given up. On a sample service, taking zones away costs no sailing or port call. If it's running on time, a zone that's taken back within a day stops no port call.
- That the average of the extra ships goes by time, counts ships as the Ships figure does, and covers the same three weeks as the risk. So a change that's taken back before any time passes adds nothing to it.
- That the news of a service's speed agrees with its table, on random zones and lanes.
- That every piece of zone over water can be seen. The picture is searched for random scraps in the view of the whole ocean, and for single cells at each zoom.
- That a service's two tables show whole. The tests' browser has no scroll bars that take up room, so narrower windows stand in for them.
- The whales, the watchers, the risk, and all that's drawn or written on the page. The page's tests look in the picture for each kind of thing. They run on a software GPU, and the page hasn't been tried on a real one.

## Where the brief was silent

- A lane earns a rebate, and nothing forces a ship into one. The rebate has no cap, since it's what draws a ship to a lane, so a route's cost can be below zero. A stroke of under 150 miles makes no lane. The eraser takes all of a lane whose middle line it touches, and Clear takes the opening's lane too. Both need "All year" to be chosen.
- Each leg has a *direct* track, and may have a *lane* track, which follows the lanes whatever the zones, a *detour* round the zones, and a *bent lane*, which does both. If one of those that it would have with every zone at 10 knots is quicker than them all, it has that too, as a *wide detour* or a *wide lane*. One that would touch the land is left out. A service compares every mix of them.
- Beyond those that you've chosen, a service adds a ship only when it has to, even if that would save fuel, and gives one up as soon as it can. That's the last one that's waiting in the first port, if the others will be back in time for every sailing without it, or else the one that sailed last. An added ship begins in the first port. One that's given up on its way round is still seen until it's back there, so for a while there can be more hulls than weeks.
- A zone takes effect when the stroke ends. A ship at sea keeps its course and changes only its speeds. One that's more than two days late for its next round trip waits for the following week's. One that's up to two days late, on a timetable with no time to spare, stays that late until the chart changes, since a service doesn't add a ship or skip a sailing to catch up.
- A ship that has lost its turn is needed for the first sailing that it could make, and that no other ship would take on time or as soon as it could. So it doesn't race another ship for a sailing. If one of two such ships has to hurry, it's the one that sailed first.
- Changes with no time between them, as when the clock is paused, count as one change, to the last chart and numbers of ships.
- Ships sail at 8 to 22 knots, and those at 10 or less are counted as no risk. No whale is ever killed.
- The figures compare the sea with an unseen copy that has no zones or lanes. The risk is that of the last three weeks, which are today so far and the twenty days before it.
- When the window changes size, a zoomed view keeps its miles to the pixel and its middle, within the limits of zooming and dragging. A view of the whole ocean stays whole.
- In a wide window, the view of the whole ocean leaves out the chart's northernmost 150 miles, where the brush can still reach. A zoomed view can be dragged there.
- A reload starts afresh, without the zones and lanes that were drawn.
- A ship that has more time than it needs at 8 knots arrives early, and waits in port until it's due out.
- An outline takes in all that's within 200 miles of where the herd's ground will go, land included. Where a herd's name would run into its outline's, only the outline's is shown.
- A lane that's drawn or a number of ships that's picked with a fortnight chosen is for all year, but undoing it returns to that fortnight.
- The year has 24 weeks, and takes about ten minutes.
- The volunteers keep up to two zones, for three weeks each. With "All year" chosen the eraser removes them, and Undo brings one back unless it has lapsed or been replaced, or they've been stood down.

## Known limits

- The page doesn't say that Undo keeps only your last 100 changes.
- Trying a number of ships for a day or two makes sailings late. If you choose 5 for Meridian as the page opens, and "Auto" at hour 48, its next three sailings are about 29, 19 and 8 hours late.
- More ships leave a gap at a service's later ports, though its first port loses no sailing. If you choose 5 for Aurora as the page opens, it next leaves Norhaven at hour 262, and not at 22 and 190.
- A ship that's added while the clock is paused isn't drawn until time passes, so its "in port" floats over empty water. The figures and the list do change at once.
- A zone on land isn't drawn, but the calendar still marks its fortnight as having zones.
- Escape doesn't abandon a stroke, which is painted when you let go. Undo takes it back.
- Holding P down pauses and resumes with each repeat of the key.

## The code

It's all in site/src, where app.stet is the page.

- **rules/** is in whole numbers, and has all of the claims. Read it from chart.stet up to shipping.stet. aim.stet stands alone, and fortnight.stet and zones.stet have the calendar. fleet_size.stet has a service's choice of ships.
- **sea/** is the rest of the world, which world.stet moves on. Its navigator only proposes tracks, and the rules measure them and decide.
- **draw/** has the shaders, and scene.stet puts them in order. overlay.stet shades the zones, and scraps.stet draws their smallest pieces. There are no images.
- **ui/** has the page's state, its tools and its panel.

The page uses Stet's look, icons, data_table, dialog, tabs, toasts, tooltips, shortcuts, gestures, undo and zoomable's buttons. It leaves Zoomable itself, which scales markup, since the chart has to be drawn again for each view and a drag has to paint. It leaves panes too, since the panel needs only one width. A service's ships are the look's segmented buttons, and not tabs or radio buttons, whose arrows would make a change of each number on the way.
