# Slow Water for Whales

This is a small world that runs in a browser, and shows what it takes to slow ships down for whales. Seven shipping services keep weekly schedules across an ocean where four herds migrate. You're an ocean watcher, who paints slow zones and draws lanes, and the services answer by detouring, speeding up elsewhere or adding ships. A zone in the wrong place sends ships racing through other whales, and the herds keep moving. Your aim is to cut the risk by 75% with two more ships at most.

## Running it

    stet run      # serves it at http://127.0.0.1:8080, for a browser that has WebGPU
    stet prove    # proves the claims
    stet test     # runs the tests, some of them in Chromium

Drag on the chart to use a tool, and zoom with the wheel or a pinch. Open a service in the list to see its timetable and the routes that it compared. `?` lists the keys, which can do all that a mouse can.

## An example

This paints a 10 knot zone from coast to coast. It uses the keys, so that the stroke is the same each time. The brush grows and shrinks with the window, so the figures can differ a little. They're exact at 1344 by 740 pixels, and at 1920 by 1000.

1. Open the page, and press P to pause.
2. Turn off "Volunteer watchers paint zones too", at the foot of the panel. Fuel is now +1%, and Ships is 18.
3. Leave the mouse off the chart, and press Tab until the chart has the focus. Hold Shift and Left until the brush's ring reaches the left edge, and press Enter to put the brush down.
4. Hold Shift and Right until it reaches the right edge, and press Enter to lift it. The news is "Meridian and Clipper each add a ship. Albatross, Zephyr and Petrel detour." Fuel is −10%, and Ships is 20 +2.
5. Click Meridian in the list. It has 3 ships, which sail its legs at 12.9, 13.4 and 13.8 knots.
6. Press P to watch them, or click Undo to go back to 18 ships.

## The rules

### Zones and lanes

- **Periods.** The calendar offers "All year", which the page opens on, and twelve fortnights from "Spring 1–2" to "Winter 5–6". It marks today's fortnight, and those that have zones. Choosing a period changes nothing at sea, and `[` and `]` go through them.
- **Fortnights.** The year has 24 weeks, and takes about ten minutes. Every second is in just one fortnight, which lasts exactly two weeks from 00:00 on its first Monday, every year.
- **Painting.** A zone has a limit of 10 or 14 knots. It takes effect when the stroke ends, and belongs to the period that was chosen when the stroke began. Painting or erasing changes your zones only where the brush covers, and only in that period, where a later stroke paints over an earlier one.
- **Overlaps.** Between the all-year zones, today's fortnight's and the volunteers', the lowest limit wins.
- **The changeover.** The services learn of a zone only when it comes into force. One fortnight gives way to the next in a single change, at that very second, and they answer as they do to a stroke. If the limits stay the same, nothing happens.
- **Lanes.** A lane is always for all year, and a stroke of under 150 miles makes none. Nothing forces a ship into one.
- **Erase and Clear.** With a fortnight chosen, they take only its zones. With "All year" chosen, Erase takes the all-year zones, and all of any volunteers' zone that it touches or lane whose middle line it touches. Clear then takes all that you've drawn in every period, and the opening's lane too.
- **The volunteers.** They fly out to the herds and keep up to two zones, for three weeks each, unless you stand them down.

### Routes and timetables

- **Tracks.** A *track* is a way to sail one leg of a round trip. Each leg has a *direct* track. It may also have a *lane* track, which follows the lanes whatever the zones, a *detour* round the zones, and a *bent lane*, which does both. If one of those that it would have with every zone at 10 knots is quicker than them all, it has that too, as a *wide detour* or a *wide lane*. One that would touch the land is left out.
- **Comparing.** A service compares every mix of its legs' tracks, and nothing else. A track is measured in short, straight stretches. Each is counted as less than a mile too long, is slowed only by a zone in the rectangle around it, and is in a lane just when both of its ends are.
- **The cheapest route.** A service takes the cheapest of its compared routes that *fits*, which means that its legs can be sailed within the limits, and its stays made, in the service's number of weeks. Every service chooses again when the chart changes, and one does when its number of ships does.
- **Cost.** A route costs $600 for each tonne of fuel, less $80 for each mile in a lane. That rebate has no cap, so a cost can be below zero. A mile burns 60 kg at 10 knots, which goes up with the load and with the square of the speed, so hurrying never saves fuel.
- **Whole weeks.** A service's legs and port stays total a whole number of weeks, with one ship for each week. Every leg has time to be sailed.
- **Spare hours.** No spare hour would be worth more on another leg, where an hour's worth is the leg's load times the cube of its speed.

### How many ships a service runs

- **Choosing.** Every service starts on "Auto", which asks for its usual number of ships. That never changes, but you can open the service and choose any number from it up to three more, for all year. Only another choice changes yours, so Erase and Clear don't. A choice takes effect at once, even while paused, and the list marks each service that isn't on "Auto".
- **The number.** A service runs just the ships that are asked for if any compared route fits in that many weeks, even if more would save fuel. Otherwise it runs the fewest with which one does, and goes back as soon as it can. If you chose the number, the page says why it runs more.
- **Milder zones.** No service runs more ships than it would if every zone in force were of 10 knots.
- **One service at a time.** Choosing one service's ships leaves every other just as it was. Going between "Auto" and the usual number changes no service or ship.
- **Which ships come and go.** An added ship begins in the first port. The one that's given up is the last that's waiting there, if the others will be back in time for every sailing without it, or else the one that sailed last. One that's given up on its way round is still seen until it's back, so for a while there can be more hulls than weeks.

### Ships at sea

A ship *hurries* when it sails faster than its timetable's open-water speed for that leg. Its *turn* is the sailing that leaves the first port as many weeks after its present one as the service has ships. It has *lost* its turn if, even flat out, it would be more than two days late for it. That's judged afresh at each *change*, which here means a new chart or a different number of ships for its service.

- **Speeds.** Ships sail at 8 to 22 knots. One that has more time than it needs at 8 arrives early, and waits in port until it's due out.
- **Limits.** No ship plans to exceed a slow zone's limit, at any moment of its voyage. That includes ships that are at sea when the chart changes, and those that have been given up.
- **Port calls.** Each ship in a fleet goes from leg to leg in order. It takes just each port's stay, and sets out as soon as it's both ready and due out. However long a step of the clock is, no ship is left on a leg that it has finished.
- **Keeping time.** A ship that's ready on time leaves on time, with a plan to arrive on time, though a change can make it late. One that's in a fleet and hasn't lost its turn plans to be late only if it's going flat out wherever that's allowed.
- **Catching up.** Between changes, a late ship in a fleet that hasn't lost its turn makes up all of each leg's spare time, and never falls further behind. With no time to spare it stays exactly as late, since a service doesn't add a ship or skip a sailing to catch up.
- **Out of turn.** A ship that has lost its turn hurries only if it would otherwise be late for the sailing that it's needed for. Then it goes flat out, until a port from which the timetable's speed will do. Otherwise it keeps to that speed. Easing off never makes it late for that sailing, or any later if it's late already.
- **The needed sailing.** That ship is needed for the first sailing that it could make, and that no other would take on time or as soon as it could. So it doesn't race another ship for a sailing. If one of two such ships has to hurry, it's the one that sailed first.
- **Weekly sailings.** They're taken in order, and no two ships in a fleet hold the same one. No ship waits in its first port for a later week while a sailing that's still to come, and that it would be ready for, has no ship. One that would be more than two days late for a sailing waits for a later week's.
- **Carrying on.** A change cuts short no round trip, and lengthens no ship's cargo work. A ship at sea keeps its course, and changes only its speeds. Ships are added only when the fleet grows, and given up only when it shrinks.
- **Given up.** A ship that's given up after it has left the first port calls at the rest of its ports, and takes its whole stays. It isn't counted, and it never hurries, so if it's late it sails at the timetable's speed.

### Undo

- **What it takes back.** Undo takes back your last 100 strokes, Clears and choices of ships in order, even after their fortnights have passed. It returns the calendar to the period that each was made in, even for a lane or a number of ships. It brings back a volunteers' zone that you erased, unless that has lapsed or been replaced, or they've been stood down.
- **What counts.** Going from "Auto" to the usual number is a change to undo. Choosing what's already chosen isn't, and nor is a changeover.
- **No trace.** Changes with no time between them, as when the clock is paused, count at sea as one change, to the last chart and numbers of ships. So if they're taken back before any time passes, every service and ship is just as it was.
- **Reloading.** A reload starts afresh, without what you drew, and with every service on "Auto".

### What the page says

- **The figures.** They compare the sea with an unseen copy that has no zones or lanes, and the usual numbers of ships. Ships that you've chosen count in Ships, in the aim and in each estimate.
- **The risk.** It's that of the last three weeks, which are today so far and the twenty days before it. A ship at 10 knots or less is no risk, and no whale is ever killed.
- **The aim.** It's met just when the risk is cut by 75% or more, to the nearest percent, and there are two extra ships at most, both today and on average over those three weeks. When only the average fails, it's given rounded up to a tenth.
- **The news.** It gives the largest part of each service's answer to a change: ships that it adds or gives up, then a lane that it takes, and then a detour. Failing those, it goes by the highest of the Knots in the service's table. The service "speeds up to make up time" when that rises by 0.5 or more, and "eases off" when it falls by 0.5 or more.
- **The estimate.** With a fortnight chosen, the page says what ships and fuel it would take, counting the lanes, the all-year zones and its own, but not the volunteers'. That's exactly what Ships and Fuel will show then, if you change nothing more and the volunteers are stood down.

### What's drawn

- **Wakes and stains.** Wakes are colored by speed, and a pink stain lasts wherever fast hulls have met whales.
- **Zones.** Those in force are always drawn. When the chosen fortnight's aren't in force, they have broken edges, with crosses for 10 knots and dashes for 14. A piece with fewer than nine cells of the chart afloat is drawn as square tiles, over ships and whales and never less than 12 pixels wide. A zone on land isn't drawn, and a cell that's less than about a twentieth water counts as land.
- **The forecast.** With a fortnight chosen, each herd has a named outline of where it's expected: this time if that's today's fortnight, or else the next time that it comes. It takes in all that's within 200 miles of where the herd's ground will go, land included. In each fortnight of the first two years, the herd spends at least 80% of its time inside, and the outline covers at most 5% of the chart. Where a herd's name would run into its outline's, only the outline's is shown.
- **The view.** When the window changes size, a view of the whole ocean stays whole, and a zoomed one keeps its miles to the pixel and its middle, within the limits of zooming and dragging. In a wide window, the whole view leaves out the northernmost 150 miles, where the brush can still reach. A zoomed view can be dragged there.

## What's proved

These rules are proved for any zones, lanes and tracks.

- How a service measures, prices and picks its route, and divides its hours: **Comparing**, **The cheapest route**, **Cost**, **Whole weeks** and **Spare hours**.
- How many ships it runs: **One service at a time**, and **The number** apart from the page's words. So are the range of numbers in **Choosing**, and that only another choice changes yours.
- How its ships sail: **Limits**, **Port calls**, **Keeping time**, **Out of turn**, **Weekly sailings**, **Carrying on** and **Given up**. **Catching up** is proved within a round trip, and into the next if that's the ship's turn.
- **No trace**, given the same chart, tracks and numbers again, for any number of changes to the chart and for one service's ships at a time.
- The dates in **Fortnights**, the time to the next changeover, and when each fortnight next begins.
- That **Painting** given cells changes no other cell or period, and that a fortnight's limit is the lower of its own and the all-year one. So nothing that's done in a fortnight changes a limit outside its dates, or lifts an all-year limit.
- That **The estimate** comes true whenever the services have the chart, tracks and choices of ships that it was made for.
- **The aim**, given the risk and the three weeks' record of ships.

"Cheapest" and "fewest" are proved only among the routes that a service compares. It isn't proved that every week has a sailing, or that every calculation finishes. It's checked on each call, and not proved, that the proposals have the right number of services and legs, that a chosen number is one of those offered, and that the larger sums don't overflow.

## What's only tested

Every other rule is only tested, and so is the work that feeds the proved ones.

- **Making the chart.** Strokes become the right cells. The services' chart always has the lowest limits in force, which is compared with a plain model through strokes, Clears, Undos and changeovers. The ships are the same however the clock's steps fall.
- **Finding the tracks.** They go from berth to berth and keep off the land, a sample zone brings a detour, and a sample lane is followed. Three things are tried on random zones and lanes: that a milder zone never needs more hours or ships, that a leg keeps the tracks that it has with no zones, and that zones which wouldn't slow a service on its route never make it pay more.
- **Each service's own facts.** Its weeks, loads, stays and choice of ships reach the right service, and the choice outlasts strokes, Clears and changeovers.
- **Fuel.** The best division of the spare hours would save less than 1%. That's tried on trips of two to four legs, and on the seven services under random zones, with and without ships added.
- **Keeping up the sailings.** A ship moves evenly along each stretch. Once the chart is left alone, there's soon a sailing in every week, at most two days late, and on the hour if the timetable has time to spare. One whose hour has passed is still taken by a ship that can leave within two days of it, and none is made twice.
- **Finding the needed sailing.** Easing off loses or delays no sailing, and a ship that hurries out of its turn would otherwise have been late. Both are compared with a plain model, on the seven services and on samples whose ships are bunched.
- **Which ships are given up.** On a sample service, taking zones away costs no sailing or port call. If it's running on time, a zone that's taken back within a day stops no port call.
- **Undo.** It brings back the same chart, tracks and choices of ships, and leaves no trace of several services' choices.
- **The figures.** The risk is measured, and the extra ships are averaged by time over the same three weeks, so a change that's taken back at once adds nothing. Each estimate is made for the right chart and rounded as Fuel is. The news of speeds agrees with the tables, on random zones and lanes.
- **The whales and the volunteers.** The forecast's 80% and 5% are tried at three sizes of the clock's step.
- **The page.** Its tests follow the example above, read back its words, and look in the picture for each kind of thing. To check that every piece of zone over water can be seen, they look for random scraps, and for single cells at each zoom. A service's tables have to show whole, where narrower windows stand in for scroll bars. The tests use a software GPU, and the page hasn't been tried on a real one.

## Known limits

- Nothing checks that the best track is proposed, so a service can pay more or add a ship that it could have done without. In a close call, painting more zone can even save a ship.
- Trying a number of ships for a day or two makes sailings late. If you choose 5 for Meridian as the page opens, and "Auto" at hour 48, its next three sailings are about 29, 19 and 8 hours late.
- More ships leave a gap at a service's later ports, though its first port loses no sailing. If you choose 5 for Aurora as the page opens, it next leaves Norhaven at hour 262, and not at 22 and 190.
- A ship that's added while the clock is paused isn't drawn until time passes, so its "in port" floats over empty water. The figures and the list do change at once.
- The page doesn't say that Undo has a limit.
- The calendar marks a fortnight as having zones even if they're all on land, where you can't see them.
- Escape doesn't abandon a stroke, which is painted when you let go.
- Holding P down pauses and resumes with each repeat of the key.

## The code

It's all in site/src, where app.stet is the page. The tests beside app.stet drive that page.

- **rules/** is in whole numbers, and has all of the claims. Read it from clock.stet and chart.stet up to shipping.stet, whose proofs are in shipping_proofs.stet. fortnight.stet and zones.stet have the calendar, fleet_size.stet has a service's choice of ships, and aim.stet stands alone.
- **sea/** is the rest of the world, which world.stet moves on and changes. navigator.stet only proposes tracks, and the rules measure them and decide.
- **draw/** has the shaders, and scene.stet puts them in order. overlay.stet shades the zones, and scraps.stet draws their smallest pieces. There are no images.
- **ui/** has the page's tools and its panel. session.stet has its state, and Undo.
- **helpers/** has what the tests share.

The page uses Stet's look, icons, data_table, dialog, tabs, toasts, tooltips, shortcuts, gestures, undo and zoomable's buttons. It leaves Zoomable itself, which scales markup, since the chart has to be drawn again for each view and a drag has to paint. It leaves panes too, since the panel needs only one width. A service's ships are the look's segmented buttons, and not tabs or radio buttons, whose arrows would make a change of each number on the way.
