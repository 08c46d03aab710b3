// What the colors mean, and how the world works.
import widgets/dialog { Dialog }
import widgets/shortcuts
import ../rules/timetable { rebate_per_lane_mile }
import ./commands

pub view Legend() {
  <section class="legend" aria-label="Key">
    <div class="speeds">
      <span>"Wakes, in knots"</span>
      <div><i>"10"</i><i>"14"</i><i>"18"</i><i>"22"</i></div>
    </div>
    <p><i class="swatch zone"></i>"A slow zone that's in force"</p>
    <p>
      <i class="swatch planned">"+"</i>
      <i class="swatch planned gentle">"−"</i>
      "10 or 14 knots, planned and not in force"
    </p>
    <p><i class="swatch outline"></i>"Where a herd is expected in the chosen fortnight"</p>
    <p>
      <i class="swatch today"></i>
      "Today's fortnight"
      <i class="swatch zoned"></i>
      "One that has zones"
    </p>
    <p><i class="swatch stain"></i>"Where fast hulls have met whales"</p>
    <p><i class="swatch ring"></i>"A near miss"</p>
  </section>
}

pub view Help() {
  <Dialog aria-label="How it works" on.close={commands.show_help(false)}>
    <h2 tabindex="-1" autofocus>"How it works"</h2>
    <p>
      "Each service calls at its ports on the same day of every week, so its round trip takes a whole number of weeks, with one ship for each. Its bar shows that trip: the colors are speeds, the gaps are stays in port, and the markers are its ships."
    </p>
    <p>
      "Twice the speed burns four times the fuel for each mile, so a service spreads its spare hours over its legs, and gives most to those where it's deep with cargo. Hours that are lost in a slow zone have to be made up elsewhere, perhaps among other whales."
    </p>
    <p>
      "A service compares going straight, going round your zones and following your lanes, where it earns ${rebate_per_lane_mile} a mile. A bent lane follows them but gives way to your zones, and a wide detour or lane keeps as clear of 14 knot zones as of 10 knot ones. The service takes the cheapest route that keeps its port times. If none does, it adds a week and a ship. A ship that's no longer needed finishes its round trip without hurrying, and isn't counted."
    </p>
    <p>
      "Another ship gives a service another week, so it can slow down. Open a service to choose its ships: “Auto”, or a number from its usual one up to three more. It then runs that many in every fortnight, and more only while it finds no route through your zones that keeps its port times. Undo takes a choice back, but Erase and Clear leave it alone."
    </p>
    <p>
      "The calendar says when the zones that you paint are in force: all year, or for one fortnight of every year. Where zones overlap, the lowest limit wins, and the lines learn of each only when it comes into force. Until then, the chosen fortnight's zones have broken edges, with crosses for 10 knots and dashes for 14. The smallest pieces of any zone are drawn as squares. Lanes are always for all year."
    </p>
    <p>
      "Choose a fortnight to see an outline of where each herd is expected: this time if it's today's, or else the next time that it comes. The estimate under the calendar counts the lanes, the all-year zones and that fortnight's, but not the volunteers'. Erase and Clear then take only that fortnight's zones. With “All year” chosen, Erase spares the fortnights, and Clear takes all that you've drawn. Undo returns to the choice that a change was made in."
    </p>
    <p>
      "With a keyboard, Tab to the chart. The arrows move it, + and − zoom, and 0 shows it all. Shift with an arrow moves the brush, and Enter puts it down and lifts it again. In the calendar, Left and Right choose. Enter opens a service, and Tab goes on to its numbers of ships."
    </p>
    <shortcuts.Sheet commands={commands.commands}/>
    <button class="primary" on.click={commands.show_help(false)}>"Back to sea"</button>
  </Dialog>
}
