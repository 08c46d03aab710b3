// What the colors mean, and how the world works.
import widgets/dialog { Dialog }
import widgets/shortcuts
import ../rules/timetable { rebate_per_lane_mile }
import ./commands

pub view Legend() {
  <section class="legend" aria-label="Key">
    <div class="speeds">
      <span>"Wakes, in knots"</span>
      <div><i>"10"</i><i>"14"</i><i>"18"</i><i>"22"</i></div>
    </div>
    <p><i class="swatch zone"></i>"A slow zone"</p>
    <p><i class="swatch stain"></i>"Where fast hulls have met whales"</p>
    <p><i class="swatch ring"></i>"A near miss"</p>
  </section>
}

pub view Help() {
  <Dialog aria-label="How it works" on.close={commands.show_help(false)}>
    <h2 tabindex="-1" autofocus>"How it works"</h2>
    <p>
      "Each service calls at its ports on the same day of every week, so its round trip takes a whole number of weeks, with one ship for each. Its bar shows that trip: the colors are speeds, the gaps are stays in port, and the markers are its ships."
    </p>
    <p>
      "Twice the speed burns four times the fuel for each mile, so a service spreads its spare hours over its legs, and gives most to those where it's deep with cargo. Hours that are lost in a slow zone have to be made up elsewhere, perhaps among other whales."
    </p>
    <p>
      "A service compares going straight, going round your zones and following your lanes, where it earns ${rebate_per_lane_mile} a mile. It takes the cheapest route that keeps its port times. If none does, it adds a week and a ship. A ship that's no longer needed finishes its round trip without hurrying, and isn't counted."
    </p>
    <p>
      "With a keyboard, Tab to the chart. The arrows move it, + and − zoom, and 0 shows it all. Shift with an arrow moves the brush, and Enter puts it down and lifts it again."
    </p>
    <shortcuts.Sheet commands={commands.commands}/>
    <button class="primary" on.click={commands.show_help(false)}>"Back to sea"</button>
  </Dialog>
}
