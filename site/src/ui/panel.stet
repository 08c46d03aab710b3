// The panel beside the chart, which says how the whales and the shipping lines are faring.
import icons { Icon }
import ../sea/risk { Tally }
import ./commands
import ./help { Legend }
import ./planner { Planner }
import ./services { Services }
import ./session
import ./summary { Summary, signed_percent, words_for }

pub view Panel() {
  <aside>
    <header>
      <h1>"Slow Water for Whales"</h1>
      <Clock/>
    </header>
    <Planner/>
    <Figures summary={session.summary}/>
    <Services/>
    <Legend/>
    <label class="watchers">
      <input
        type="checkbox"
        role="switch"
        checked={session.has_watchers}
        on.change={session.set_watchers(checked)}
      />
      "Volunteer watchers paint zones too"
    </label>
  </aside>
}

view Clock() {
  <div class="clock">
    <p class="date">{session.summary.date}</p>
    <button
      class="ghost icon small"
      aria-label="Pause"
      data-tip="Pause"
      aria-pressed={session.tempo is :paused}
      on.click={session.toggle(:paused)}
    >
      <Icon name={icons.pause}/>
    </button>
    <button
      class="ghost icon small"
      aria-label="Fast forward"
      data-tip="Fast forward"
      aria-pressed={session.tempo is :fast}
      on.click={session.toggle(:fast)}
    >
      <Icon name={icons.fast_forward}/>
    </button>
    <button
      class="ghost icon small"
      aria-label="How it works"
      data-tip="How it works"
      on.click={commands.show_help(true)}
    >
      <Icon name={icons.info}/>
    </button>
  </div>
}

view Figures(summary: Summary) {
  <section aria-label="Compared with no zones or lanes">
    <dl class="figures">
      <div tabindex="0" data-tip="Over the last three weeks, compared with no zones or lanes">
        <dt>"Risk to whales"</dt>
        <dd class="risk">{signed_percent(summary.risk_change)}</dd>
      </div>
      <div tabindex="0" data-tip="In the services' timetables, compared with no zones or lanes">
        <dt>"Fuel"</dt>
        <dd>{signed_percent(summary.fuel_change)}</dd>
      </div>
      <div tabindex="0" data-tip="A service needs one ship for each week of its round trip">
        <dt>"Ships"</dt>
        <dd>
          "{summary.ships}"
          if summary.extra_ships > 0 { <small>" +{summary.extra_ships}"</small> }
        </dd>
      </div>
    </dl>
    <RiskByWeek weeks={summary.weeks}/>
    <p class="aim" class.met={summary.meets_aim()}>{words_for(summary.verdict)}</p>
  </section>
}

// Each week's bar stands in front of a gray one, for what the risk would have been.
view RiskByWeek(weeks: List<Tally>) {
  tallest = weeks.map(week => F64(max(week.actual, week.unguarded))).max() else 0.0
  scale = 30 / max(tallest, 1)

  <svg
    class="history"
    viewBox="0 -30 120 30"
    preserveAspectRatio="none"
    role="img"
    tabindex="0"
    aria-label="The risk in each week"
    data-tip="The risk in each week. Gray is what it would have been"
  >
    for i, week in weeks key i {
      x = (12 - weeks.size + i) * 10
      (unguarded, actual) = (F64(week.unguarded) * scale, F64(week.actual) * scale)
      <rect class="unguarded" x={x} y={-unguarded} width="9" height={unguarded}/>
      <rect class="actual" x={x} y={-actual} width="9" height={actual}/>
    }
  </svg>
}
