// The calendar, which chooses when the zones that are painted will be in force.
import widgets/tabs
import ../rules/fortnight { Fortnight }
import ./session

pub view Planner() {
  <section class="planner" aria-label="Calendar">
    <tabs.Tabs
      id="calendar"
      aria-label="When to paint zones for"
      items={session.periods}
      selected={session.period}
      on.select={session.set_period(value)}
    >
      view label(period) {
        match period {
          :all_year => <span class="dates">"All year"</span>
          :during(fortnight) => <Dates fortnight={fortnight}/>
        }
      }
    </tabs.Tabs>
    <tabs.Panel id="calendar">
      <p role="status" class.estimate={session.estimate is not none}>
        {session.estimate else "Choose a fortnight to plan its zones."}
      </p>
    </tabs.Panel>
  </section>
}

view Dates(fortnight: Fortnight) {
  (is_today, has_zones) = (fortnight == session.summary.today, session.zoned.has(fortnight))

  <span class="dates" class.today={is_today} class.zoned={has_zones}>
    <small>"{fortnight.season} "</small>
    {fortnight.weeks()}
  </span>
  if is_today { <span class="sr-only">" (today)"</span> }
  if has_zones { <span class="sr-only">" (has zones)"</span> }
}
