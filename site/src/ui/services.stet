// The list of services. Each has its round trip as a bar, and opens to show how it was chosen.
import shading { Rgb, srgb }
import extra/data_table
import ../draw/wakes
import ../rules/clock { week_hours }
import ../sea/lines { Line }
import ./schedule { Schedule }
import ./session

pub view Services() {
  <ul class="services" aria-label="Services">
    for schedule in session.schedules {
      is_open = session.open_line == schedule.line
      setting = session.sizes[Int(schedule.line)].chosen.map(ships => "set to {ships}")
      <li class.open={is_open}>
        <button
          class="plain service"
          aria-label={schedule.line.label}
          aria-description={setting}
          aria-expanded={is_open}
          on.click={session.set_open_line(if is_open { none } else { schedule.line })}
        >
          <Heading schedule={schedule} setting={setting}/>
          <RoundTrip schedule={schedule}/>
        </button>
        if is_open { <Details schedule={schedule}/> }
      </li>
    }
  </ul>
}

// `setting` is none for a service that's on "Auto".
view Heading(schedule: Schedule, setting: Text?) {
  (red, green, blue) = channels(srgb(schedule.line.color))

  <span class="heading">
    <svg viewBox="0 0 10 10" aria-hidden="true">
      <circle cx="5" cy="5" r="5" fill="rgb({red} {green} {blue})"/>
    </svg>
    <b>{schedule.line.label}</b>
    if schedule.ways.any(way => way.is_detour) { <span class="tag">"detour"</span> }
    if schedule.ways.any(way => way.is_lane) { <span class="tag">"lane"</span> }
    if setting is some(words) { <span class="tag setting">{words}</span> }
    <span class="fleet" class.grown={schedule.extra_ships > 0}>
      "{schedule.weeks} ships"
      if schedule.extra_ships > 0 { " (+{schedule.extra_ships})" }
    </span>
  </span>
}

// Time runs from left to right. The gaps are port stays, the ticks are weeks, and each marker is a
// ship.
view RoundTrip(schedule: Schedule) {
  scale = 280 / F64(schedule.weeks * week_hours)

  <svg class="round-trip" viewBox="-3 0 286 14" aria-hidden="true">
    <rect class="stay" x="0" y="7" width="280" height="2"/>
    for i, span in schedule.spans key i {
      (red, green, blue) = channels(wakes.color_of(span.knots))
      <rect
        x={span.from * scale}
        y="5"
        width={(span.to - span.from) * scale}
        height="6"
        fill="rgb({red} {green} {blue})"
      />
    }
    for week in 0..=schedule.weeks {
      <rect class="tick" x={F64(week * week_hours) * scale - 0.5} y="11" width="1" height="3"/>
    }
    for i, hours in schedule.ship_hours key i {
      <path class="marker" d="M{hours * scale} 7 l-4 -7 h8 z"/>
    }
  </svg>
}

view Details(schedule: Schedule) {
  live leg_columns = [
    data_table.column("label", "Bound for", sortable: false, cell_class: "wrap"),
    data_table.column("leaves", "Sails", sortable: false),
    data_table.column("hours", "Hours", sortable: false),
    data_table.column("spare", "Spare", sortable: false),
    data_table.column("knots", "Knots", sortable: false, numeric: true),
  ]
  live route_columns = [
    data_table.column("ways", "Routes compared", sortable: false, cell_class: "wrap"),
    data_table.column("miles", "Miles"),
    data_table.column("cost", "Cost"),
  ]
  live legs = data_table.table(schedule.legs, leg => leg.label, @leg_columns, is_paged: false)
  live routes = data_table.table(
    schedule.routes,
    route => route.ways,
    @route_columns,
    default_sort: "cost",
    is_paged: false,
  )

  <div class="details">
    <ShipChooser line={schedule.line}/>
    <data_table.Table table={@legs} label="Legs" class="legs" cards={false}/>
    <data_table.Table table={@routes} label="Routes" class="routes" cards={false}>
      view cell(route, field) {
        <span class.taken={route.is_taken}>
          match field {
            "ways" => "{route.ways}"
            "miles" => "{route.miles.with_commas()}"
            else => if route.cost is some(cost) { "{dollars(cost)}" } else { "too slow" }
          }
        </span>
      }
    </data_table.Table>
  </div>
}

view ShipChooser(line: Line) {
  // The schedules are a moment behind a choice, so this goes by the world itself.
  live running = session.world.shipping.services[Int(line)].fleet.size
  size = session.sizes[Int(line)]

  <div class="chooser">
    <span>"Ships to run"</span>
    <div class="segmented" role="group" aria-label="Ships for {line.label}">
      <button aria-pressed={size.chosen is none} on.click={session.choose_ships(line, none)}>
        "Auto"
      </button>
      for ships in size.offers() {
        <button aria-pressed={size.chosen == ships} on.click={session.choose_ships(line, ships)}>
          "{ships}"
        </button>
      }
    </div>
    <p role="status">
      if size.chosen is some(ships) and @running > ships {
        "With the zones in force, it found no route that keeps the port times with {ships} ships, so it runs {@running}."
      }
    </p>
  </div>
}

fn dollars(thousands: Int) -> Text {
  sign = if thousands < 0 { "−" } else { "" }
  "{sign}${thousands.abs().with_commas()}k"
}

expect [1234, 0, -255].map(dollars) == ["$1,234k", "$0k", "−$255k"]

fn channels(color: Rgb) -> (Int, Int, Int) {
  level = color.to_srgb() * 255
  (level.r.to_int_clamped(), level.g.to_int_clamped(), level.b.to_int_clamped())
}
