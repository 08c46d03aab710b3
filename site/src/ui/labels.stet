// Names that float over the chart: the ports, the herds, their forecasts, and the speeds of the
// open service's ships.
import shading { Vec2, vec2 }
import ../draw/lens { Lens }
import ../draw/ships
import ../sea/forecast { forecast }
import ../sea/lines { Port }
import ../sea/whales { Species, middle_of_herd }
import ./hand
import ./session

pub view Labels() {
  <div class="labels">
    for port in Port.all {
      // A name goes on the landward side of its town, where no ship will cover it.
      distance = pixels_clear_of(ships.marker_radius(hand.lens), hand.lens)
      drop = if port.berth.y > port.town.y + 30 { -distance } else { distance }
      <Label class="port" at={port.town} drop={drop}>{port.label}</Label>
    }
    <Herds/>
    <Speeds/>
  </div>
}

view Herds() {
  chosen = session.period.fortnight()
  outlines = chosen.map(fortnight => forecast(fortnight, session.world.shipping.now)) else []

  for species in Species.all {
    at = middle_of_herd(session.world.whales, species) - vec2(0, 200)
    outline = outlines.first_where(it => it.species == species)
    if outline is some(expected) and chosen is some(fortnight) {
      <Label class="forecast" at={expected.middle()} drop={0}>
        "{species.label} "
        <small>{fortnight.label()}</small>
      </Label>

      // Where the two names would run together, the outline's serves for both.
      apart = ((at - expected.middle()) / hand.lens.scale - vec2(0, 8)).abs()
      if apart.x < 100 and apart.y < 22 { continue }
    }

    <Label class="herd" at={at} drop={-8}>{species.label}</Label>
  }
}

view Speeds() {
  vessels = session.world.traffic.vessels.filter(vessel => vessel.line == session.open_line)
  drop = -pixels_clear_of(ships.half_length(hand.lens), hand.lens)

  for vessel in vessels key vessel.id {
    <Label class="speed" at={vessel.at} drop={drop}>
      if vessel.knots > 0 { "{vessel.knots.to_fixed(0)} knots" } else { "in port" }
    </Label>
  }
}

// How far a label's middle has to be from that of something which reaches this many miles.
fn pixels_clear_of(miles: F32, lens: Lens) -> F32 { miles / lens.scale + 10 }

// The label is `drop` pixels below its place.
view Label(at: Vec2, drop: F32, children: view(), ...span) {
  pixel = hand.lens.pixel_of(at)
  <span ... style.transform="translate({F64(pixel.x)}px, {F64(pixel.y) + F64(drop)}px)">
    children()
  </span>
}
