// The ports, and the shipping lines that call at them.
import shading { Vec2, vec2 }

// The town is on the shore, and ships berth a little way off it.
pub table Port | label: Str   | town: Vec2       | berth: Vec2 {
  kittiwake    | "Kittiwake"  | vec2(495, 462)   | vec2(505, 535)
  merrow       | "Merrow"     | vec2(232, 975)   | vec2(315, 965)
  saltmarch    | "Saltmarch"  | vec2(432, 2290)  | vec2(485, 2200)
  skerry       | "Skerry"     | vec2(2130, 505)  | vec2(2130, 590)
  norhaven     | "Norhaven"   | vec2(3015, 408)  | vec2(2990, 485)
  ansel        | "Cape Ansel" | vec2(2945, 1386) | vec2(2865, 1386)
  tamarind     | "Tamarind"   | vec2(3115, 2400) | vec2(3055, 2335)
  halfway      | "Halfway"    | vec2(1730, 1282) | vec2(1700, 1365)
  coralie      | "Coralie"    | vec2(1262, 1992) | vec2(1245, 1915)
}

// `stay` is the hours in each port, and `first_hour` is when in the week a round trip begins.
pub table Line | label: Str  | color: u32 | usual_weeks: Size | stay: Size | first_hour: Size {
  aurora       | "Aurora"    | 0x6fb4ff   | 2                 | 26         | 10
  meridian     | "Meridian"  | 0xffd45e   | 2                 | 22         | 58
  monsoon      | "Monsoon"   | 0xff8f6b   | 2                 | 18         | 106
  albatross    | "Albatross" | 0xf2f2ea   | 3                 | 44         | 82
  zephyr       | "Zephyr"    | 0x8fe07a   | 3                 | 48         | 34
  clipper      | "Clipper"   | 0xff8fc0   | 2                 | 47         | 130
  petrel       | "Petrel"    | 0xb49cff   | 4                 | 46         | 154
}

// `load` is a percentage of the usual fuel burn, for the cargo that's carried on from this port.
pub data Call { port: Port, load: Size }

pub fn Line.calls(self) -> List<Call> {
  calls: List<(Port, Size)> = match self {
    :aurora => [(:kittiwake, 125), (:norhaven, 75)]
    :meridian => [(:merrow, 112), (:halfway, 105), (:ansel, 92)]
    :monsoon => [(:saltmarch, 85), (:coralie, 90), (:tamarind, 115)]
    :albatross => [(:tamarind, 130), (:halfway, 115), (:kittiwake, 75)]
    :zephyr => [(:saltmarch, 80), (:norhaven, 100), (:skerry, 125)]
    :clipper => [(:norhaven, 112), (:ansel, 108), (:tamarind, 92)]
    :petrel => [(:skerry, 120), (:merrow, 90), (:tamarind, 115), (:coralie, 75)]
  }

  calls.map(((port, load)) => Call { port, load })
}

// The port at the end of a leg.
pub fn Line.destination(self, leg: Size) -> Port {
  calls = @calls()
  calls[(leg + 1) % calls.size].port
}
