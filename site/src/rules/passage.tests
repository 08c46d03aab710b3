import ../helpers/samples { eastward }

fn passage(ways: [Way]) -> Passage {
  Passage { tracks: ways.map(way => Track { way, points: eastward(3) }), load: 100, stay: 24 }
}

test "every mix of the legs' tracks is compared" {
  passages = [passage([:direct, :detour]), passage([:direct]), passage([:direct, :lane])]
  expect routes(passages, Chart.blank()).map(route => route.map(leg => leg.way.name).join(" "))
    == ["direct direct direct", "direct direct lane", "detour direct direct", "detour direct lane"]
}

test "four legs of three tracks each make 81 different routes" {
  found = routes(List.filled(4, passage([:direct, :detour, :lane])), Chart.blank())
  expect found.size == 81 and Set.of(found.map(route => route.map(leg => leg.way))).size == 81
}
