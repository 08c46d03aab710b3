const usual = Stance { weeks: 2, detours: 0, lanes: 0, fuel: 1000 }

fn news_of(changes: [Stance]) -> Text {
  before = Situation { stances: List.filled(7, usual), zones: [] }
  stances = List.filled_by(7, i => changes.get(i) else usual)
  Situation { stances, zones: [] }.news_since(before)
}

expect news_of([Stance { ..usual, fuel: 1020 }]) == ""
expect news_of([usual, Stance { ..usual, fuel: 900 }]) == "Meridian eases off."

test "services that answer alike share a sentence, and the largest answers come first" {
  (hurrying, grown) = (Stance { ..usual, fuel: 1200 }, Stance { ..usual, weeks: 3, detours: 1 })
  expect news_of([hurrying, hurrying, grown, hurrying])
    == "Monsoon adds a ship. Aurora, Meridian and Albatross speed up to make up time."
}

test "a service that adds two ships is said to add two" {
  expect news_of([Stance { ..usual, weeks: 4 }, Stance { ..usual, weeks: 3 }])
    == "Aurora adds 2 ships. Meridian adds a ship."
}

type Fleet = Int where 2 <= it <= 7

// The change that a reader would take from the news, in a line's number of ships.
fn ships_told(news: Str, line: Line) -> Int {
  sentence = news.split('.').list().first_where(it => it.contains(line.label)) else return 0
  words = sentence.words().list()
  count = if words[words.size - 2] == "a" { 1 } else { words[words.size - 2].to_int() else 0 }
  if sentence.contains(" add") { count } else if sentence.contains(" up ") { -count } else { 0 }
}

test "whatever the fleets do, the news gives each one's change in ships" (
  before: [Fleet; 7],
  after: [Fleet; 7],
) {
  situations = [before, after].map(fleets => Situation {
    stances: fleets.map(weeks => Stance { ..usual, weeks }),
    zones: [],
  })

  news = situations[1].news_since(situations[0])
  for i, line in Line.all { expect ships_told(news, line) == after[i] - before[i] }
}
