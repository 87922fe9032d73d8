import shading { vec2 }
import ../helpers { across_the_island, drag, marked_bridge, tap }
import ./attempt { Attempt }

fn entry(score: Str, built: Str, cut: Str = "") -> Text {
  "\{\"score\":{score},\"plan\":\{\"built\":[{built}],\"cut\":[{cut}]}}"
}

const bridge = `{"a":1423,"b":1424}`

test "a plan reads back with the lanes that it built and those that it cut" {
  var attempt = Attempt(:lost_bridge)
  tap(edit attempt, :draw, marked_bridge)
  expect json.encode(Best { score: 2697, plan: attempt.plan }) == entry("2697", bridge)

  tap(edit attempt, :draw, vec2(0.25, 0.43))
  tap(edit attempt, :draw, vec2(0.75, 0.43))
  tap(edit attempt, :cut, vec2(0.5, 0))
  expect attempt.world.gap is none and attempt.plan.cut.size == 1
  saved = Best.read(json.encode(Best { score: 9, plan: attempt.plan }), :lost_bridge)
    else panic("it was refused")
  expect Attempt(:lost_bridge, plan: saved.plan).world.town == attempt.world.town
}

test "an entry is ignored if it's damaged, or if its plan couldn't have been run" {
  set_time_limit(2m)
  expect Best.read(entry("2697", bridge), :lost_bridge) is not none
  for text in [
    "",
    "nonsense",
    "null",
    "[]",
    `{"score":2697}`,
    `{"score":2697,"plan":{}}`,
    entry("2697", bridge)[..30],
    entry("0", bridge),
    entry("-5", bridge),
    entry("1.5", bridge),
    entry(`"9"`, bridge),
    entry("2697", ""),
    entry("2697", bridge + `,{"a":0,"b":900}`),
    entry("2697", bridge + `,{"a":1424,"b":1423}`),
    entry("2697", bridge + `,{"a":3570,"b":3571}`),
    entry("2697", bridge + `,{"a":-1,"b":0}`),
    entry("2697", bridge + `,{"a":1785,"b":1786}`),
    entry("2697", bridge, cut: bridge),
    entry("2697", bridge, cut: `{"a":1785,"b":1786}`),
  ] {
    expect Best.read(text, :lost_bridge) is none
  }
}

test "a saved plan may have thirty new lanes, but not thirty-one" {
  var attempt = Attempt(:lost_bridge)
  drag(edit attempt, :draw, across_the_island())
  lanes = attempt.plan.built.map(lane => `{"a":` + "{lane.a}" + `,"b":` + "{lane.b}}")
  count = each(29, 30)
  text = entry("2697", (lanes[..count] + [bridge]).join(","))
  expect (Best.read(text, :lost_bridge) is none) == (count == 30)
}

test "only fewer beats replace a best, and a tie keeps the first plan" {
  var kept = Bests(), attempt = Attempt(:lost_bridge)
  tap(edit attempt, :draw, marked_bridge)
  expect kept.offer(:lost_bridge, Best { score: 2000, plan: Plan() })
  for score in [2000, 2001] {
    expect not kept.offer(:lost_bridge, Best { score, plan: attempt.plan })
  }

  expect kept.all.get(:lost_bridge) == Best { score: 2000, plan: Plan() }
  expect kept.offer(:lost_bridge, Best { score: 1999, plan: attempt.plan })
  expect kept.all.get(:lost_bridge) == Best { score: 1999, plan: attempt.plan }
}
