import random
import shading { vec2 }
import ../island/gaps { worst_gap }
import ../island/strokes { Stroke }
import ../rules/hats { Hats }
import ../rules/lanes { Lanes }
import ../rules/routes { Routes }
import ./challenges { Challenge }

// A slow model: build the lane that the ripple marks, and look again.
fn follow_the_ripple(isle: Island, laid: Lanes) -> List<Pair> {
  var built = List<Pair>(), now = laid.in_order()
  while worst_gap(isle, Routes.grow(now, isle.king)) is some(gap) {
    built.push(gap.lane)
    now = now.plus([gap.lane]).in_order()
  }

  built
}

fn needed_for(isle: Island, laid: Lanes) -> List<Pair> {
  lanes_by_the_ripple(isle, Town(Hats(isle.population()), laid.in_order(), isle.king))
}

test "after any slashes, they build the lanes that the ripple would mark, in its order" {
  set_time_limit(5m)
  (challenge, slashes) = (each(Challenge.all), each(0, 1, 5))
  isle = Island()
  var laid = challenge.setup(isle).lanes, rng = random.new(Int(challenge) * 10 + slashes)
  for _ in 0..slashes {
    ends = List.filled_by(2, _ => vec2(F32(rng.between(-45, 45)), F32(rng.between(-25, 25))))
    for lane in (Stroke { from: ends[0], to: ends[1] }).lanes_cut(isle, laid) {
      laid.cut(lane.a, lane.b)
    }
  }

  expect needed_for(isle, laid) == follow_the_ripple(isle, laid)
}

test "they follow the ripple through hundreds of ties, in groups that have loops" {
  set_time_limit(5m)
  percent_kept = each(0, 25, 40)
  isle = Island()
  var rng = random.new(percent_kept)
  kept = Challenge.narrow_bridges.setup(isle).lanes.all().filter(_ => rng.below(100) < percent_kept)
  laid = Lanes(isle.neighbors).plus(kept)
  needed = needed_for(isle, laid)
  expect needed.size > 100 and needed == follow_the_ripple(isle, laid)
}
