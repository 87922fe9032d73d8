import random
import shading { direction, vec2 }
import ../rules/routes { Routes }
import ./streets { lay_out }

test "a stroke in any direction joins its two ends, even across a canal" {
  isle = Island()
  for turn in 0..300 {
    (from, to) = (direction(F32(turn) * 1.7) * vec2(36, 20), direction(F32(turn)) * vec2(36, 20))
    var laid = Lanes(isle.neighbors)
    for lane in (Stroke { from, to }).lanes_drawn(isle) { laid.draw(lane.a, lane.b) }
    ends = [from, to].filter_map(place => isle.person_near(place, 9))
    expect Routes.grow(laid, isle.king).connect(ends[0], ends[1])
  }
}

test "a tap draws the one lane that's under it, and a tap at sea draws none" {
  isle = Island()
  (between, at_sea) = (vec2(0.4, 0.1), vec2(50, 0))
  expect Stroke { from: between, to: between }.lanes_drawn(isle)
    == [Pair { a: isle.king, b: isle.king + 1 }]
  expect Stroke { from: at_sea, to: at_sea }.lanes_drawn(isle).is_empty()
}

test "any two neighbors can be joined by a tap between them" {
  set_time_limit(2m)
  isle = Island()
  for a, others in isle.neighbors {
    for b in others {
      place = isle.place_of(a).mix(isle.place_of(b), if a < b { 0.5 } else { 0.3 })
      drawn = Stroke { from: place, to: place }.lanes_drawn(isle)
      expect drawn == [Pair { a, b }] or drawn == [Pair { a: b, b: a }]
    }
  }
}

test "a tap cuts one lane, and a slash cuts the town in two" {
  isle = Island()
  var rng = random.new(1)
  var laid = lay_out(:paved, isle, edit rng)
  tap = Stroke { from: vec2(0.5, 0), to: vec2(0.5, 0) }
  expect tap.lanes_cut(isle, laid) == [Pair { a: isle.king, b: isle.king + 1 }]

  slash = Stroke { from: vec2(2.2, -30), to: vec2(2.3, 30) }
  for lane in slash.lanes_cut(isle, laid) { laid.cut(lane.a, lane.b) }
  halves = Routes.grow(laid, isle.king)
  expect halves.connect(isle.king, isle.king - 5) and not halves.connect(isle.king, isle.king + 5)
}
