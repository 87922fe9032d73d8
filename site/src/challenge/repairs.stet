// The lanes that Start's carpenters build: the one that the ripple marks, then the one that it
// would mark next, and so on. Growing the routes afresh after each of thousands would take seconds,
// so one search finds them all.
import ../island/island { Island }
import ../rules/lanes { Pair }
import ../rules/town { Town }

// A step from someone who's joined to the king, to a neighbor. If it needs a new lane, `gain` is
// the size of the group that it would join. `way` says which neighbor was taken at each step from
// the king.
data Step { lane: Pair, gain: Size?, way: List<u8> }

// A group is explored by its own lanes before the largest of the rest is joined. Ties go as the
// routes' ranks do when the lanes are in order: to the shorter way, and then to the earlier turn.
fn goes_first(one: Step, other: Step) -> Bool {
  if one.gain != other.gain {
    return one.gain is none or (one.gain is some(a) and other.gain is some(b) and a > b)
  }

  if one.way.size != other.way.size { one.way.size < other.way.size } else { one.way < other.way }
}

pub fn lanes_needed(isle: Island, town: Town) -> List<Pair> {
  var sizes = List.filled(isle.population(), Size(0))
  for node in town.routes.nodes { sizes[node.root] += 1 }

  var is_joined = List.filled(isle.population(), false), needed = List<Pair>(), steps = Heap<Step>()
  steps.push(Step { lane: Pair { a: isle.king, b: isle.king }, gain: none, way: [] }, goes_first)
  while steps.pop(goes_first) is some(step) {
    here = step.lane.b
    if is_joined[here] { continue }
    is_joined[here] = true
    if step.gain is not none { needed.push(step.lane) }
    for turn, next in isle.neighbors[here] {
      has_lane = town.lanes.join(here, next)
      if is_joined[next] or (town.routes.connect(here, next) and not has_lane) { continue }
      gain = if has_lane { none } else { sizes[town.routes.nodes[next].root] }
      onward = Step { lane: Pair { a: here, b: next }, gain, way: step.way + [u8(turn)] }
      steps.push(onward, goes_first)
    }
  }

  needed
}
