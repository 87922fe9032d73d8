// The lanes that Start's carpenters build: the one that the ripple marks, then the one that it
// would mark next, and so on. Growing the routes afresh after each of thousands would take seconds,
// so one search finds them all.
import ../island/island { Island }
import ../rules/hats { Person }
import ../rules/lanes { Pair }
import ../rules/town { Town }

// A step from someone who's joined to the king, to the neighbor whom they list at `turn`. It ends
// `depth` lanes from the king. `gain` is the size of the group that a new lane there would join,
// and 0 if there's a lane already.
data Step { from: Person, to: Person, turn: Size = 0, depth: Int = 0, gain: Size = 0 }

// The ripple marks the way to the largest group. Ties go as the routes' ranks do when the lanes are
// in order: to the shorter way from the king, and then to the earlier turn where the two ways part.
fn is_marked_first(one: Step, other: Step, arrivals: [Step?]) -> Bool {
  if one.gain != other.gain { return one.gain > other.gain }
  if one.depth != other.depth { return one.depth < other.depth }
  var a = one, b = other
  while a.from != b.from {
    a = arrivals[a.from] else panic("a step came from nowhere")
    b = arrivals[b.from] else panic("a step came from nowhere")
  }

  a.turn < b.turn
}

pub fn lanes_needed(isle: Island, town: Town) -> List<Pair> {
  var sizes = List.filled(isle.population(), Size(0))
  for node in town.routes.nodes { sizes[node.root] += 1 }

  // `arrivals` has the step that reached each person who's been joined.
  var arrivals = List<Step?>.filled(isle.population(), none), needed = List<Pair>()
  var walks = Deque<Step>(), gaps = Heap<Step>()
  walks.push_back(Step { from: isle.king, to: isle.king })
  loop {
    // A group is explored by its own lanes before the next one is joined.
    step = walks.pop_front()
      else (gaps.pop((a, b) => is_marked_first(a, b, arrivals)) else return needed)
    from = step.to
    if arrivals[from] is not none { continue }
    arrivals[from] = step
    if step.gain > 0 { needed.push(Pair { a: step.from, b: step.to }) }
    for turn, to in isle.neighbors[from] {
      if arrivals[to] is not none { continue }
      onward = Step { from, to, turn, depth: step.depth + 1 }
      if town.lanes.join(from, to) {
        walks.push_back(onward)
      } else if not town.routes.connect(from, to) {
        gap = Step { ..onward, gain: sizes[town.routes.nodes[to].root] }
        gaps.push(gap, (a, b) => is_marked_first(a, b, arrivals))
      }
    }
  }
}
