// The lanes that Start's carpenters build: the one that the ripple marks, then the one that it
// would mark next, and so on. Growing the routes afresh after each of thousands would take seconds,
// so one search finds them all.
import ../carpenters { can_work_from }
import ../island/island { Island }
import ../rules/hats { Person }
import ../rules/lanes { Lanes, Pair }
import ../rules/routes { Routes }
import ../rules/town { Town }
import ../rules/walks { can_walk, has_no_walk_between_trees }

// A step from someone who's joined to the king, to the neighbor whom they list at `turn`. It ends
// `depth` lanes from the king. `gain` is the size of the group that a new lane there would join,
// and 0 if there's a lane already.
data Step { from: Person, to: Person, turn: Size = 0, depth: Int = 0, gain: Size = 0 }

// The ripple marks the way to the largest group. Ties go as the routes' ranks do when the lanes are
// in order: to the shorter way from the king, and then to the earlier turn where the two ways part.
fn is_marked_first(one: Step, other: Step, arrivals: [Step?]) -> Bool {
  if one.gain != other.gain { return one.gain > other.gain }
  if one.depth != other.depth { return one.depth < other.depth }
  var a = one, b = other
  while a.from != b.from {
    a = arrivals[a.from] else panic("a step came from nowhere")
    b = arrivals[b.from] else panic("a step came from nowhere")
  }

  a.turn < b.turn
}

// `arrivals` has the step that reached each person who's been joined. The steps that are still to
// be taken are `walks` along lanes, and `gaps` that lead into another group.
type Search { arrivals: List<Step?>, walks: Deque<Step> = Deque(), gaps: Heap<Step> = Heap() }

pub fn lanes_by_the_ripple(isle: Island, town: Town) -> List<Pair> {
  proved require town.lanes.neighbors == isle.neighbors
  proved require any streets: Routes { can_work_from(streets, isle) }
  claim would_join_everyone(result, town.lanes, isle.king)
  claim every lane in result {
    town.lanes.are_neighbors(lane.a, lane.b) and not can_walk(town.lanes, lane.a, lane.b)
  }

  var sizes = List.filled(isle.population(), Size(0))
  for node in town.routes.nodes { sizes[node.root] += 1 }

  var search = Search { arrivals: List.filled(isle.population(), none) }, needed = List<Pair>()
  search.arrive(Step { from: isle.king, to: isle.king }, town, sizes)
  while not (search.walks.is_empty() and search.gaps.is_empty()) {
    invariant search.has_true_steps(town) and search.has_joined(isle.king)
    invariant search.overlooks_nobody(town)
    invariant every lane in needed { crosses_a_gap(lane, town) }
    invariant every after: Town {
      if has_all(after.lanes, town.lanes, needed) {
        every person: Person {
          if search.has_joined(person) { after.routes.connect(person, isle.king) }
        }
      }
    }

    step = search.next_step()
    if search.has_joined(step.to) { continue }
    if not town.lanes.join(step.from, step.to) { needed.push(Pair { a: step.from, b: step.to }) }
    search.arrive(step, town, sizes)
  }

  prove every person in 0..isle.population() {
    every streets: Routes {
      if can_work_from(streets, isle) { search.has_joined(person) }
    }
  } by {
    if can_work_from(streets, isle) { joins_everyone(search, town, isle, streets, person) }
  }

  prove every lane in needed { not can_walk(town.lanes, lane.a, lane.b) } by {
    has_no_walk_between_trees(town, lane.a, lane.b)
  }

  needed
}

fn Search.has_joined(self, person: Person) -> Bool {
  person < @arrivals.size and @arrivals[person] is not none
}

// A group is explored by its own lanes before the next one is joined.
fn Search.next_step(edit self) -> Step {
  claim @arrivals == old @arrivals and (old self).has_waiting(result)
  claim every step: Step {
    (old self).has_waiting(step) == (@has_waiting(step) or step == result)
  }

  @walks.pop_front()
    else (@gaps.pop((a, b) => is_marked_first(a, b, @arrivals)) else panic("no step is left"))
}

fn Search.arrive(edit self, step: Step, town: Town, sizes: [Size]) {
  proved require @has_true_steps(town) and step.to < town.population()
  proved require are_mutual(town.lanes.neighbors)
  claim @has_true_steps(town) and @has_looked_round(step.to, town)
  claim every person: Person {
    @has_joined(person) == ((old self).has_joined(person) or person == step.to)
  }

  claim every earlier: Step {
    if (old self).has_waiting(earlier) { @has_waiting(earlier) }
  }

  from = step.to
  @arrivals[from] = step
  for turn, to in town.lanes.neighbors[from] {
    invariant every seen in town.lanes.neighbors[from][..turn] { @has_seen(from, seen, town) }

    if @has_joined(to) { continue }
    onward = Step { from, to, turn, depth: step.depth + 1 }
    if town.lanes.join(from, to) {
      @walks.push_back(onward)
    } else if not town.routes.connect(from, to) {
      gap = Step { ..onward, gain: sizes[town.routes.nodes[to].root] }
      @gaps.push(gap, (a, b) => is_marked_first(a, b, @arrivals))
    }
  }
}

// ## Why they leave nobody out

// Any town that has these lanes as well has nobody who's cut off from the king.
pub spec fn would_join_everyone(needed: [Pair], laid: Lanes, king: Person) -> Bool {
  every after: Town {
    if has_all(after.lanes, laid, needed) {
      every person in 0..laid.population() { after.routes.connect(person, king) }
    }
  }
}

pub spec fn has_all(after: Lanes, laid: Lanes, needed: [Pair]) -> Bool {
  after.neighbors == laid.neighbors
    and after.include(laid)
    and every lane in needed { after.join(lane.a, lane.b) }
}

spec fn crosses_a_gap(lane: Pair, town: Town) -> Bool {
  town.lanes.are_neighbors(lane.a, lane.b) and not town.routes.connect(lane.a, lane.b)
}

spec fn are_mutual(neighbors: [List<Person>]) -> Bool {
  every a, others in neighbors {
    every b in others { b < neighbors.size and neighbors[b].has(a) }
  }
}

spec fn Search.has_waiting(self, step: Step) -> Bool {
  @walks.items().has(step) or @gaps.items().has(step)
}

spec fn Search.has_true_steps(self, town: Town) -> Bool {
  @arrivals.size == town.population() and every step: Step {
    if @has_waiting(step) {
      @has_joined(step.from)
        and (town.lanes.join(step.from, step.to)
          or crosses_a_gap(Pair { a: step.from, b: step.to }, town))
    }
  }
}

// The neighbor is joined, or has a step waiting, or is left for the group's own lanes to reach.
spec fn Search.has_seen(self, from: Person, to: Person, town: Town) -> Bool {
  @has_joined(to)
    or (any step: Step { step.to == to and @has_waiting(step) })
    or (town.routes.connect(from, to) and not town.lanes.join(from, to))
}

spec fn Search.has_looked_round(self, from: Person, town: Town) -> Bool {
  from < town.population() and every to in town.lanes.neighbors[from] { @has_seen(from, to, town) }
}

spec fn Search.overlooks_nobody(self, town: Town) -> Bool {
  every person: Person {
    if @has_joined(person) { @has_looked_round(person, town) }
  }
}

spec fn Search.is_over(self, town: Town) -> Bool {
  @overlooks_nobody(town) and @walks.items().is_empty() and @gaps.items().is_empty()
}

// The first streets lead from the king to everyone, and it has followed each step of them.
proof fn joins_everyone(search: Search, town: Town, isle: Island, streets: Routes, person: Person) {
  require search.is_over(town) and search.has_joined(isle.king) and can_work_from(streets, isle)
  require town.lanes.neighbors == isle.neighbors and person < isle.population()
  claim search.has_joined(person)
  decreases streets.nodes[person].rank

  parent = streets.nodes[person].parent
  if parent == person { return }
  joins_everyone(search, town, isle, streets, parent)
  joins_whole_groups(search, town, parent)
  joins_whole_groups(search, town, person)
}

proof fn joins_whole_groups(search: Search, town: Town, person: Person) {
  require search.is_over(town) and person < town.population()
  claim search.has_joined(person) == search.has_joined(town.routes.nodes[person].root)
  decreases town.routes.nodes[person].rank

  parent = town.routes.nodes[person].parent
  if parent == person { return }
  joins_whole_groups(search, town, parent)
  prove if search.has_joined(parent) { search.has_seen(parent, person, town) }
  prove if search.has_joined(person) { search.has_seen(person, parent, town) }
}
