// The proof that the outermost people are settled first. How far out someone is means the shortest
// walk to them along any lanes, so it doesn't depend on the tree.
import ./hats { Person }
import ./homecoming { is_walk }
import ./lanes { Lanes }
import ./routes { Routes }
import ./town { Town }

pub spec fn is_within(lanes: Lanes, from: Person, to: Person, lane_count: Int) -> Bool {
  any walk: List<Person> {
    is_walk(lanes, walk, from, to) and walk.size - 1 <= lane_count
  }
}

// Nobody who's still waiting is farther from the root than someone in that tree who's settled.
pub proof fn are_settled_first(town: Town, waiting: Person, settled: Person, walk: [Person]) {
  require town.routes.connect(waiting, settled)
  require town.is_unsettled(waiting) and not town.is_unsettled(settled)
  require is_walk(town.lanes, walk, town.routes.nodes[settled].root, settled)
  claim is_within(town.lanes, walk[0], waiting, walk.size - 1)

  nearer_are_reached_first(town.routes, town.lanes, waiting, settled, walk)
}

// Whatever walk leads from the root to someone, those who were reached earlier have one as short.
pub proof fn nearer_are_reached_first(
  routes: Routes,
  lanes: Lanes,
  earlier: Person,
  later: Person,
  walk: [Person],
) {
  require routes.follow(lanes) and routes.connect(earlier, later)
  require routes.nodes[earlier].rank <= routes.nodes[later].rank
  require is_walk(lanes, walk, routes.nodes[later].root, later)
  claim is_within(lanes, walk[0], earlier, walk.size - 1)

  branch_is_a_walk(routes, lanes, earlier)
  branches_lengthen(routes, earlier, later)
  no_walk_is_shorter(routes, lanes, later, walk)
}

// The people along the tree, from its root to this person.
pub spec fn branch(routes: Routes, person: Person) -> [Person] {
  require person < routes.nodes.size
  claim 1 <= result.size <= routes.nodes[person].rank + 1
  decreases routes.nodes[person].rank

  parent = routes.nodes[person].parent
  if parent == person { [person] } else { branch(routes, parent) + [person] }
}

pub proof fn branch_is_a_walk(routes: Routes, lanes: Lanes, person: Person) {
  require routes.follow(lanes) and person < routes.nodes.size
  claim is_walk(lanes, branch(routes, person), routes.nodes[person].root, person)
  decreases routes.nodes[person].rank

  parent = routes.nodes[person].parent
  if parent != person { branch_is_a_walk(routes, lanes, parent) }
}

proof fn branches_lengthen(routes: Routes, earlier: Person, later: Person) {
  require routes.connect(earlier, later) and routes.nodes[earlier].rank <= routes.nodes[later].rank
  claim branch(routes, earlier).size <= branch(routes, later).size
  decreases routes.nodes[earlier].rank

  parent = routes.nodes[earlier].parent
  if parent != earlier {
    branches_lengthen(routes, parent, routes.nodes[later].parent)
  }
}

pub proof fn no_walk_is_shorter(routes: Routes, lanes: Lanes, person: Person, walk: [Person]) {
  require routes.follow(lanes) and person < routes.nodes.size
  require is_walk(lanes, walk, routes.nodes[person].root, person)
  claim branch(routes, person).size <= walk.size
  decreases walk.size

  if walk.size > 1 {
    previous = walk[walk.size - 2]
    no_walk_is_shorter(routes, lanes, previous, walk[..walk.size - 1])
    branches_lengthen(routes, routes.nodes[person].parent, previous)
  }
}
