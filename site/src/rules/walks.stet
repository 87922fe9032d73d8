// Walks along lanes, and what the tree of routes tells of them. It's only for claims.
import ./hats { Person }
import ./lanes { Lanes }
import ./routes { Routes }
import ./town { Town }

// This speaks only of lanes, so that a mistake in the tree of routes can't hide in it.
pub spec fn is_walk(lanes: Lanes, walk: [Person], from: Person, to: Person) -> Bool {
  walk.size > 0
    and walk[0] == from
    and walk[walk.size - 1] == to
    and every step in 1..walk.size { lanes.join(walk[step - 1], walk[step]) }
}

pub spec fn can_walk(lanes: Lanes, from: Person, to: Person) -> Bool {
  any walk: List<Person> { is_walk(lanes, walk, from, to) }
}

pub spec fn connect_everyone(lanes: Lanes) -> Bool {
  every from in 0..lanes.population() {
    every to in 0..lanes.population() { can_walk(lanes, from, to) }
  }
}

pub spec fn is_within(lanes: Lanes, from: Person, to: Person, lane_count: Int) -> Bool {
  any walk: List<Person> {
    is_walk(lanes, walk, from, to) and walk.size - 1 <= lane_count
  }
}

// ## Two people have a walk between them just when they share a tree

pub proof fn has_no_walk_between_trees(town: Town, from: Person, to: Person) {
  require from < town.population()
  claim if can_walk(town.lanes, from, to) { town.routes.connect(from, to) }

  prove every walk: List<Person> {
    if is_walk(town.lanes, walk, from, to) { town.routes.connect(from, to) }
  } by {
    stays_in_one_tree(town, walk, from, to)
  }
}

proof fn stays_in_one_tree(town: Town, walk: [Person], from: Person, to: Person) {
  require from < town.population() and is_walk(town.lanes, walk, from, to)
  claim town.routes.connect(from, to)

  prove every step in 0..walk.size { town.routes.connect(from, walk[step]) }
}

pub proof fn tree_gives_a_walk(town: Town, from: Person, to: Person) {
  require town.routes.connect(from, to)
  claim is_walk(town.lanes, way_along_tree(town, from, to), from, to)
  claim can_walk(town.lanes, from, to)
  decreases town.routes.nodes[from].rank + town.routes.nodes[to].rank

  if from == to { return }
  (near, far) = (town.routes.nodes[from], town.routes.nodes[to])
  if near.rank > far.rank {
    tree_gives_a_walk(town, near.parent, to)
  } else {
    tree_gives_a_walk(town, from, far.parent)
  }
}

spec fn way_along_tree(town: Town, from: Person, to: Person) -> [Person] {
  require town.routes.connect(from, to)
  claim result.size == town.routes.tree_distance(from, to) + 1
  decreases town.routes.nodes[from].rank + town.routes.nodes[to].rank

  if from == to { return [from] }
  (near, far) = (town.routes.nodes[from], town.routes.nodes[to])
  if near.rank > far.rank { return [from] + way_along_tree(town, near.parent, to) }
  way_along_tree(town, from, far.parent) + [to]
}

// ## The tree's way from its root is the shortest walk

// The people along the tree, from its root to this person.
pub spec fn branch(routes: Routes, person: Person) -> [Person] {
  require person < routes.nodes.size
  claim 1 <= result.size <= routes.nodes[person].rank + 1
  decreases routes.nodes[person].rank

  parent = routes.nodes[person].parent
  if parent == person { [person] } else { branch(routes, parent) + [person] }
}

pub proof fn branch_is_a_walk(routes: Routes, lanes: Lanes, person: Person) {
  require routes.follow(lanes) and person < routes.nodes.size
  claim is_walk(lanes, branch(routes, person), routes.nodes[person].root, person)
  decreases routes.nodes[person].rank

  parent = routes.nodes[person].parent
  if parent != person { branch_is_a_walk(routes, lanes, parent) }
}

pub proof fn branches_lengthen(routes: Routes, earlier: Person, later: Person) {
  require routes.connect(earlier, later) and routes.nodes[earlier].rank <= routes.nodes[later].rank
  claim branch(routes, earlier).size <= branch(routes, later).size
  decreases routes.nodes[earlier].rank

  parent = routes.nodes[earlier].parent
  if parent != earlier {
    branches_lengthen(routes, parent, routes.nodes[later].parent)
  }
}

pub proof fn no_walk_is_shorter(routes: Routes, lanes: Lanes, person: Person, walk: [Person]) {
  require routes.follow(lanes) and person < routes.nodes.size
  require is_walk(lanes, walk, routes.nodes[person].root, person)
  claim branch(routes, person).size <= walk.size
  decreases walk.size

  if walk.size > 1 {
    previous = walk[walk.size - 2]
    no_walk_is_shorter(routes, lanes, previous, walk[..walk.size - 1])
    branches_lengthen(routes, routes.nodes[person].parent, previous)
  }
}
