// How far apart two people are, along lanes.
import ./hats { Person }
import ./lanes { Lanes }
import ./routes { Routes }
import ./walks { branch, branch_is_a_walk, can_walk, is_walk, is_within, no_walk_is_shorter }

// Some walk takes just this many lanes, and none takes fewer. It's none if there's no walk at all.
pub spec fn is_shortest_distance(found: Int?, lanes: Lanes, from: Person, to: Person) -> Bool {
  count = found else return not can_walk(lanes, from, to)
  is_within(lanes, from, to, count) and every walk: List<Person> {
    if is_walk(lanes, walk, from, to) { walk.size - 1 >= count }
  }
}

// A tree only has the shortest ways from its own root, so this grows one from `from`.
pub fn shortest_distance(lanes: Lanes, from: Person, to: Person) -> Int? {
  require max(from, to) < lanes.population()
  claim is_shortest_distance(result, lanes, from, to)
  claim never panics

  tree = Routes.grow(lanes, from)
  prove every walk: List<Person> {
    if is_walk(lanes, walk, from, to) {
      tree.connect(from, to) and branch(tree, to).size <= walk.size
    }
  } by {
    prove every step in 0..walk.size { tree.connect(from, walk[step]) }
    proof no_walk_is_shorter(tree, lanes, to, walk)
  }

  if not tree.connect(from, to) { return none }
  proof branch_is_a_walk(tree, lanes, to)
  var here = to, count = 0
  while here != from {
    invariant tree.connect(from, here) and count + branch(tree, here).size == branch(tree, to).size
    decreases tree.nodes[here].rank

    here = tree.nodes[here].parent
    count += 1
  }

  count
}
