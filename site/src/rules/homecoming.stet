// The proof that every hat gets home in any town. watching.stet carries it over to the world that
// the page plays.
import ./hats { Hat, Person }
import ./lanes { Lanes, Pair }
import ./town { Town }

// This speaks only of lanes, so that a mistake in the tree of routes can't hide in it.
pub spec fn is_walk(lanes: Lanes, walk: [Person], from: Person, to: Person) -> Bool {
  walk.size > 0
    and walk[0] == from
    and walk[walk.size - 1] == to
    and every step in 1..walk.size { lanes.join(walk[step - 1], walk[step]) }
}

pub spec fn can_walk(lanes: Lanes, from: Person, to: Person) -> Bool {
  any walk: List<Person> { is_walk(lanes, walk, from, to) }
}

pub spec fn connect_everyone(lanes: Lanes) -> Bool {
  every from in 0..lanes.population() {
    every to in 0..lanes.population() { can_walk(lanes, from, to) }
  }
}

// Leaves the lanes alone, and plays one beat for each list of wishes, whatever they ask for.
pub fn leave_alone(edit town: Town, beats: [List<Pair>]) {
  spec before = old town
  spec is_long_enough = beats.size >= before.population() * before.population()

  claim if is_long_enough and connect_everyone(before.lanes) { town.hats.are_all_home() }

  // Even in a town that's in pieces, each hat that has a way home gets there.
  claim every hat, wearer in before.hats.wearer_of {
    if is_long_enough and can_walk(before.lanes, wearer, hat) { town.hats.worn_by[hat] == hat }
  }

  claim never panics
  claim terminates

  for played, wishes in beats {
    invariant town.is_at_rest()
      or town.work_left() + played <= town.population() * town.population()

    _ = town.beat(wishes)
  }

  prove every hat, wearer in before.hats.wearer_of {
    if can_walk(before.lanes, wearer, hat) { before.goal.wearer_of[hat] == hat }
  } by {
    is_headed_home(before, hat)
  }
}

pub proof fn is_headed_home(town: Town, hat: Hat) {
  require hat < town.population()
  claim if can_walk(town.lanes, town.hats.wearer_of[hat], hat) { town.goal.wearer_of[hat] == hat }

  has_no_walk_between_trees(town, town.hats.wearer_of[hat], hat)
}

pub proof fn has_no_walk_between_trees(town: Town, from: Person, to: Person) {
  require from < town.population()
  claim if can_walk(town.lanes, from, to) { town.routes.connect(from, to) }

  prove every walk: List<Person> {
    if is_walk(town.lanes, walk, from, to) { town.routes.connect(from, to) }
  } by {
    stays_in_one_tree(town, walk, from, to)
  }
}

proof fn stays_in_one_tree(town: Town, walk: [Person], from: Person, to: Person) {
  require from < town.population() and is_walk(town.lanes, walk, from, to)
  claim town.routes.connect(from, to)

  prove every step in 0..walk.size { town.routes.connect(from, walk[step]) }
}

pub proof fn tree_gives_a_walk(town: Town, from: Person, to: Person) {
  require town.routes.connect(from, to)
  claim is_walk(town.lanes, way_along_tree(town, from, to), from, to)
  claim can_walk(town.lanes, from, to)
  decreases town.routes.nodes[from].rank + town.routes.nodes[to].rank

  if from == to { return }
  (near, far) = (town.routes.nodes[from], town.routes.nodes[to])
  if near.rank > far.rank {
    tree_gives_a_walk(town, near.parent, to)
  } else {
    tree_gives_a_walk(town, from, far.parent)
  }
}

spec fn way_along_tree(town: Town, from: Person, to: Person) -> [Person] {
  require town.routes.connect(from, to)
  claim result.size == town.routes.tree_distance(from, to) + 1
  decreases town.routes.nodes[from].rank + town.routes.nodes[to].rank

  if from == to { return [from] }
  (near, far) = (town.routes.nodes[from], town.routes.nodes[to])
  if near.rank > far.rank { return [from] + way_along_tree(town, near.parent, to) }
  way_along_tree(town, from, far.parent) + [to]
}
