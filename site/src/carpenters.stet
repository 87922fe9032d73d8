// Free play's carpenters, who connect a stalled town. They work from its first streets, and rebuild
// just those that lead into a group which is still cut off. A challenge's are in
// challenge/repairs.stet.
import ./island/gaps
import ./island/island { Island }
import ./rules/hats { Person }
import ./rules/lanes { Pair }
import ./rules/routes { Routes, root_is_in_the_tree }
import ./rules/town { Town }
import ./rules/walks { can_walk, connect_everyone, tree_gives_a_walk }

// The streets lead from the king to everyone, and any two neighbors can have a lane.
pub spec fn can_work_from(streets: Routes, isle: Island) -> Bool {
  streets.nodes.size == isle.population() and every person, node in streets.nodes {
    node.root == isle.king
      and (node.parent == person or isle.neighbors[node.parent].has(person))
      and every other in isle.neighbors[person] { isle.neighbors[other].has(person) }
  }
}

pub fn first_streets_of(town: Town, isle: Island) -> Routes {
  proved require town.lanes.neighbors == isle.neighbors
  claim can_work_from(result, isle)

  for person, node in town.routes.nodes {
    is_mutual = isle.neighbors[person].all(other => isle.neighbors[other].has(person))
    if node.root != isle.king or not is_mutual {
      panic("the carpenters can't work from the first streets")
    }
  }

  town.routes
}

pub spec fn group_count(trees: Routes) -> Int {
  range_list(0, trees.nodes.size).count(person => trees.nodes[person].root == person)
}

// One lane into each group that's cut off from the king, beginning with the `marked` one.
pub fn lanes_from_first_streets(streets: Routes, trees: Routes, marked: Pair) -> List<Pair> {
  proved require streets.nodes.size == trees.nodes.size and marked.b < trees.nodes.size
  proved require every node in streets.nodes { trees.connect(node.root, marked.a) }
  proved require not trees.connect(marked.a, marked.b)
  claim result.has(marked) and result.size == group_count(trees) - 1
  claim every lane in result { lane == marked or is_on(streets, lane) }
  claim every after: Routes {
    if keeps_together(after, trees, result) {
      every person in 0..trees.nodes.size { after.connect(person, marked.a) }
    }
  }

  claim never panics

  prove every person, node in trees.nodes { trees.nodes[node.root].root == node.root } by {
    root_is_in_the_tree(trees, person)
  }

  // A group goes by the root of its tree.
  var is_cut_off = List.filled_by(trees.nodes.size, person => trees.nodes[person].root == person)
  is_cut_off[trees.nodes[marked.a].root] = false
  is_cut_off[trees.nodes[marked.b].root] = false
  var needed: List<Pair> = [marked]

  // They work outward from the king, so the near end of each lane is already connected.
  for rank, person in streets.by_rank {
    invariant is_cut_off.size == trees.nodes.size and not is_cut_off[trees.nodes[marked.a].root]
    invariant needed.size + is_cut_off.count(flag => flag) == group_count(trees) - 1
    invariant needed.has(marked) and every lane in needed { lane == marked or is_on(streets, lane) }
    invariant every other, node in trees.nodes {
      (node.root == other or not is_cut_off[other])
        and (streets.nodes[other].rank >= rank or not is_cut_off[node.root])
    }

    invariant every after: Routes {
      if keeps_together(after, trees, needed) {
        every other, node in trees.nodes { is_cut_off[node.root] or after.connect(other, marked.a) }
      }
    }

    group = trees.nodes[person].root
    if is_cut_off[group] {
      needed.push(Pair { a: streets.nodes[person].parent, b: person })
      is_cut_off[group] = false
    }
  }

  needed
}

spec fn is_on(streets: Routes, lane: Pair) -> Bool {
  lane.b < streets.nodes.size and lane.a == streets.nodes[lane.b].parent and lane.a != lane.b
}

// These routes connect each of the old groups, and the two ends of each lane that was built.
spec fn keeps_together(after: Routes, trees: Routes, built: [Pair]) -> Bool {
  (every person, node in trees.nodes { after.connect(person, node.root) })
    and every lane in built { after.connect(lane.a, lane.b) }
}

pub proof fn leave_nobody_out(before: Town, built: [Pair], after: Town, hub: Person) {
  require after.population() == before.population() and after.lanes.include(before.lanes)
  require every lane in built { after.lanes.join(lane.a, lane.b) }
  require if keeps_together(after.routes, before.routes, built) {
    every person in 0..after.population() { after.routes.connect(person, hub) }
  }

  claim connect_everyone(after.lanes)

  prove every person, node in before.routes.nodes { after.routes.connect(person, node.root) } by {
    split_no_group(before, after, person)
  }

  prove every person in 0..after.population() { after.routes.connect(person, hub) }
  prove every from in 0..after.population() {
    every to in 0..after.population() { can_walk(after.lanes, from, to) }
  } by {
    tree_gives_a_walk(after, from, to)
  }
}

proof fn split_no_group(before: Town, after: Town, person: Person) {
  require after.population() == before.population() and after.lanes.include(before.lanes)
  require person < before.population()
  claim after.routes.connect(person, before.routes.nodes[person].root)
  decreases before.routes.nodes[person].rank

  parent = before.routes.nodes[person].parent
  if parent != person { split_no_group(before, after, parent) }
}

pub proof fn have_nothing_to_do(streets: Routes, town: Town, isle: Island) {
  require can_work_from(streets, isle) and town.population() == isle.population()
  require gaps.is_true_of(none, isle, town.routes)
  claim connect_everyone(town.lanes)

  prove every person in 0..isle.population() { town.routes.connect(person, isle.king) } by {
    find_no_gap_on_the_way(streets, town.routes, isle, person)
  }

  leave_nobody_out(town, [], town, isle.king)
}

proof fn find_no_gap_on_the_way(streets: Routes, trees: Routes, isle: Island, person: Person) {
  require can_work_from(streets, isle) and trees.nodes.size == isle.population()
  require gaps.is_true_of(none, isle, trees) and person < isle.population()
  claim trees.connect(person, isle.king)
  decreases streets.nodes[person].rank

  parent = streets.nodes[person].parent
  prove not gaps.is_missing(Pair { a: parent, b: person }, isle, trees)
  if parent != person { find_no_gap_on_the_way(streets, trees, isle, parent) }
}
