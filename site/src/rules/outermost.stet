// The proof that the outermost people are settled first. How far out someone is means the shortest
// walk to them along any lanes, so it doesn't depend on the tree.
import ./hats { Person }
import ./lanes { Lanes }
import ./routes { Routes }
import ./town { Town }
import ./walks { branch_is_a_walk, branches_lengthen, is_walk, is_within, no_walk_is_shorter }

// Nobody who's still waiting is farther from the root than someone in that tree who's settled.
pub proof fn are_settled_first(town: Town, waiting: Person, settled: Person, walk: [Person]) {
  require town.routes.connect(waiting, settled)
  require town.is_unsettled(waiting) and not town.is_unsettled(settled)
  require is_walk(town.lanes, walk, town.routes.nodes[settled].root, settled)
  claim is_within(town.lanes, walk[0], waiting, walk.size - 1)

  nearer_are_reached_first(town.routes, town.lanes, waiting, settled, walk)
}

// Whatever walk leads from the root to someone, those who were reached earlier have one as short.
pub proof fn nearer_are_reached_first(
  routes: Routes,
  lanes: Lanes,
  earlier: Person,
  later: Person,
  walk: [Person],
) {
  require routes.follow(lanes) and routes.connect(earlier, later)
  require routes.nodes[earlier].rank <= routes.nodes[later].rank
  require is_walk(lanes, walk, routes.nodes[later].root, later)
  claim is_within(lanes, walk[0], earlier, walk.size - 1)

  branch_is_a_walk(routes, lanes, earlier)
  branches_lengthen(routes, earlier, later)
  no_walk_is_shorter(routes, lanes, later, walk)
}
