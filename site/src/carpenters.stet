// The carpenters, who connect a stalled town. They work from an old plan of its streets, and
// rebuild just the lanes of it that lead into a group which is still cut off.
import ./rules/hats { Person }
import ./rules/lanes { Pair }
import ./rules/routes { Routes }

// One lane into each group that's cut off from the king, beginning with the `marked` one.
pub fn lanes_needed(plan: Routes, trees: Routes, marked: Pair) -> List<Pair> {
  // A group goes by the root of its tree.
  var is_cut_off = List.filled_by(trees.nodes.size, person => trees.nodes[person].root == person)
  is_cut_off[trees.nodes[marked.a].root] = false
  is_cut_off[trees.nodes[marked.b].root] = false
  var needed: List<Pair> = [marked]

  // They work outward from the king, so the near end of each lane is already connected.
  for person in plan.by_rank {
    group = trees.nodes[person].root
    if is_cut_off[group] {
      needed.push(Pair { a: plan.nodes[person].parent, b: person })
      is_cut_off[group] = false
    }
  }

  needed
}
