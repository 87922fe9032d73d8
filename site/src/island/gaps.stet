// Finds where one more lane would join the most people to the king.
import ../rules/lanes { Pair }
import ../rules/routes { Routes }
import ./island { Island }

// This many `people` are cut off from the king, and drawing `lane` would join some or all of them.
pub data Gap { lane: Pair, people: Size }

// A gap leads from the king's side to a neighbor who's cut off, and counts everyone who is. There's
// one whenever such a neighbor can be found.
pub spec fn is_true_of(found: Gap?, isle: Island, trees: Routes) -> Bool {
  if found is some(gap) {
    return is_missing(gap.lane, isle, trees)
      and gap.people == trees.nodes.count(node => node.root != trees.nodes[isle.king].root)
  }

  every lane: Pair { not is_missing(lane, isle, trees) }
}

pub spec fn is_missing(lane: Pair, isle: Island, trees: Routes) -> Bool {
  lane.a < isle.population()
    and isle.neighbors[lane.a].has(lane.b)
    and trees.connect(lane.a, isle.king)
    and not trees.connect(lane.b, isle.king)
}

// The way to the largest group that's cut off, as near to the king as it can be.
pub fn worst_gap(isle: Island, trees: Routes) -> Gap? {
  require trees.nodes.size == isle.population()
  claim if result is some(gap) { max(gap.lane.a, gap.lane.b) < isle.population() }
  claim is_true_of(result, isle, trees)
  claim never panics

  var sizes = List.filled(isle.population(), Size(0)), found = List<Pair>()
  for node in trees.nodes { sizes[node.root] += 1 }
  for a, others in isle.neighbors {
    invariant every lane: Pair {
      found.has(lane) == (lane.a < a and is_missing(lane, isle, trees))
    }

    if not trees.connect(a, isle.king) { continue }
    for tried, b in others {
      invariant every lane: Pair {
        is_tried = lane.a < a or (lane.a == a and others[..tried].has(lane.b))
        found.has(lane) == (is_tried and is_missing(lane, isle, trees))
      }

      if not trees.connect(a, b) { found.push(Pair { a, b }) }
    }
  }

  best = try found.min_by(lane => (-sizes[trees.nodes[lane.b].root], trees.nodes[lane.a].rank))
  Gap { lane: best, people: trees.nodes.count(node => node.root != trees.nodes[isle.king].root) }
}
