// Finds where one more lane would do the most good.
import ../rules/lanes { Pair }
import ../rules/routes { Routes }
import ./island { Island }

// Drawing `lane` would join this many `people` to the king.
pub data Gap { lane: Pair, people: Size }

// A gap leads from the king's side to a neighbor who's cut off, and counts everyone who is. There's
// one whenever such a neighbor can be found.
pub spec fn is_true_of(found: Gap?, isle: Island, trees: Routes) -> Bool {
  if found is some(gap) {
    return trees.connect(gap.lane.a, isle.king)
      and not trees.connect(gap.lane.b, isle.king)
      and gap.lane.a < isle.population()
      and isle.neighbors[gap.lane.a].has(gap.lane.b)
      and gap.people == trees.nodes.count(node => node.root != trees.nodes[isle.king].root)
  }

  every a, others in isle.neighbors {
    every b in others {
      trees.connect(b, isle.king) or not trees.connect(a, isle.king)
    }
  }
}

// The way to the largest group that's cut off, as near to the king as it can be.
pub fn worst_gap(isle: Island, trees: Routes) -> Gap? {
  require trees.nodes.size == isle.population()
  claim if result is some(gap) { max(gap.lane.a, gap.lane.b) < isle.population() }
  claim is_true_of(result, isle, trees)
  claim never panics

  var sizes = List.filled(isle.population(), Size(0)), found = List<Gap>()
  for node in trees.nodes { sizes[node.root] += 1 }
  for a, others in isle.neighbors {
    if not trees.connect(a, isle.king) { continue }
    for b in others {
      if not trees.connect(a, b) {
        found.push(Gap { lane: Pair { a, b }, people: sizes[trees.nodes[b].root] })
      }
    }
  }

  found.min_by(gap => (-gap.people, trees.nodes[gap.lane.a].rank))
}
