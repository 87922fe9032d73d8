// Finds where one more lane would do the most good.
import ../rules/lanes { Pair }
import ../rules/routes { Routes }
import ./island { Island }

// Drawing `lane` would join this many `people` to the king.
pub data Gap { lane: Pair, people: Size }

// The way to the largest group that's cut off, as near to the king as it can be.
pub fn worst_gap(isle: Island, trees: Routes) -> Gap? {
  require trees.nodes.size == isle.population()
  claim if result is some(gap) { max(gap.lane.a, gap.lane.b) < isle.population() }
  claim never panics

  var sizes = List.filled(isle.population(), Size(0)), found = List<Gap>()
  for node in trees.nodes { sizes[node.root] += 1 }
  for a, others in isle.neighbors {
    if not trees.connect(a, isle.king) { continue }
    for b in others {
      if not trees.connect(a, b) {
        found.push(Gap { lane: Pair { a, b }, people: sizes[trees.nodes[b].root] })
      }
    }
  }

  found.min_by(gap => (-gap.people, trees.nodes[gap.lane.a].rank))
}
