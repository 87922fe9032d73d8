// Ready-made sets of lanes to start from.
import random { Rng }
import ../rules/hats { Person }
import ../rules/lanes { Lanes, Pair }
import ./island { Island, Quarter }

pub table Layout | title: Str {
  old_town       | "Old town"
  maze           | "Maze"
  paved          | "Every lane"
  bare           | "No lanes"
}

pub fn lay_out(layout: Layout, isle: Island, edit rng: Rng) -> Lanes {
  claim result.neighbors == isle.neighbors
  claim never panics

  match layout {
    :old_town => branch_out(isle, 1.0, edit rng)
    :maze => branch_out(isle, 0.0, edit rng)
    :paved => pave(isle, edit rng)
    :bare => Lanes(isle.neighbors)
  }
}

// A street along each row, right across the canals, and one that zigzags past the king to join
// them.
pub fn terraces(isle: Island) -> Lanes {
  claim result.neighbors == isle.neighbors

  var laid = Lanes(isle.neighbors)
  for a, others in isle.neighbors {
    for b in others {
      is_high_street = [a, b].all(person => -0.25 < isle.place_of(person).x < 0.75)
      if b == a + 1 or is_high_street { laid.draw(a, b) }
    }
  }

  laid
}

// Every lane that's on land, and one bridge from the castle to each of the other quarters.
fn pave(isle: Island, edit rng: Rng) -> Lanes {
  claim result.neighbors == isle.neighbors
  claim never panics

  var paved = Lanes(isle.neighbors)
  for a, others in isle.neighbors {
    for b in others {
      if not isle.is_bridge(Pair { a, b }) { paved.draw(a, b) }
    }
  }

  for quarter in Quarter.all {
    sites = bridge_sites(isle, quarter).filter(site => 4 < isle.place_of(site.a).y.abs() < 16)
    if rng.choice(sites) is some(bridge) { paved.draw(bridge.a, bridge.b) }
  }

  paved
}

// The pairs who face each other across the canal between the castle and this quarter.
fn bridge_sites(isle: Island, quarter: Quarter) -> List<Pair> {
  claim every site in result { site.a < isle.population() }

  var sites = List<Pair>()
  for a, others in isle.neighbors {
    for b in others {
      if isle.spots[a].quarter == :castle
          and isle.spots[b].quarter == quarter
          and quarter != :castle {
        sites.push(Pair { a, b })
      }
    }
  }

  sites
}

data Shoot { lane: Pair, cost: F64 }

fn is_cheaper(a: Shoot, b: Shoot) -> Bool { a.cost < b.cost }

// Grows one tree from the king, giving each lane a random cost and always taking the cheapest. With
// a `directness` of 1.0, a lane also bears the cost of the way to it, so the tree spreads like a
// river's delta. With 0.0 it wanders.
fn branch_out(isle: Island, directness: F64, edit rng: Rng) -> Lanes {
  choices = pave(isle, edit rng)
  var grown = Lanes(isle.neighbors), reached = Set<Person>(), shoots = Heap<Shoot>()
  shoots.push(Shoot { lane: Pair { a: isle.king, b: isle.king }, cost: 0.0 }, is_cheaper)
  while shoots.pop(is_cheaper) is some(shoot) {
    invariant every waiting in shoots.items() { waiting.lane.b < isle.population() }

    tip = shoot.lane.b
    if reached.has(tip) { continue }
    reached.add(tip)
    grown.draw(shoot.lane.a, tip)
    for next in choices.exits[tip] {
      cost = shoot.cost * directness + rng.float()
      shoots.push(Shoot { lane: Pair { a: tip, b: next }, cost }, is_cheaper)
    }
  }

  grown
}
