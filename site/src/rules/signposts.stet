// Shortcuts. A lane that closes a loop isn't part of the tree of routes, but it should still be
// worth drawing. So the tree is split into wards, and each ward has signposts all over town. A hat
// follows those along any lanes until it's in the right ward, and follows the tree from there.
// Where the lanes have no loops, that's the same as following the tree all the way.
import ./hats { Person }
import ./lanes { Lanes }
import ./routes { Routes }
import ./town { Town }
import ./walks { is_walk }

part signpost_proofs

// Smaller wards find more shortcuts, but take longer to signpost after each change of lanes.
const usual_ward_size = 40

const unreached = u16.max_value()

// A ward is named by its gate, who's the person in it that's nearest to the root. For a gate,
// `distances` has the number of lanes from each person to it. It's empty for other people,
// and for a root, since the tree is already the shortest way to one.
pub type Signposts { gates: List<Person>, distances: List<List<u16>> }

// The signposts are up to date: on these lanes, every one of them leads to its gate.
pub spec fn Signposts.fit(self, routes: Routes, lanes: Lanes) -> Bool {
  are_wards(@gates, routes)
    and @distances.size == routes.nodes.size
    and every gate, distances in @distances {
      distances.is_empty() or lead_to(gate, distances, routes, lanes)
    }
}

// Each person is a gate, or is in their parent's ward.
spec fn are_wards(gates: [Person], routes: Routes) -> Bool {
  gates.size == routes.nodes.size and every person, node in routes.nodes {
    routes.connect(gates[person], person)
      and gates[gates[person]] == gates[person]
      and routes.nodes[gates[person]].rank <= node.rank
      and (gates[person] == person
        or (node.parent != person and gates[person] == gates[node.parent]))
  }
}

// Everyone else in the gate's tree has a lane to someone who's nearer to it.
spec fn lead_to(gate: Person, distances: [u16], routes: Routes, lanes: Lanes) -> Bool {
  distances.size == lanes.population() and every person in 0..distances.size {
    if person != gate and routes.connect(person, gate) {
      any next in lanes.exits[person] { distances[next] < distances[person] }
    }
  }
}

pub fn Signposts.new(town: Town, ward_size: Size = usual_ward_size) -> Signposts {
  require town.population() < unreached
  claim result.fit(town.routes, town.lanes)
  claim never panics
  claim terminates

  gates = find_gates(town.routes, ward_size)
  distances = List.filled_by(gates.size, person => {
    is_signposted = gates[person] == person and town.routes.nodes[person].parent != person
    if is_signposted { distances_to(person, town) } else { List<u16>() }
  })

  Signposts { gates, distances }
}

// Works inward, closing off each branch as soon as it's large enough to be a ward.
fn find_gates(routes: Routes, ward_size: Size) -> List<Person> {
  claim are_wards(result, routes)

  var sizes = List.filled(routes.nodes.size, Size(1))
  for person in reverse routes.by_rank {
    parent = routes.nodes[person].parent
    if sizes[person] < ward_size and parent != person {
      sizes[parent] = min(sizes[parent] + sizes[person], ward_size)
    }
  }

  var gates: List<Person> = List.filled_by(sizes.size, person => person)
  for rank, person in routes.by_rank {
    // It works outward, so nobody's ward changes after their children have joined it.
    invariant every later, node in routes.nodes { node.rank < rank or gates[later] == later }

    if sizes[person] < ward_size { gates[person] = gates[routes.nodes[person].parent] }
  }

  gates
}

// Those who are farther out than the gate may have settled by the time that its hats are due, so a
// way may lead inward among them but never outward.
fn distances_to(gate: Person, town: Town) -> List<u16> {
  require gate < town.population() < unreached
  claim lead_to(gate, result, town.routes, town.lanes)
  claim never panics
  claim terminates

  nodes = town.routes.nodes
  var distances = List.filled(town.population(), unreached)
  var queue: List<Person> = [gate]
  var explored = 0
  distances[gate] = 0
  while queue.get(explored) is some(person) {
    invariant 0 <= explored <= queue.size
    invariant is_queue_of(queue, distances) and distances[gate] == 0
    invariant lead_back(gate, distances, town.lanes)
    invariant every done in 0..explored { has_spread(queue[done], gate, distances, town) }
    decreases town.population() - explored

    rank = nodes[person].rank
    for tried, other in town.lanes.exits[person] {
      invariant explored < queue.size and queue[explored] == person
      invariant is_queue_of(queue, distances) and distances[gate] == 0
      invariant lead_back(gate, distances, town.lanes)
      invariant every done in 0..explored { has_spread(queue[done], gate, distances, town) }
      invariant every exit in 0..tried {
        has_crossed(person, town.lanes.exits[person][exit], gate, distances, town)
      }

      if distances[other] != unreached or rank > max(nodes[gate].rank, nodes[other].rank) {
        continue
      }

      distances[other] = distances[person] + 1
      queue.push(other)
    }

    explored += 1
  }

  proof spreads_everywhere(gate, distances, town)
  distances
}

// Whether a hat on its way to `to` should take the lane from `from` to `next`.
pub fn Signposts.point_along(self, routes: Routes, from: Person, next: Person, to: Person) -> Bool {
  if from == to { return false }
  distances = @distances[@gates[to]]
  if distances.is_empty() or @gates[from] == @gates[to] { return routes.next(from, to) == next }
  distances[next] < distances[from]
}

// Everyone whom a hat would pass if nothing held it up, including both ends.
pub fn Signposts.way(self, town: Town, from: Person, to: Person) -> List<Person>? {
  proved require @fit(town.routes, town.lanes)
  claim (result is none) == not town.routes.connect(from, to)
  claim if result is some(found) { is_walk(town.lanes, found, from, to) }
  claim never panics
  claim terminates

  if not town.routes.connect(from, to) { return none }
  var way: List<Person> = [from], here = from
  while here != to {
    invariant town.routes.connect(here, to) and is_walk(town.lanes, way, from, here)
    decreases @remoteness(town.routes, here, to)

    proof point_nearer(self, town, here, to)
    here = town.lanes.exits[here].first_where(next => @point_along(town.routes, here, next, to))
      else panic("the signposts lead nowhere")
    way.push(here)
  }

  way
}
