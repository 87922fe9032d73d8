// Shortcuts. A lane that closes a loop isn't part of the tree of routes, but it should still be
// worth drawing. So the tree is split into wards, and each ward has signposts all over town. A hat
// follows those along any lanes until it's in the right ward, and follows the tree from there.
// Where the lanes have no loops, that's the same as following the tree all the way.
import ./hats { Person }
import ./routes { Routes }
import ./town { Town }

// Smaller wards find more shortcuts, but take longer to signpost after each change of lanes.
const usual_ward_size = 40

const unreached = u16.max_value()

// A ward is named by its gate, who's the person in it that's nearest to the root. For a gate,
// `distances` has the number of lanes from each person to it. It's empty for other people,
// and for a root, since the tree is already the shortest way to one.
pub type Signposts { gates: List<Person>, distances: List<List<u16>> }

pub fn Signposts.new(town: Town, ward_size: Size = usual_ward_size) -> Signposts {
  gates = find_gates(town.routes, ward_size)
  distances = List.filled_by(gates.size, person => {
    is_signposted = gates[person] == person and town.routes.nodes[person].parent != person
    if is_signposted { distances_to(person, town) } else { List<u16>() }
  })

  Signposts { gates, distances }
}

// Works inward, closing off each branch as soon as it's large enough to be a ward.
fn find_gates(routes: Routes, ward_size: Size) -> List<Person> {
  var sizes = List.filled(routes.nodes.size, 1)
  for person in reverse routes.by_rank {
    parent = routes.nodes[person].parent
    if sizes[person] < ward_size and parent != person { sizes[parent] += sizes[person] }
  }

  var gates: List<Person> = List.filled_by(sizes.size, person => person)
  for person in routes.by_rank {
    if sizes[person] < ward_size { gates[person] = gates[routes.nodes[person].parent] }
  }

  gates
}

// Those who are farther out than the gate may have settled by the time that its hats are due, so a
// way may lead inward among them but never outward.
fn distances_to(gate: Person, town: Town) -> List<u16> {
  nodes = town.routes.nodes
  var distances = List.filled(town.population(), unreached)
  var queue: List<Person> = [gate]
  var explored = 0
  distances[gate] = 0
  while queue.get(explored) is some(person) {
    rank = nodes[person].rank
    for other in town.lanes.exits[person] {
      if distances[other] != unreached or rank > max(nodes[gate].rank, nodes[other].rank) {
        continue
      }

      distances[other] = distances[person] + 1
      queue.push(other)
    }

    explored += 1
  }

  distances
}

// Whether a hat on its way to `to` should take the lane from `from` to `next`.
pub fn Signposts.point_along(self, routes: Routes, from: Person, next: Person, to: Person) -> Bool {
  if from == to { return false }
  distances = @distances[@gates[to]]
  if distances.is_empty() or @gates[from] == @gates[to] { return routes.next(from, to) == next }
  distances[next] < distances[from]
}

// Everyone whom a hat would pass if nothing held it up, including both ends.
pub fn Signposts.way(self, town: Town, from: Person, to: Person) -> List<Person>? {
  if not town.routes.connect(from, to) { return none }
  var way: List<Person> = [from], here = from
  while here != to {
    here = town.lanes.exits[here].first_where(next => @point_along(town.routes, here, next, to))
      else panic("the signposts lead nowhere")
    way.push(here)
  }

  way
}
