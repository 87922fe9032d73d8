// Why the signposts always lead somewhere, and never round in a circle.
part of signposts

// ## The search from a gate reaches its whole tree

// The queue has everyone who's been reached, once each, so no distance can overflow.
spec fn is_queue_of(queue: [Person], distances: [u16]) -> Bool {
  queue.size == distances.count(distance => distance != unreached)
    and (every place, person in queue { person < distances.size and distances[person] <= place })
    and (every person, distance in distances { distance == unreached or queue.has(person) })
}

spec fn lead_back(gate: Person, distances: [u16], lanes: Lanes) -> Bool {
  distances.size == lanes.population() and every person in 0..distances.size {
    if person != gate and distances[person] != unreached {
      any next in lanes.exits[person] { distances[next] < distances[person] }
    }
  }
}

// The search has taken this lane, unless it isn't allowed to.
spec fn has_crossed(from: Person, to: Person, gate: Person, distances: [u16], town: Town) -> Bool {
  require max(gate, max(from, to)) < town.population() and distances.size == town.population()

  nodes = town.routes.nodes
  distances[to] != unreached or nodes[from].rank > max(nodes[gate].rank, nodes[to].rank)
}

spec fn has_spread(from: Person, gate: Person, distances: [u16], town: Town) -> Bool {
  require max(gate, from) < town.population() and distances.size == town.population()

  every to in town.lanes.exits[from] { has_crossed(from, to, gate, distances, town) }
}

spec fn is_finished(gate: Person, distances: [u16], town: Town) -> Bool {
  gate < town.population()
    and distances.size == town.population()
    and distances[gate] == 0
    and every person, distance in distances {
      distance == unreached or has_spread(person, gate, distances, town)
    }
}

// It climbs from the gate to the root, and goes down every branch from there.
proof fn spreads_everywhere(gate: Person, distances: [u16], town: Town) {
  require is_finished(gate, distances, town)
  claim every person in 0..distances.size {
    if town.routes.connect(person, gate) { distances[person] != unreached }
  }

  spreads_up(gate, gate, distances, town)
  prove every person in 0..distances.size {
    if town.routes.connect(person, gate) { distances[person] != unreached }
  } by {
    spreads_down(person, gate, distances, town)
  }
}

proof fn spreads_up(person: Person, gate: Person, distances: [u16], town: Town) {
  require is_finished(gate, distances, town) and person < town.population()
  require distances[person] != unreached
  require town.routes.nodes[person].rank <= town.routes.nodes[gate].rank
  claim distances[town.routes.nodes[person].root] != unreached
  decreases town.routes.nodes[person].rank

  parent = town.routes.nodes[person].parent
  if parent != person {
    prove town.lanes.join(person, parent)
    spreads_up(parent, gate, distances, town)
  }
}

proof fn spreads_down(person: Person, gate: Person, distances: [u16], town: Town) {
  require is_finished(gate, distances, town) and person < town.population()
  require distances[town.routes.nodes[person].root] != unreached
  claim distances[person] != unreached
  decreases town.routes.nodes[person].rank

  parent = town.routes.nodes[person].parent
  if parent != person { spreads_down(parent, gate, distances, town) }
}

// ## Each lane that they point along brings a hat nearer

// Anyone outside the ward counts as more remote than everyone in it.
spec fn Signposts.remoteness(self, routes: Routes, from: Person, to: Person) -> Int {
  require routes.connect(from, to) and are_wards(@gates, routes) and @distances.size == @gates.size

  if @gates[from] != @gates[to] and @distances[@gates[to]].get(from) is some(distance) {
    return @gates.size + distance
  }

  routes.tree_distance(from, to)
}

proof fn point_nearer(signs: Signposts, town: Town, from: Person, to: Person) {
  require signs.fit(town.routes, town.lanes) and town.routes.connect(from, to) and from != to
  claim any next in town.lanes.exits[from] { signs.point_along(town.routes, from, next, to) }
  claim every next in town.lanes.exits[from] {
    if signs.point_along(town.routes, from, next, to) {
      signs.remoteness(town.routes, next, to) < signs.remoteness(town.routes, from, to)
    }
  }

  distances = signs.distances[signs.gates[to]]
  if not distances.is_empty() and signs.gates[from] != signs.gates[to] {
    prove lead_to(signs.gates[to], distances, town.routes, town.lanes)
    return
  }

  along_tree = town.routes.next(from, to)
  prove town.lanes.join(from, along_tree)
  if signs.gates[from] == signs.gates[to] and signs.gates[along_tree] != signs.gates[to] {
    leaving_is_a_detour(signs.gates, town.routes, from, along_tree, to)
  }
}

// So once a hat is in the right ward, the tree keeps it there.
proof fn leaving_is_a_detour(
  gates: [Person],
  routes: Routes,
  inside: Person,
  outside: Person,
  to: Person,
) {
  require are_wards(gates, routes) and routes.connect(inside, to) and routes.connect(outside, to)
  require gates[inside] == gates[to] and gates[outside] != gates[to]
  require routes.nodes[inside].parent == outside or routes.nodes[outside].parent == inside
  claim routes.tree_distance(outside, to) == routes.tree_distance(inside, to) + 1
  decreases routes.nodes[to].rank

  if routes.nodes[to].rank > max(routes.nodes[inside].rank, routes.nodes[outside].rank) {
    leaving_is_a_detour(gates, routes, inside, outside, routes.nodes[to].parent)
  }
}
