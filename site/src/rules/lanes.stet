// The lanes that the player draws and cuts.
import ./hats { Person }

pub data Pair { a: Person, b: Person }

// `neighbors` lists who stands next to each person, and `exits` those whom a lane leads to.
pub type Lanes {
  pub readonly neighbors: List<List<Person>>,
  pub readonly exits: List<List<Person>>,
}
  claim @exits.size == @neighbors.size
  // A lane joins two different people who are neighbors, and it runs both ways.
  claim every a in 0..@exits.size {
    every b in @exits[a] {
      b < @exits.size and b != a and @neighbors[a].has(b) and @exits[b].has(a)
    }
  }

pub fn Lanes.new(take neighbors: List<List<Person>>) -> Lanes {
  claim result.neighbors == neighbors
  claim every exits in result.exits { exits.is_empty() }

  Lanes { exits: List.filled(neighbors.size, List<Person>()), neighbors }
}

pub fn Lanes.population(self) -> Size { @exits.size }

pub fn Lanes.join(self, a: Person, b: Person) -> Bool { a < @population() and @exits[a].has(b) }

pub fn Lanes.are_neighbors(self, a: Person, b: Person) -> Bool {
  a != b and max(a, b) < @population() and @neighbors[a].has(b) and @neighbors[b].has(a)
}

// Every one of the other's lanes is here too.
pub spec fn Lanes.include(self, other: Lanes) -> Bool {
  every a: Person {
    every b: Person {
      if other.join(a, b) { @join(a, b) }
    }
  }
}

// These are the lanes that there were, and any that are listed between neighbors.
pub spec fn Lanes.add_just(self, listed: [Pair], before: Lanes) -> Bool {
  every a: Person {
    every b: Person {
      is_listed = listed.has(Pair { a, b }) or listed.has(Pair { a: b, b: a })
      @join(a, b) == (before.join(a, b) or (is_listed and before.are_neighbors(a, b)))
    }
  }
}

// These are the lanes that there were, but for those that are listed, from either end.
pub spec fn Lanes.lack_just(self, listed: [Pair], before: Lanes) -> Bool {
  every a: Person {
    every b: Person {
      is_listed = listed.has(Pair { a, b }) or listed.has(Pair { a: b, b: a })
      @join(a, b) == (before.join(a, b) and not is_listed)
    }
  }
}

// Does nothing unless the two are neighbors.
pub fn Lanes.draw(edit self, a: Person, b: Person) {
  claim @neighbors == old @neighbors
  claim @join(a, b) == @are_neighbors(a, b)
  claim @differ_only_at(old self, a, b)

  if @join(a, b) or not @are_neighbors(a, b) { return }
  @exits[a].push(b)
  @exits[b].push(a)
}

pub fn Lanes.plus(self, listed: [Pair]) -> Lanes {
  claim result.neighbors == @neighbors and result.add_just(listed, self)

  var laid = copy self
  for done, lane in listed {
    invariant laid.add_just(listed[..done], self)

    laid.draw(lane.a, lane.b)
  }

  laid
}

pub fn Lanes.cut(edit self, a: Person, b: Person) {
  claim @neighbors == old @neighbors
  claim not @join(a, b)
  claim @differ_only_at(old self, a, b)

  if not @join(a, b) { return }
  @exits[a].retain(other => other != b)
  @exits[b].retain(other => other != a)
}

pub fn Lanes.minus(self, listed: [Pair]) -> Lanes {
  claim result.neighbors == @neighbors and result.lack_just(listed, self)

  var laid = copy self
  for done, lane in listed {
    invariant laid.lack_just(listed[..done], self)

    laid.cut(lane.a, lane.b)
  }

  laid
}

spec fn Lanes.differ_only_at(self, before: Lanes, a: Person, b: Person) -> Bool {
  every x: Person {
    every y: Person {
      (x, y) == (a, b) or (x, y) == (b, a) or @join(x, y) == before.join(x, y)
    }
  }
}

// Ties between routes go to whichever exit is listed first, which is usually the older lane. This
// lists them as the neighbors are, so that it no longer matters when each was drawn.
pub fn Lanes.in_order(self) -> Lanes {
  claim result.neighbors == @neighbors and result.include(self) and @include(result)
  claim result.are_in_order()

  exits = List.filled_by(@population(), a => @neighbors[a].filter(b => @join(a, b)))
  prove every a in 0..exits.size {
    every b: Person { exits[a].has(b) == @join(a, b) }
  }

  Lanes { neighbors: @neighbors, exits }
}

pub spec fn Lanes.are_in_order(self) -> Bool {
  every a, exits in @exits { exits == @neighbors[a].filter(b => @join(a, b)) }
}

pub proof fn order_is_forgotten(one: Lanes, other: Lanes) {
  require one.are_in_order() and other.are_in_order() and one.neighbors == other.neighbors
  require one.include(other) and other.include(one)
  claim one == other

  prove every a in 0..one.population() { one.exits[a] == other.exits[a] } by {
    filters_alike(one, other, a, one.neighbors[a])
  }
}

proof fn filters_alike(one: Lanes, other: Lanes, a: Person, people: [Person]) {
  require one.include(other) and other.include(one)
  claim people.filter(b => one.join(a, b)) == people.filter(b => other.join(a, b))

  if people.size > 0 { filters_alike(one, other, a, people[..people.size - 1]) }
}

// Lists each lane once.
pub fn Lanes.all(self) -> List<Pair> {
  claim every pair in result { pair.a < pair.b and @join(pair.a, pair.b) }
  claim every a, exits in @exits {
    every b in exits { a > b or result.has(Pair { a, b }) }
  }

  var pairs = List<Pair>()
  for a, exits in @exits {
    for b in exits {
      if a < b { pairs.push(Pair { a, b }) }
    }
  }

  pairs
}
