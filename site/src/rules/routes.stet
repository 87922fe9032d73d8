// The tree of routes. It grows outward from the king along the lanes, and reaches each person by
// a shortest way. Any group that's cut off from him grows a tree of its own.
import ./hats { Person }
import ./lanes { Lanes }

part search

// A person's place in a tree. `rank` says how many people were reached before them, so the
// outermost have the highest ranks. A root is its own parent.
pub data Node { rank: Size, parent: Person, root: Person }

pub type Routes { pub readonly nodes: List<Node>, pub readonly by_rank: List<Person> }
  claim @by_rank.size == @nodes.size
  claim every rank, person in @by_rank { person < @nodes.size and @nodes[person].rank == rank }
  claim every person in 0..@nodes.size { is_grafted(@nodes, @by_rank, person) }
  // People are reached in the order that their parents were.
  claim every a in @nodes {
    every b in @nodes {
      a.rank > b.rank or @nodes[a.parent].rank <= @nodes[b.parent].rank
    }
  }

// A person has a rank, and is either a root or hangs from an earlier person in the same tree.
spec fn is_grafted(nodes: [Node], by_rank: [Person], person: Person) -> Bool {
  require person < nodes.size

  Node { rank, parent, root } = nodes[person]
  if rank >= by_rank.size or by_rank[rank] != person or max(parent, root) >= nodes.size {
    return false
  }

  if parent == person { return root == person }
  nodes[root].rank <= nodes[parent].rank < rank and nodes[parent].root == root
}

pub fn Routes.grow(lanes: Lanes, king: Person) -> Routes {
  require king < lanes.population()
  claim result.follow(lanes) and result.nodes[king].rank == 0

  count = lanes.population()
  var search = Search {
    nodes: List.filled(count, Node { rank: 0, parent: 0, root: 0 }),
    is_reached: List.filled(count, false),
  }

  search.grow_tree(lanes, king)
  for person in 0..count {
    invariant every earlier in 0..person { search.is_reached[earlier] }
    invariant search.is_reached[king] and search.nodes[king].rank == 0

    if not search.is_reached[person] { search.grow_tree(lanes, person) }
  }

  Routes { nodes: search.nodes, by_rank: search.by_rank }
}

// Every branch is a lane, and no lane leads out of a tree. Of those who have a lane to a person,
// the parent is the first that was reached.
pub spec fn Routes.follow(self, lanes: Lanes) -> Bool {
  @nodes.size == lanes.population()
    and (every person, node in @nodes { node.parent == person or lanes.join(node.parent, person) })
    and (every a in 0..@nodes.size {
      every b in lanes.exits[a] {
        @connect(a, b) and @nodes[@nodes[b].parent].rank <= @nodes[a].rank
      }
    })
}

pub fn Routes.connect(self, a: Person, b: Person) -> Bool {
  a < @nodes.size and b < @nodes.size and @nodes[a].root == @nodes[b].root
}

pub proof fn root_is_in_the_tree(routes: Routes, person: Person) {
  require person < routes.nodes.size
  claim routes.connect(person, routes.nodes[person].root)
  decreases routes.nodes[person].rank

  parent = routes.nodes[person].parent
  if parent != person { root_is_in_the_tree(routes, parent) }
}

// How many lanes lie between two people along their tree. Other lanes may give a shorter walk.
pub spec fn Routes.tree_distance(self, a: Person, b: Person) -> Int {
  require @connect(a, b)
  claim 0 <= result <= max(@nodes[a].rank, @nodes[b].rank)
  claim (result == 0) == (a == b)
  decreases @nodes[a].rank + @nodes[b].rank

  if a == b { return 0 }
  if @nodes[a].rank > @nodes[b].rank { return 1 + @tree_distance(@nodes[a].parent, b) }
  1 + @tree_distance(a, @nodes[b].parent)
}

// The next person on the way from one person to another.
pub fn Routes.next(self, from: Person, to: Person) -> Person {
  require from != to and @connect(from, to)
  claim @connect(result, to) and @tree_distance(result, to) == @tree_distance(from, to) - 1
  claim result != from and (result == @nodes[from].parent or from == @nodes[result].parent)
  claim @nodes[result].rank <= max(@nodes[from].rank, @nodes[to].rank)

  // Climb from the far end. If that passes `from`, the way leads down, and otherwise it leads up.
  above = @nodes[from].parent
  var climber = to
  while @nodes[climber].rank > @nodes[from].rank {
    invariant @tree_distance(from, to) - @tree_distance(from, climber)
      == @tree_distance(above, to) - @tree_distance(above, climber)
    invariant every inner: Person {
      if @connect(inner, to) and @nodes[inner].rank <= @nodes[climber].rank {
        @tree_distance(inner, to) == @tree_distance(inner, climber) + @tree_distance(climber, to)
      }
    }

    decreases @nodes[climber].rank

    if @nodes[climber].parent == from { return climber }
    climber = @nodes[climber].parent
  }

  above
}
