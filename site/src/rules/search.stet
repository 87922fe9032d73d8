// The breadth-first search that grows the trees.
part of routes

// A node means nothing until its person is reached. `by_rank` doubles as the queue.
type Search { nodes: List<Node>, is_reached: List<Bool>, by_rank: List<Person> = [] }
  claim @is_reached.size == @nodes.size and @by_rank.size == @is_reached.count(flag => flag)
  claim every rank, person in @by_rank {
    person < @nodes.size and @is_reached[person] and @nodes[person].rank == rank
  }
  claim every person, node in @nodes {
    if @is_reached[person] {
      is_grafted(@nodes, @by_rank, person) and @is_reached[node.parent] and @is_reached[node.root]
    }
  }
  claim every a in 0..@nodes.size {
    every b in 0..@nodes.size {
      if @is_reached[a] and @is_reached[b] and @nodes[a].rank <= @nodes[b].rank {
        @nodes[@nodes[a].parent].rank <= @nodes[@nodes[b].parent].rank
      }
    }
  }

// Nobody who's behind this rank in the queue is a parent yet.
spec fn Search.has_no_parent_after(self, rank: Int) -> Bool {
  every person, node in @nodes {
    if @is_reached[person] { @nodes[node.parent].rank <= rank }
  }
}

spec fn Search.follows(self, lanes: Lanes) -> Bool {
  @nodes.size == lanes.population() and every person, node in @nodes {
    if @is_reached[person] { node.parent == person or lanes.join(node.parent, person) }
  }
}

// Every lane from the first `count` people leads to someone in the same tree, whose parent is no
// later.
spec fn Search.has_explored(self, lanes: Lanes, count: Int) -> Bool {
  require @nodes.size == lanes.population()

  every a, node in @nodes {
    if @is_reached[a] and node.rank < count {
      every b in lanes.exits[a] {
        @is_reached[b]
          and @nodes[b].root == node.root
          and @nodes[@nodes[b].parent].rank <= node.rank
      }
    }
  }
}

spec fn Search.extends(self, before: Search) -> Bool {
  @nodes.size == before.nodes.size and every person, node in before.nodes {
    if before.is_reached[person] { @is_reached[person] and @nodes[person] == node }
  }
}

fn Search.grow_tree(edit self, lanes: Lanes, root: Person) {
  proved require @follows(lanes) and @has_explored(lanes, @by_rank.size)
  proved require root < @nodes.size and not @is_reached[root]
  claim @follows(lanes) and @has_explored(lanes, @by_rank.size)
  claim @extends(old self) and @is_reached[root] and @nodes[root].rank == old @by_rank.size

  var explored = @by_rank.size
  @reach(root, root, root)
  while explored < @by_rank.size {
    invariant @follows(lanes) and @has_explored(lanes, explored)
    invariant @extends(old self) and @is_reached[root] and @nodes[root].rank == old @by_rank.size
    invariant @has_no_parent_after(explored)
    invariant every rank in explored..@by_rank.size { @nodes[@by_rank[rank]].root == root }
    decreases @nodes.size - explored

    @explore(lanes, @by_rank[explored])
    explored += 1
  }
}

// Adds everyone who's one lane away from this person, and hasn't been reached yet.
fn Search.explore(edit self, lanes: Lanes, person: Person) {
  proved require @follows(lanes) and person < @nodes.size and @is_reached[person]
  proved require @has_no_parent_after(@nodes[person].rank)
  claim @follows(lanes) and @extends(old self) and @has_no_parent_after(@nodes[person].rank)
  claim every other in lanes.exits[person] { @is_reached[other] }
  claim @only_adds_to(old self, @nodes[person].root)

  for index, other in lanes.exits[person] {
    invariant @follows(lanes)
      and @extends(old self)
      and @only_adds_to(old self, @nodes[person].root)
    invariant @has_no_parent_after(@nodes[person].rank)
    invariant every earlier in 0..index { @is_reached[lanes.exits[person][earlier]] }

    if not @is_reached[other] { @reach(other, person, @nodes[person].root) }
  }
}

// Whoever has been reached since `before` is in this root's tree, at the back of the queue.
spec fn Search.only_adds_to(self, before: Search, root: Person) -> Bool {
  require @nodes.size == before.nodes.size

  @by_rank.size >= before.by_rank.size and every person, node in @nodes {
    if @is_reached[person] and not before.is_reached[person] {
      node.root == root and node.rank >= before.by_rank.size
    }
  }
}

fn Search.reach(edit self, person: Person, parent: Person, root: Person) {
  proved require person < @nodes.size and parent < @nodes.size and not @is_reached[person]
  proved require if parent == person {
    root == person
  } else {
    @is_reached[parent]
      and @nodes[parent].root == root
      and @has_no_parent_after(@nodes[parent].rank)
  }

  @nodes[person] = Node { rank: @by_rank.size, parent, root }
  @is_reached[person] = true
  @by_rank.push(person)
}
