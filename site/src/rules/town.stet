// The town, and what happens in it on each beat.
import ./hats { Hats, Person }
import ./lanes { Lanes, Pair }
import ./pairing { are_apart, have_swapped }
import ./routes { Routes }

// `goal` says where each hat is headed. `unsettled` counts the people, from the lowest rank up, who
// may still have to swap. Everyone of a higher rank is settled.
pub type Town {
  pub readonly hats: Hats,
  pub readonly lanes: Lanes,
  pub readonly routes: Routes,
  pub readonly goal: Hats,
  pub readonly unsettled: Size,
}
  claim @routes.follow(@lanes)
  claim can_reach(@routes, @hats, @goal)
  // A hat that has a way home is headed there.
  claim every hat, wearer in @goal.wearer_of { wearer == hat or not @routes.connect(wearer, hat) }
  claim is_frontier(@unsettled, @routes, @hats, @goal)

// Every hat has a route from where it is to where the goal wants it.
spec fn can_reach(routes: Routes, hats: Hats, goal: Hats) -> Bool {
  hats.count() == goal.count()
    and hats.count() == routes.nodes.size
    and every hat in 0..hats.count() { routes.connect(hats.wearer_of[hat], goal.wearer_of[hat]) }
}

// Everyone from this rank outward has the hat that they're meant to, and the next one in hasn't.
spec fn is_frontier(rank: Size, routes: Routes, hats: Hats, goal: Hats) -> Bool {
  require hats.count() == goal.count() and hats.count() == routes.nodes.size

  rank <= hats.count() and every person, node in routes.nodes {
    if node.rank >= rank - 1 {
      (hats.worn_by[person] == goal.worn_by[person]) == (node.rank >= rank)
    }
  }
}

// Grows the routes afresh, so this is also how a change of lanes takes effect.
pub fn Town.new(take hats: Hats, take lanes: Lanes, king: Person) -> Town {
  require king < hats.count() and hats.count() == lanes.population()
  claim result.hats == hats and result.lanes == lanes and result.routes.nodes[king].rank == 0
  claim never panics
  claim terminates

  routes = Routes.grow(lanes, king)
  goal = nearest_to_home(hats, routes)
  Town { unsettled: find_frontier(hats.count(), routes, hats, goal), hats, lanes, routes, goal }
}

// The wind has moved the hats, but the routes are still good.
pub fn Town.replace_hats(edit self, take hats: Hats) {
  require hats.count() == @population()
  claim @hats == hats and @lanes == old @lanes and @routes == old @routes

  @hats = hats
  @goal = nearest_to_home(@hats, @routes)
  @unsettled = find_frontier(@hats.count(), @routes, @hats, @goal)
}

// Sends home each hat that has a way there. The others end up lodging with the people whose own
// hats are out of reach, where they block nobody.
fn nearest_to_home(hats: Hats, routes: Routes) -> Hats {
  proved require hats.count() == routes.nodes.size
  claim can_reach(routes, hats, result)
  claim every hat, wearer in result.wearer_of { wearer == hat or not routes.connect(wearer, hat) }

  var goal = copy hats
  for hat in 0..hats.count() {
    invariant can_reach(routes, hats, goal)
    invariant every sent in 0..hat {
      goal.wearer_of[sent] == sent or not routes.connect(goal.wearer_of[sent], sent)
    }

    wearer = goal.wearer_of[hat]
    if routes.connect(wearer, hat) { goal.swap(wearer, hat) }
  }

  goal
}

fn find_frontier(from: Size, routes: Routes, hats: Hats, goal: Hats) -> Size {
  proved require can_reach(routes, hats, goal) and from <= hats.count()
  proved require every person, node in routes.nodes {
    node.rank < from or hats.worn_by[person] == goal.worn_by[person]
  }

  claim result <= from and is_frontier(result, routes, hats, goal)

  var rank = from
  while rank > 0 {
    outermost = routes.by_rank[rank - 1]
    if hats.worn_by[outermost] != goal.worn_by[outermost] { break }
    rank -= 1
  }

  rank
}

pub fn Town.population(self) -> Size { @hats.count() }

// True when there's nothing more that these lanes can do.
pub fn Town.is_at_rest(self) -> Bool { @unsettled == 0 }

pub fn Town.is_unsettled(self, person: Person) -> Bool {
  person < @population() and @routes.nodes[person].rank < @unsettled
}

// The outermost person who's still waiting, and whoever has the hat that they're waiting for.
pub data Errand { from: Person, to: Person }

pub fn Town.first_errand(self) -> Errand {
  require not @is_at_rest()

  to = @routes.by_rank[@unsettled - 1]
  Errand { from: @hats.wearer_of[@goal.worn_by[to]], to }
}

pub spec fn Town.errand_length(self) -> Int {
  if @is_at_rest() {
    0
  } else {
    @routes.tree_distance(@first_errand().from, @first_errand().to)
  }
}

// This falls on every beat, since an errand is always shorter than the population.
pub spec fn Town.work_left(self) -> Int {
  opaque

  claim 0 <= result <= @population() * @population()
  claim (result == 0) == @is_at_rest()

  if @is_at_rest() { 0 } else { (@unsettled - 1) * @population() + @errand_length() }
}

// Plays one beat, and returns the pairs who swapped. The first errand's hat always takes a step,
// even through someone who has their own hat on. Then as many `wishes` are granted as can be. They
// only make things quicker, and no list of them can break a rule.
pub fn Town.beat(edit self, wishes: [Pair]) -> List<Pair> {
  claim are_apart(result)
  claim have_swapped(result, old @hats, @hats)
  claim @lanes == old @lanes and every pair in result { @lanes.join(pair.a, pair.b) }

  // Whoever is settled is left in peace.
  claim @routes == old @routes and @goal == old @goal and @unsettled <= old @unsettled
  claim every pair in result {
    (old self).is_unsettled(pair.a) and (old self).is_unsettled(pair.b)
  }

  // Either someone is settled, or the first errand gets shorter.
  claim @is_at_rest()
    or @unsettled < old @unsettled
    or @errand_length() < (old self).errand_length()
  claim @is_at_rest() or @work_left() < (old self).work_left()

  if @is_at_rest() { return [] }
  pairs = pairing.grant(@allowed_swaps(wishes), @population())
  spec before = @hats
  pairing.swap_all(edit @hats, pairs)
  prove every person in 0..before.count() {
    @routes.connect(@hats.wearer_of[before.worn_by[person]], person)
  }

  @unsettled = find_frontier(@unsettled, @routes, @hats, @goal)
  pairs
}

fn Town.allowed_swaps(self, wishes: [Pair]) -> List<Pair> {
  require not @is_at_rest()
  claim result.size > 0 and result[0] == @first_step()
  claim every pair in result { @allows(pair) }

  var allowed: List<Pair> = [@first_step()]
  for wish in wishes {
    if @allows(wish) { allowed.push(wish) }
  }

  allowed
}

fn Town.first_step(self) -> Pair {
  require not @is_at_rest()
  claim @allows(result)

  Errand { from, to } = @first_errand()
  Pair { a: from, b: @routes.next(from, to) }
}

fn Town.allows(self, pair: Pair) -> Bool {
  @lanes.join(pair.a, pair.b) and @is_unsettled(pair.a) and @is_unsettled(pair.b)
}
