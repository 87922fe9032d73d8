// The swaps that the hats would like to make on the next beat. `Town.beat` alone moves one hat at a
// time, and these wishes are what make hundreds move at once.
import ./hats { Person }
import ./lanes { Pair }
import ./signposts { Signposts }
import ./town { Town }

// Trades, which help both hats, come first. After those, a hat may push past one that's less
// urgent. The farther out a hat is headed, the more urgent it is.
pub fn wishes(town: Town, signs: Signposts) -> List<Pair> {
  proved require signs.fit(town.routes, town.lanes)
  claim never panics
  claim terminates

  var trades = List<Pair>(), pushes = List<Pair>()
  for urgency in reverse 0..town.unsettled {
    to = town.routes.by_rank[urgency]
    from = town.hats.wearer_of[town.goal.worn_by[to]]
    for next in town.lanes.exits[from] {
      if not signs.point_along(town.routes, from, next, to) { continue }
      other_to = destination(town, next)
      if town.routes.nodes[other_to].rank > urgency { continue }
      edit list = if signs.point_along(town.routes, next, from, other_to) { trades } else { pushes }
      list.push(Pair { a: from, b: next })
    }
  }

  trades + pushes
}

// Where the hat that this person is wearing is headed.
fn destination(town: Town, wearer: Person) -> Person {
  town.goal.wearer_of[town.hats.worn_by[wearer]]
}
