// How far apart two people are, along lanes.
import ./hats { Person }
import ./homecoming { can_walk, is_walk }
import ./lanes { Lanes }
import ./outermost { is_within }

// Some walk takes just this many lanes, and none takes fewer. It's none if there's no walk at all.
pub spec fn is_distance(found: Int?, lanes: Lanes, from: Person, to: Person) -> Bool {
  count = found else return not can_walk(lanes, from, to)
  is_within(lanes, from, to, count) and every walk: List<Person> {
    if is_walk(lanes, walk, from, to) { walk.size - 1 >= count }
  }
}
