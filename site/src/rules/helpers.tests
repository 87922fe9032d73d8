import ./hats { Hat, Hats, Person }
import ./lanes { Lanes }
import ./town { Town }

// These lanes, in a hamlet so small that everyone is everyone's neighbor.
pub fn lanes_among(count: Size, pairs: [(Person, Person)]) -> Lanes {
  everyone: List<Person> = List.filled_by(count, person => person)
  var drawn = Lanes(List.filled(count, everyone))
  for (a, b) in pairs { drawn.draw(a, b) }
  drawn
}

// A town whose king is person 0, and whose people have these hats on.
pub fn town_wearing(worn: [Hat], pairs: [(Person, Person)]) -> Town {
  var mixed = Hats(worn.size)
  for person, hat in worn { mixed.swap(person, mixed.wearer_of[hat]) }
  Town(mixed, lanes_among(worn.size, pairs), 0)
}
