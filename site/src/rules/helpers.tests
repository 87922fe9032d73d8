import ./hats { Person }
import ./lanes { Lanes }

// These lanes, in a hamlet so small that everyone is everyone's neighbor.
pub fn lanes_among(count: Size, pairs: [(Person, Person)]) -> Lanes {
  everyone: List<Person> = List.filled_by(count, person => person)
  var drawn = Lanes(List.filled(count, everyone))
  for (a, b) in pairs { drawn.draw(a, b) }
  drawn
}
