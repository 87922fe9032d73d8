import ./hats { Hats }
import ./helpers { lanes_among }

type Villager = Int where 0 <= it < 7

// This shows that the proof's conditions can really be met.
test "every hat gets home on any tree, however the wishes meddle" (
  parents: [Villager; 6],
  shuffle: List<(Villager, Villager)>,
  meddling: List<(Villager, Villager)>,
) {
  var mixed = Hats(7)
  for (a, b) in shuffle { mixed.swap(a, b) }
  tree: List<(Person, Person)> = List.filled_by(6, k => (k + 1, parents[k] % (k + 1)))
  var village = Town(mixed, lanes_among(7, tree), 3)
  leave_alone(edit village, List.filled(49, meddling.map(((a, b)) => Pair { a, b })))
  expect village.hats.count_home() == 7
}
