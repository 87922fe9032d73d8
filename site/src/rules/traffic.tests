import random
import ../island/island { Island }
import ../island/streets { Layout, lay_out }
import ./hats { Hats }
import ./helpers { town_wearing }
import ./lanes { Lanes }

test "a trade that helps both hats goes before a push, and a less urgent hat can't push" {
  hamlet = town_wearing([1, 0, 4, 3, 2], [(0, 1), (1, 2), (2, 3), (3, 4)])
  expect wishes(hamlet, Signposts(hamlet)) == [Pair { a: 0, b: 1 }, Pair { a: 2, b: 3 }]
}

// Shuffles every hat on the island, and counts the beats until they're all home.
fn beats_to_settle(isle: Island, laid: Lanes) -> Int {
  var rng = random.new(2), mixed = Hats(isle.population())
  for person in 0..mixed.count() { mixed.swap(person, rng.below(person + 1)) }
  var whole_town = Town(mixed, laid, isle.king), beats = 0
  signs = Signposts(whole_town)
  while not whole_town.is_at_rest() {
    _ = whole_town.beat(wishes(whole_town, signs))
    beats += 1
  }

  expect whole_town.hats.count_home() == isle.population()
  beats
}

test "the whole town settles in fewer beats than it has people" {
  isle = Island()
  var rng = random.new(1)
  laid = lay_out(each(Layout.old_town, Layout.maze, Layout.paved), isle, edit rng)
  expect beats_to_settle(isle, laid) < isle.population()
}

test "shortcuts bring the hats home much sooner" {
  isle = Island()
  var rng = random.new(1)
  var laid = lay_out(:old_town, isle, edit rng)
  without = beats_to_settle(isle, laid)
  for _ in 0..1500 {
    person = rng.below(isle.population())
    laid.draw(person, isle.neighbors[person][rng.below(2)])
  }

  expect beats_to_settle(isle, laid) < without * 2 / 3
}
