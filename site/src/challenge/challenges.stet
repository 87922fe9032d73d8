// The challenges, and the town that each one starts from.
import random
import ../art/pictures { Picture }
import ../island/island { Island }
import ../island/streets
import ../rules/hats { Hats }
import ../rules/lanes { Lanes }
import ../wind

// A score that's no higher than `two_stars` or `three_stars` meets that target.
pub table Challenge | title: Str | picture: Picture | seed: Int | two_stars: Int
    | three_stars: Int {
  lost_bridge | "The lost bridge" | :king | 1 | 2100 | 1500
}

pub type Stars = Int where 1 <= it <= 3

pub fn Challenge.stars_for(self, score: Int) -> Stars {
  if score <= @three_stars { return 3 }
  if score <= @two_stars { 2 } else { 1 }
}

test Challenge.stars_for {
  :lost_bridge, 1500 => 3
  :lost_bridge, 1501 => 2
  :lost_bridge, 2100 => 2
  :lost_bridge, 2101 => 1
}

// The town just after a gale.
pub data Start { hats: Hats, lanes: Lanes }

// It draws its random numbers as a fresh page does, so the first challenge is that page's town.
pub fn Challenge.start(self, isle: Island) -> Start {
  var rng = random.new(@seed), worn = Hats(isle.population())
  var laid = streets.lay_out(:old_town, isle, edit rng)
  wind.scatter_hats(edit worn, isle, edit rng)
  wind.wreck_bridges(edit laid, isle, edit rng)
  Start { hats: worn, lanes: laid }
}
