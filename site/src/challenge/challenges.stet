// The challenges, and the town that each one starts from.
import random
import shading { vec2 }
import ../art/pictures { Picture }
import ../island/island { Island }
import ../island/streets
import ../island/strokes { Stroke }
import ../rules/hats { Hats }
import ../rules/lanes { Lanes, Pair }
import ../wind

// A score that's no higher than `two_stars` or `three_stars` meets that target. A best is saved
// under its challenge's name, so one whose town is altered needs a new name.
pub table Challenge | title: Str        | picture: Picture | two_stars: Int | three_stars: Int {
  lost_bridge       | "The lost bridge" | :king            | 2100           | 1500
  five_islands      | "Five islands"    | :ship            | 2200           | 1700
  maze              | "The maze"        | :fox             | 2200           | 1900
  narrow_bridges    | "Narrow bridges"  | :balloons        | 850            | 600
  high_street       | "High Street"     | :owl             | 1900           | 1600
  landslide         | "The landslide"   | :butterfly       | 2200           | 1850
}

pub type Stars = Int where 1 <= it <= 3

pub fn Challenge.stars_for(self, score: Int) -> Stars {
  if score <= @three_stars { return 3 }
  if score <= @two_stars { 2 } else { 1 }
}

test Challenge.stars_for {
  :lost_bridge, 1500 => 3
  :lost_bridge, 1501 => 2
  :lost_bridge, 2100 => 2
  :lost_bridge, 2101 => 1
}

// The town just after a gale.
pub data Setup { hats: Hats, lanes: Lanes }

// It cuts the routes that run south from the king.
const scar = Stroke { from: vec2(-11, 6.5), to: vec2(11, 6.5) }

// It draws its random numbers as a fresh page does, so the first challenge is that page's town.
pub fn Challenge.setup(self, isle: Island) -> Setup {
  claim result.lanes.neighbors == isle.neighbors and result.hats.count() == isle.population()
  claim result.hats.worn_by[isle.king] == isle.baker

  var rng = random.new(Int(self) + 1), worn = Hats(isle.population())
  var laid = match self {
    :lost_bridge | :five_islands | :landslide => streets.lay_out(:old_town, isle, edit rng)
    :maze => streets.lay_out(:maze, isle, edit rng)
    :narrow_bridges => streets.lay_out(:paved, isle, edit rng)
    :high_street => streets.terraces(isle)
  }

  wind.scatter_hats(edit worn, isle, edit rng)
  match self {
    :lost_bridge | :narrow_bridges => wind.wreck_bridges(edit laid, isle, edit rng)
    :five_islands => wreck(edit laid, laid.all().filter(lane => isle.is_bridge(lane)))
    :landslide => wreck(edit laid, scar.lanes_cut(isle, laid))
    :maze | :high_street => {}
  }

  Setup { hats: worn, lanes: laid }
}

fn wreck(edit laid: Lanes, doomed: [Pair]) {
  for lane in doomed { laid.cut(lane.a, lane.b) }
}
