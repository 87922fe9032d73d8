// What each lane looks like: how broad it is, and the color that passing hats have left on it.
import shading { Rgb, Vec2, mix, rgb }
import ./island/island { Island, most_people }
import ./rules/lanes { Lanes, Pair }
import ./rules/routes { Routes }
import ./rules/town { Town }

// This is about as many lanes as one stroke across the island draws.
const most_that_flash = 100

// `load` is how many people the tree reaches through this lane, so it's 0 for a shortcut. `glow`
// rises toward 1.0 with the traffic.
pub data Road { from: Vec2, to: Vec2, load: F32, is_bridge: Bool, reaches_king: Bool, stain: Stain }

pub data Stain { color: Rgb = rgb(1, 0.85, 0.55), glow: F32 = 0 }

pub type Roads { pub readonly all: List<Road> = [], positions: Map<Int, Size> = Map() }
  claim every _, position in @positions { position < @all.size }

// Each lane has a road, whichever end it's named from.
pub spec fn Roads.cover(self, lanes: Lanes) -> Bool {
  every a, exits in lanes.exits {
    every b in exits { @positions.has(min(a, b) * most_people + max(a, b)) }
  }
}

pub fn Roads.new(isle: Island, town: Town) -> Roads {
  require town.population() == isle.population()
  claim result.cover(town.lanes)
  claim never panics

  loads = count_loads(town.routes)
  var surveyed = Roads {}
  laid = town.lanes.all()
  for done, lane in laid {
    invariant every earlier in laid[..done] {
      surveyed.positions.has(earlier.a * most_people + earlier.b)
    }

    (a, b) = (town.routes.nodes[lane.a], town.routes.nodes[lane.b])
    surveyed.positions[key_of(lane)] = surveyed.all.size
    surveyed.all.push(Road {
      from: isle.place_of(lane.a),
      to: isle.place_of(lane.b),
      load: if a.parent == lane.b or b.parent == lane.a {
        min(loads[lane.a], loads[lane.b])
      } else {
        0
      },
      is_bridge: isle.is_bridge(lane),
      reaches_king: a.root == isle.king,
      stain: Stain {},
    })
  }

  surveyed
}

// It's the same from either end, and no two lanes share one.
fn key_of(lane: Pair) -> Int { min(lane.a, lane.b) * most_people + max(lane.a, lane.b) }

fn count_loads(routes: Routes) -> List<F32> {
  var loads = List.filled(routes.nodes.size, F32(1))
  for person in reverse routes.by_rank {
    parent = routes.nodes[person].parent
    if parent != person { loads[parent] += loads[person] }
  }

  loads
}

// After a change of lanes, the old ones keep their stains and the new ones flash.
pub fn Roads.resurvey(edit self, isle: Island, town: Town) {
  require town.population() == isle.population()
  claim @cover(town.lanes)
  claim never panics

  before = replace(edit self, Roads(isle, town))
  for key, position in @positions {
    @all[position].stain = before.positions.get(key).map(was => before.all[was].stain)
      else Stain { glow: 1 }
  }
}

// Puts out the flash of the lanes that are new, if there are enough of them to dazzle.
pub fn Roads.prevent_glare(edit self) {
  if @all.count(road => road.is_new()) <= most_that_flash { return }
  for edit road in @all {
    if road.is_new() { road.stain.glow = 0 }
  }
}

// A glow fades on every frame, and traffic never brings it all the way back.
fn Road.is_new(self) -> Bool { @stain.glow == 1 }

pub fn Roads.carry(edit self, lane: Pair, color: Rgb) {
  position = @positions.get(key_of(lane)) else panic("hats were swapped where there's no lane")
  edit stain = @all[position].stain

  // Even a dark hat leaves a bright stain, or its stream wouldn't show.
  bright = color / max(max(color.r, color.g), max(color.b, 0.01))
  stain = Stain { color: bright.mix(stain.color, stain.glow * 0.8), glow: mix(stain.glow, 1, 0.2) }
}

pub fn Roads.fade(edit self, seconds: F32) {
  kept = (seconds * -0.6).exp()
  for edit road in @all { road.stain.glow *= kept }
}
