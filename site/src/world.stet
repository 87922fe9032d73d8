// The town as time passes. It's all on the CPU, so it outlasts a lost GPU.
import random { Rng }
import ./art/pictures { Picture }
import ./island/island { Island }
import ./island/streets { Layout }
import ./island/strokes { Stroke }
import ./roads { Roads }
import ./rules/hats { Hats }
import ./rules/lanes { Lanes }
import ./rules/signposts { Signposts }
import ./rules/town { Town }
import ./rules/traffic
import ./wardrobe { Wardrobe }

pub table Tempo | title: Str | beats_a_second: F32 {
  paused        | "Pause"    | 0
  stroll        | "Stroll"   | 1.5
  dance         | "Dance"    | 8
  gallop        | "Gallop"   | 40
}

// What the player can ask for.
pub type Order = draw(Stroke) | cut(Stroke) | lay_out(Layout)

// `progress` goes from 0.0 to 1.0 as the latest beat's hats cross their lanes.
pub type World {
  pub readonly isle: Island,
  pub readonly town: Town,
  pub readonly wardrobe: Wardrobe,
  pub readonly roads: Roads,
  pub readonly picture: Picture = :king,
  pub readonly beats: Int = 0,
  pub readonly progress: F32 = 1,
  pub readonly time: F64 = 0.0,
  signs: Signposts,
  rng: Rng,
}

pub fn World.new(seed: Int) -> World {
  isle = Island()
  var rng = random.new(seed), worn = Hats(isle.population())
  for person in 0..worn.count() { worn.swap(person, rng.below(person + 1)) }
  town = Town(worn, streets.lay_out(:old_town, isle, edit rng), isle.king)
  World {
    wardrobe: Wardrobe(isle, town.hats, :king),
    roads: Roads(isle, town),
    signs: Signposts(town),
    isle,
    town,
    rng,
  }
}

pub fn World.obey(edit self, order: Order) {
  var laid = copy @town.lanes
  match order {
    :draw(stroke) => for lane in stroke.lanes_drawn(@isle) { laid.draw(lane.a, lane.b) }
    :cut(stroke) => for lane in stroke.lanes_cut(@isle, laid) { laid.cut(lane.a, lane.b) }
    :lay_out(layout) => laid = streets.lay_out(layout, @isle, edit @rng)
  }

  if laid.exits != @town.lanes.exits { @replan(@town.hats, laid) }
}

fn World.replan(edit self, take worn: Hats, take laid: Lanes) {
  @town = Town(worn, laid, @isle.king)
  @signs = Signposts(@town)
  @roads.resurvey(@isle, @town)
}

pub fn World.step(edit self, seconds: F32, tempo: Tempo) {
  @time += seconds
  @keep_time(seconds, tempo)
  @wardrobe.step(@town.hats, seconds)
  @roads.fade(seconds)
}

fn World.keep_time(edit self, seconds: F32, tempo: Tempo) {
  // A pause lets the beat finish, so that no hat is left hanging between two heads.
  if tempo == :paused {
    @progress = min(@progress + seconds * 4, 1)
    return
  }

  @progress += seconds * tempo.beats_a_second
  while @progress >= 1 {
    @progress -= 1
    if not @town.is_at_rest() { @beat() }
    @wardrobe.hand_over(@isle, @town.hats)
  }
}

fn World.beat(edit self) {
  for pair in @town.beat(traffic.wishes(@town, @signs)) {
    @roads.carry(pair, @wardrobe.looks[@town.hats.worn_by[pair.b]].color)
  }

  @beats += 1
}
