// For tests that play the game without a page. ui/helpers.tests is for those that open one.
import math { tau }
import shading { Vec2, direction, vec2 }
import ./challenge/attempt { Attempt }
import ./free_play { FreePlay }
import ./island/strokes { Stroke }
import ./orders { Order }
import ./rules/lanes { Pair }
import ./ui/tools { Tool }
import ./world/world { Tempo, World }

// ## The first gale

// The page's own free play, as its first gale ends.
pub fn after_first_gale() -> FreePlay {
  var free = FreePlay(1)
  while free.world.phase != :sorting { free.step(0.25, :dance) }
  free
}

// The first gale leaves this headline, and marks the bridge that has these ends and this middle.
pub const first_headline = "546 people are cut off. Draw a bridge at Weavers' End!"
pub const near_bank = vec2(15.5, -4.33)
pub const far_bank = vec2(18.7, -5.43)
pub const marked_bridge = vec2(17.1, -4.88)

pub fn marked_lane(world: World) -> Pair { world.gap?.lane else panic("nobody is cut off") }

pub fn run_for(edit free: FreePlay, seconds: Int, tempo: Tempo) {
  for _ in 0..seconds * 4 { free.step(0.25, tempo) }
}

// ## Paths to drag along

pub fn line(from: Vec2, to: Vec2, moves: Int) -> List<Vec2> {
  List.filled_by(moves + 1, k => from.mix(to, F32(k) / F32(moves)))
}

pub fn across_the_island() -> List<Vec2> { line(vec2(-36, -10), vec2(36, -10), 20) }

pub fn ring() -> List<Vec2> { List.filled_by(25, k => direction(F32(k) * tau / 24) * 5) }

// ## Taps and drags, in either kind of play

pub trait Playable { give(edit self, order: Order) }

FreePlay is Playable {
  fn give(edit self, order: Order) { @obey(order) }
}

Attempt is Playable {
  fn give(edit self, order: Order) { @obey(order) }
}

pub fn drag<T: Playable>(edit played: T, tool: Tool, places: [Vec2]) {
  for k in 1..places.size {
    played.give(tool.order(Stroke { from: places[k - 1], to: places[k] }))
  }

  played.give(:release)
}

pub fn tap<T: Playable>(edit played: T, tool: Tool, place: Vec2) {
  drag(edit played, tool, [place, place])
}
