import ../camera { Camera }
import ../free_play { FreePlay }
import ../helpers { after_first_gale, run_for }
import ../island/strokes { Stroke }
import ../orders { Order }
import ../rules/hats { Hats }
import ../viewer { Viewer }

test "the toss spreads from the king in a ring, reaches everyone, and comes again" {
  var world = World(1)
  for _ in 0..8 { world.step(0.25, :paused) }
  quiet = Sight(world, Camera {}, Viewer {}, 800)
  for hat, spot in world.isle.spots {
    look = world.wardrobe.looks[hat]
    resting = sprite_for(hat, look, world, quiet).at

    // The wave passes twelve people a second, and a hat is in the air for just over half a second.
    arrival = spot.at.length() / 12
    for (delay, is_up) in [
      (F32(0.3), true), (F32(0.6), false), (F32(6.99), false), (F32(7.3), true),
    ] {
      rise = resting
        - sprite_for(hat, look, world, Sight { ..quiet, festival_seconds: arrival + delay }).at
      expect rise.x == 0 and if is_up { 0.69 < rise.y < 1.31 } else { rise.y == 0 }
    }
  }
}

test "each hat is drawn exactly once, at rest, in a gale and while they're being swapped" {
  var world = World(1)
  for _ in 0..each(0, 16, 60) { world.step(0.25, :dance) }
  layers = Layers(world)
  every_hat: List<Hat> = List.filled_by(3571, hat => hat)
  expect (layers.common + layers.royal).sorted() == every_hat
}

fn sight_of(world: World, reduces_motion: Bool) -> Sight {
  Sight(world, Camera {}, Viewer { reduces_motion }, 800)
}

// How many people have every sprite of their hat resting on their head.
fn count_on_heads(world: World, sight: Sight) -> Int {
  var count = 0
  for person, hat in world.town.hats.worn_by {
    head = if person == world.isle.king { vec2(0, -1.19) } else { world.isle.place_of(person) }
    if sprites_for([hat], world, sight).all(sprite => (sprite.at - head).length() < 0.001) {
      count += 1
    }
  }

  count
}

test "with reduced motion, every hat stays on a head through gales and gusts, however they overlap" {
  var free = FreePlay(1)
  free.obey(:gale)
  for frame in 0..48 {
    x = F32(frame) - 20
    if frame == 16 { free.obey(:gale) }
    if frame > 30 {
      free.obey(:gust(Stroke { from: vec2(x, 0), to: vec2(x + 1, 0) }))
    }

    free.step(0.25, :paused)
    expect count_on_heads(free.world, sight_of(free.world, true)) == 3571
    if frame == 11 {
      expect count_on_heads(free.world, sight_of(free.world, false)) == 0
    }
  }
}

test "with reduced motion, each head's old hat fades into its new one, and neither spins" {
  var free = FreePlay(1)
  run_for(edit free, 2, :paused)
  before = sprites_for(free.world.town.hats.worn_by, free.world, sight_of(free.world, true))
  gust = Order.gust(Stroke { from: vec2(-9, 0), to: vec2(9, 0) })
  for _ in 0..each(1, 2) { free.obey(each(Order.gale, gust)) }

  var opacities = List.filled(3571, F32(0))
  for _ in 0..120 {
    free.step(0.05, :paused)
    sight = sight_of(free.world, true)
    for person, hat in free.world.town.hats.worn_by {
      [going, coming] = sprites_for([hat], free.world, sight) else continue
      expect (going.at - before[person].at).length() < 0.001
      expect going == Sprite { ..before[person], at: going.at, opacity: 1 - coming.opacity }
      expect coming.cut == cut_of(hat, free.world) and coming.lean.abs() <= 0.45
      expect 0 <= coming.opacity - opacities[person] < 0.15
      opacities[person] = coming.opacity
    }
  }

  expect opacities.all(last => last == 0 or last > 0.99) and opacities.count(last => last > 0) > 100
  worn = free.world.town.hats.worn_by
  expect sprites_for(worn, free.world, sight_of(free.world, true))
    == sprites_for(worn, free.world, sight_of(free.world, false))
}

test "with reduced motion, nobody tosses a hat" {
  world = World(1)
  for seconds in [F32(0.3), 1, 2, 3, 7.3] {
    expect count_on_heads(world, Sight { ..sight_of(world, true), festival_seconds: seconds })
      == 3571
    expect count_on_heads(world, Sight { ..sight_of(world, false), festival_seconds: seconds })
      < 3571
  }
}

test "with reduced motion, swaps glide just as they do without it" {
  var free = after_first_gale()

  // This is a beat and a half.
  free.step(0.1875, :dance)
  (worn, reduced) = (free.world.town.hats.worn_by, sight_of(free.world, true))
  expect count_on_heads(free.world, reduced) < 3500
  expect sprites_for(worn, free.world, reduced)
    == sprites_for(worn, free.world, sight_of(free.world, false))
}

test "after a jump to another beat, each hat fades into the next where it stands" {
  var free = after_first_gale()
  run_for(edit free, 2, :paused)
  var world = free.world
  before = world.town.hats

  // With two hats astray there's no festival, whose toss would lift the rest.
  var nearly_home = Hats(3571)
  nearly_home.swap(0, 1)
  world.jump_to(nearly_home, 9, List.filled(3571, 0))
  var shares = List<F32>()
  for _ in 0..5 {
    world.linger(0.125)
    sight = sight_of(world, false)
    expect count_on_heads(world, sight) == 3571
    [going, coming] = sprites_for([7], world, sight) else panic("it isn't fading")
    expect going.cut == cut_of(before.worn_by[7], world) and coming.cut == cut_of(7, world)
    shares.push(coming.opacity)
  }

  expect shares == shares.sorted() and shares[0] < 0.1 and shares[4] > 0.8
}
