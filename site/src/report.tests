import shading { vec2 }
import ./island/strokes { Stroke }

test "the gossip is of whoever was tapped, and a tap at sea goes back to the king" {
  var world = World(1)
  world.obey(:follow(world.isle.place_of(world.isle.baker)))
  expect gossip(world) == "The baker has the right hat."

  world.obey(:follow(vec2(60, 0)))
  world.obey(:gale)
  world.obey(:lay_out(:bare))
  expect gossip(world) == "The king has the baker's cap. His crown has no way home."
  expect advice(world) == "3,570 people are cut off. Draw a lane at Castle Square"
}

test "the crown's distance counts the lanes between it and the king" {
  var world = World(1)
  world.obey(:gale)
  world.obey(:lay_out(:old_town))
  var here = world.town.hats.wearer_of[world.isle.king], count = 0
  while here != world.isle.king {
    here = world.town.routes.nodes[here].parent
    count += 1
  }

  expect gossip(world) == "The king has the baker's cap. His crown is {count} lanes away."
}

test "the advice counts everyone who's cut off, however many groups they're in" {
  var world = World(1)
  world.obey(:gale)
  world.obey(:lay_out(:old_town))
  world.obey(:cut(Stroke { from: vec2(8, -25), to: vec2(9, 25) }))
  expect advice(world) is some(words) and words.starts_with("1,387 people are cut off")
}
