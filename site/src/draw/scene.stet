// Draws a frame, from the ground up.
import browser
import graphics { Frame }
import shading { rgb }
import ../camera { Camera }
import ../world { World }
import ./headwear
import ./sight { Sight }

pub fn draw(canvas: HTMLCanvasElement, world: World, lens: Camera) {
  frame = Frame.new(canvas)
  seen = Sight(lens, frame.height, world.time)
  frame.render_to_screen(rgb(0.02, 0.02, 0.04), (edit pass) => {
    pass.camera = seen.bounds
    headwear.draw(edit pass, world, seen)
  })
}
