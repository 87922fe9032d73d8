// Draws a frame, from the ground up.
import browser
import gpu
import graphics { Frame, Texture }
import shading { black }
import ../camera { Camera }
import ../game { Game }
import ../island/island { Island }
import ../island/shore { Prop }
import ../viewer { Viewer }
import ./ground
import ./headwear
import ./marks
import ./paths
import ./people { Crowd }
import ./scenery
import ./sight { Sight }
import ./sky

// What never changes, and so can stay on the GPU.
pub type Scene { map: Texture, props: gpu.Buffer<Prop> }

pub fn Scene.new(isle: Island) -> Scene {
  Scene { map: ground.chart(isle), props: gpu.Buffer.of(shore.props()) }
}

pub fn Scene.draw(self, canvas: HTMLCanvasElement, played: Game, lens: Camera, eye: Viewer) {
  world = played.world()
  frame = Frame.new(canvas)
  seen = Sight(world, lens, eye, frame.height)
  crowd = Crowd(world)
  layers = headwear.Layers(world)
  frame.render_to_screen(black, (edit pass) => {
    pass.camera = seen.bounds
    ground.draw(edit pass, @map, seen)
    scenery.draw(edit pass, gpu.Buffer.of(shore.boats(seen.time)), seen)
    scenery.draw(edit pass, @props, seen)
    crowd.draw_rugs(edit pass, seen)
    paths.draw(edit pass, world.roads.all, seen)
    crowd.draw(edit pass, seen)
    sky.draw_storm(edit pass, seen)
    headwear.draw(edit pass, layers.common, world, seen)
    marks.draw(edit pass, world, seen)
    crowd.draw_picture(edit pass, seen)
    Crowd.of_king(world).draw(edit pass, seen)
    headwear.draw(edit pass, layers.royal, world, seen)
    if played is :challenge(attempt) { marks.draw_plan(edit pass, attempt, seen) }
    sky.draw_fireworks(edit pass, seen)
  })
}
