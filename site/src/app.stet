// The page: it moves the world on and draws it, once for each frame.
import browser
import gpu
import graphics
import extra/zoomable/buttons { Buttons }
import widgets/tooltips { Tooltips }
import ./draw/scene { Scene }
import ./report { Report }
import ./rules/hats { Hats }
import ./rules/town { Town }
import ./ui/banner { Banner }
import ./ui/controls
import ./ui/crosshair { Crosshair }
import ./ui/toolbar { Toolbar }
import ./viewer { Viewer }
import ./world { World, longest_frame }

// Nothing on the page moves a hat or changes a lane except through the world, whose claims say how.
claim never uses Hats.swap except [World.new, World.obey, World.step]
claim never uses Town.new except [World.new, World.obey, World.step]

// The world gets no orders but those that the player gives, by the pointer, a key or a button.
claim before World.obey(_, order) {
  any controls.take_orders returned given { given.any(one => identical(one, order)) }
}

claim never uses controls.give except [
  controls.move,
  controls.lift,
  controls.release,
  toolbar.press_key,
  Toolbar,
  Crosshair,
]

// The words change no faster than this, so that they can be read.
const news_milliseconds = 500.0

var news: Report? = none
var can_undo = false
var screen: HTMLCanvasElement? = none
var has_gpu: Bool? = none
var stage: Scene? = none

// A browser may take its GPU away, as after a long sleep, and then have none for a while.
task find_gpu {
  loop {
    @has_gpu = await gpu.start()
    if @has_gpu == true {
      await gpu.lost()
      (@has_gpu, @stage) = (none, none)
    }

    await sleep(2s)
  }
}

task play {
  run while @screen is some(canvas)

  var town = World(1), eye = Viewer {}
  var last_frame = await Window.next_frame(), news_due = 0.0
  loop {
    now = await Window.next_frame()
    seconds = F32((now - last_frame) / 1000.0).clamp(0, longest_frame)
    last_frame = now
    if @has_gpu != true { continue }

    for order in controls.take_orders() { town.obey(order) }
    town.step(seconds, controls.tempo)
    eye.step(seconds, controls.overlay, controls.lantern)
    eye.reduces_motion = Window.matches_media("(prefers-reduced-motion: reduce)")
    @can_undo = town.can_undo()
    if now >= news_due { (@news, news_due) = (Report(town), now + news_milliseconds) }

    graphics.resize_to_display(canvas)
    controls.resize(F64(canvas.client_width), F64(canvas.client_height))
    if @stage is none { @stage = Scene(town.isle) }
    @stage?.draw(canvas, town, controls.lens, eye)
  }
}

view Page() {
  <main
    class="dark"
    class.zoomed={controls.lens.zoom.scale > 1.05}
    on.keydown={toolbar.press_key(event)}
  >
    <canvas
      class="tool-{controls.tool.name}"
      role="img"
      aria-label="A town whose people are swapping hats"
      on.mount={@screen = element}
      on.pointerdown={controls.press(event)}
      on.pointermove={controls.move(event)}
      on.pointerup={controls.lift(event)}
      on.pointercancel={controls.cancel(event)}
      on.contextmenu={event.prevent_default()}
      on.wheel={controls.turn_wheel(event)}
    ></canvas>
    if @news is some(news) { <Banner news={news}/> }
    <Crosshair/>
    <Toolbar can_undo={@can_undo}/>
    <Buttons
      can_zoom_in={controls.lens.zoom.scale < controls.lens.closest_scale()}
      can_zoom_out={controls.lens.zoom.scale > 1.0}
      on.zoom={controls.zoom_by(value)}
    />
    <Tooltips/>
    if @has_gpu == false { <p class="no-gpu">"This page needs WebGPU."</p> }
  </main>
}
