// The page: it moves the world on and draws it, once for each frame.
import browser
import gpu
import graphics
import page
import extra/zoomable/buttons { Buttons }
import widgets/tooltips { Tooltips }
import ./draw/scene { Scene }
import ./challenge/attempt { Attempt }
import ./challenge/bests { Best }
import ./challenge/challenges { Challenge }
import ./free_play { FreePlay }
import ./game { Game }
import ./report { Report, Standing }
import ./rules/hats { Hats }
import ./rules/town { Town }
import ./ui/banner { Banner }
import ./ui/challenge_bar { ChallengeBar, ChallengeMenu }
import ./ui/controls
import ./ui/crosshair { Crosshair }
import ./ui/keeping
import ./ui/looking
import ./ui/pointer
import ./ui/toolbar { Toolbar }
import ./viewer { Viewer }
import ./world/world { World, longest_frame }

// Nothing on the page moves a hat or changes a lane except through the world, whose claims say how.
claim never uses Hats.swap except [
  World.new,
  FreePlay.obey,
  World.step,
  World.set_scene,
  World.replace_lanes,
  World.set_off,
  World.jump_to,
  Challenge.setup,
]

claim never uses Town.new except [
  World.new,
  FreePlay.obey,
  World.step,
  World.set_scene,
  World.replace_lanes,
  World.set_off,
]

// Free play is changed by its orders and its frames alone.
claim never uses World.set_scene except [Attempt.new]
claim never uses World.replace_lanes except [Attempt.obey, Attempt.clear, Attempt.start]
claim never uses World.set_off except [Attempt.start]
claim never uses World.jump_to except [Attempt.try_again, Attempt.hurry]

// The game gets no requests but those that the player makes, by the pointer, a key or a button.
claim before Game.obey(_, request) {
  any controls.take_requests returned given { given.any(one => identical(one, request)) }
}

claim never uses FreePlay.obey except [Game.obey]
claim never uses controls.ask except [controls.give, toolbar.press_key, ChallengeBar, ChallengeMenu]

claim never uses controls.give except [
  pointer.move,
  pointer.up,
  controls.lift_pen,
  toolbar.press_key,
  Toolbar,
  Crosshair,
]

// The words change no faster than this, so that they can be read.
const news_milliseconds = 500.0

var news: Report? = none
var standing: Standing? = none
var can_undo = false
var screen: HTMLCanvasElement? = none
var has_gpu: Bool? = none
var stage: Scene? = none

// A browser may take its GPU away, as after a long sleep, and then have none for a while.
task find_gpu {
  loop {
    @has_gpu = await gpu.start()
    if @has_gpu == true {
      await gpu.lost()
      (@has_gpu, @stage) = (none, none)
    }

    await sleep(2s)
  }
}

task play {
  run while @screen is some(canvas)

  var played = Game(), eye = Viewer {}
  var last_frame = await Window.next_frame(), news_due = 0.0
  loop {
    now = await Window.next_frame()
    seconds = F32((now - last_frame) / 1000.0).clamp(0, longest_frame)
    last_frame = now
    if @has_gpu != true { continue }

    advance(edit played, seconds)
    eye.step(seconds, looking.overlay, looking.lantern)
    eye.reduces_motion = Window.matches_media("(prefers-reduced-motion: reduce)")
    @can_undo = played.can_undo()
    if Standing.of(played) != @standing { (@standing, news_due) = (Standing.of(played), now) }
    if now >= news_due {
      (@news, news_due) = (Report.of(played), now + news_milliseconds)
    }

    graphics.resize_to_display(canvas)
    fit_view(canvas)
    if @stage is none { @stage = Scene(played.world().isle) }
    @stage?.draw(canvas, played, looking.lens, eye)
  }
}

// The toolbar's height depends on how its buttons wrap, which only the browser knows.
fn fit_view(canvas: HTMLCanvasElement) {
  bar = page.rect(".toolbar") else panic("the page has no toolbar")
  height = F64(canvas.client_height)
  looking.resize(F64(canvas.client_width), height, height - bar.y)
}

fn advance(edit played: Game, seconds: F32) {
  controls.pass_requests(edit played)
  was_running = played is :challenge(attempt) and attempt.stage == :running
  played.step(seconds, controls.tempo)
  if edit played is :challenge(attempt) {
    if controls.tool == :gust { controls.choose_tool(:draw) }
    hurry(edit attempt, seconds)
    if was_running and attempt.score() is some(score) {
      keeping.record(attempt.challenge, Best { score, plan: attempt.plan })
    }
  }
}

// A skip gets at least half of the time, however slow the frames are, and the rest keeps the page
// alive.
fn hurry(edit attempt: Attempt, seconds: F32) {
  deadline = Clock.monotonic() + Duration.from_ms((seconds * 500).to_int_clamped(30, 125))
  while attempt.ahead is not none and Clock.monotonic() < deadline { attempt.hurry() }
}

view Page() {
  <main
    class="dark"
    class.zoomed={looking.lens.zoom.scale > 1.05}
    on.keydown={toolbar.press_key(event, @standing is not none)}
  >
    <canvas
      class="tool-{controls.tool.name}"
      role="img"
      aria-label="A town whose people are swapping hats"
      on.mount={@screen = element}
      on.pointerdown={pointer.down(event)}
      on.pointermove={pointer.move(event)}
      on.pointerup={pointer.up(event)}
      on.pointercancel={pointer.cancel(event)}
      on.contextmenu={event.prevent_default()}
      on.wheel={looking.turn_wheel(event)}
    ></canvas>
    if @news is some(news) { <Banner news={news} standing={@standing}/> }
    <Crosshair/>
    <Toolbar can_undo={@can_undo} standing={@standing}/>
    <Buttons
      can_zoom_in={looking.lens.zoom.scale < looking.lens.closest_scale()}
      can_zoom_out={looking.lens.zoom.scale > 1.0}
      on.zoom={looking.zoom_by(value)}
    />
    <Tooltips popup_class="tip"/>
    if @has_gpu == false { <p class="no-gpu">"This page needs WebGPU."</p> }
  </main>
}
