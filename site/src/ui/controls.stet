// The tool and the tempo that the player has chosen, and what they've asked for since the last
// frame.
import ../game { Game, Request }
import ../orders { Order }
import ../world/world { Tempo }
import ./tools { Tool }

pub var tool = Tool.draw
pub var tempo = Tempo.dance

var requests: List<Request> = []

// True from a stroke that draws or cuts, until the game has been told of its release.
var is_pen_down = false

// True from a Start that's asked for in a pause, until a tempo is chosen.
var ends_pause = false

pub fn choose_tool(chosen: Tool) { @tool = chosen }

pub fn choose_tempo(chosen: Tempo) { (@tempo, @ends_pause) = (chosen, false) }

pub fn give(order: Order) {
  if order is :draw(_) | :cut(_) { @is_pen_down = true }
  ask(:order(order))
}

pub fn ask(request: Request) {
  if request is :start { @ends_pause = @tempo == :paused }
  @requests.push(request)
}

// A pen that's already up gives no order, since that would keep the carpenters away.
pub fn lift_pen() {
  if replace(edit @is_pen_down, false) { give(:release) }
}

pub fn take_requests() -> List<Request> { replace(edit @requests, []) }

pub fn pass_requests(edit played: Game) {
  for request in take_requests() {
    // Only a Start that the game accepts ends a pause.
    if request is :start and played.can_start() and @ends_pause { choose_tempo(:dance) }
    played.obey(request)
  }
}
