// The tool and the tempo that the player has chosen, and what they've asked for since the last
// frame.
import ../game { Request }
import ../orders { Order }
import ../world/world { Tempo }
import ./tools { Tool }

pub var tool = Tool.draw
pub var tempo = Tempo.dance

var requests: List<Request> = []

// True from a stroke that draws or cuts, until the game has been told of its release.
var is_pen_down = false

// True if the game was paused when Start was pressed, and no tempo has been chosen since.
var starts_from_pause = false

pub fn choose_tool(chosen: Tool) { @tool = chosen }

pub fn choose_tempo(chosen: Tempo) { (@tempo, @starts_from_pause) = (chosen, false) }

pub fn give(order: Order) {
  if order is :draw(_) | :cut(_) { @is_pen_down = true }
  ask(:order(order))
}

pub fn ask(request: Request) { @requests.push(request) }

pub fn start() {
  @starts_from_pause = @tempo == :paused
  ask(:start)
}

// Only a Start that the game accepts ends a pause.
pub fn begin_run() {
  if @starts_from_pause { choose_tempo(:dance) }
}

// A pen that's already up gives no order, since that would keep the carpenters away.
pub fn lift_pen() {
  if replace(edit @is_pen_down, false) { give(:release) }
}

pub fn take_requests() -> List<Request> { replace(edit @requests, []) }
