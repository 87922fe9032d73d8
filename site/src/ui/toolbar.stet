// The bar of buttons along the bottom, and the keys that do the same things.
import icons { Icon }
import widgets/menus
import widgets/shortcuts { Command }
import ../island/streets { Layout }
import ../report { Standing }
import ../viewer { Overlay }
import ../world/world { Tempo }
import ./challenge_bar { ChallengeBar, ChallengeMenu }
import ./controls
import ./looking
import ./tools { Tool }

type Choice = tool(Tool) | tempo(Tempo) | overlay(Overlay) | undo | gale | start

const commands: List<Command<Choice>> = [
  Command { id: :tool(:draw), label: "Draw", keys: "d" },
  Command { id: :tool(:cut), label: "Cut", keys: "c" },
  Command { id: :tool(:gust), label: "Gust", keys: "g" },
  Command { id: :tool(:look), label: "Look", keys: "l" },
  Command { id: :tempo(:paused), label: "Pause", keys: "p" },
  Command { id: :tempo(:stroll), label: "Stroll", keys: "1" },
  Command { id: :tempo(:dance), label: "Dance", keys: "2" },
  Command { id: :tempo(:gallop), label: "Gallop", keys: "3" },
  Command { id: :overlay(:routes), label: "Routes", keys: "r" },
  Command { id: :overlay(:picture), label: "Peek", keys: "k" },
  Command { id: :undo, label: "Undo", keys: "z" },
  Command { id: :undo, label: "Undo", keys: "mod+z" },
  Command { id: :gale, label: "New gale", keys: "n" },
  Command { id: :start, label: "Start", keys: "s" },
]

var listener = shortcuts.Listener()

pub fn press_key(event: KeyEvent, is_in_challenge: Bool) {
  // A key gives an order or starts a run, and never leaves a challenge or clears its plan.
  claim before controls.ask(request) { request is :order(_) | :start }

  match @listener.press(event, commands) {
    // A key that's held goes on steering, but gives its command just once.
    some(_) if event.repeat => {}
    some(:tool(:gust)) if is_in_challenge => {}
    some(:tool(chosen)) => controls.choose_tool(chosen)
    some(:tempo(chosen)) => controls.choose_tempo(chosen)
    some(:overlay(chosen)) => looking.toggle_overlay(chosen)
    some(:undo) => controls.give(:undo)
    some(:gale) => controls.give(:gale)
    some(:start) => controls.ask(:start)
    none => looking.steer(event)
  }
}

// A browser clicks a button again and again while Enter is held on it.
fn click_just_once(event: KeyEvent) {
  if event.key == "Enter" and event.repeat { event.prevent_default() }
}

fn key_for(choice: Choice) -> Text? {
  commands.first_where(command => command.id == choice).map(command => command.keys.upper_ascii())
}

pub view Toolbar(can_undo: Bool, standing: Standing?) {
  is_in_challenge = standing is not none

  <footer class="toolbar">
    if standing is some(current) { <ChallengeBar standing={current}/> }
    <div class="segmented" role="group" aria-label="Tool">
      <ToolButton tool={:draw}><Icon name={icons.pencil}/></ToolButton>
      <ToolButton tool={:cut}><Icon name={icons.scissors}/></ToolButton>
      <ToolButton tool={:gust} disabled={is_in_challenge}><Icon name={icons.wind}/></ToolButton>
      <ToolButton tool={:look}><Icon name={icons.hand}/></ToolButton>
    </div>
    <div class="segmented" role="group" aria-label="Tempo">
      <TempoButton tempo={:paused}><Icon name={icons.pause}/></TempoButton>
      <TempoButton tempo={:stroll}><Icon name={icons.snail}/></TempoButton>
      <TempoButton tempo={:dance}><Icon name={icons.play}/></TempoButton>
      <TempoButton tempo={:gallop}><Icon name={icons.rabbit}/></TempoButton>
    </div>
    <div class="segmented" role="group" aria-label="View">
      <OverlayButton overlay={:routes}><Icon name={icons.git_fork}/></OverlayButton>
      <OverlayButton overlay={:picture}><Icon name={icons.eye}/></OverlayButton>
    </div>
    <button
      disabled={not can_undo}
      data-tip="Undo your latest change to the lanes"
      data-tip-keys={key_for(:undo)}
      on.click={controls.give(:undo)}
      on.keydown={click_just_once(event)}
    >
      <Icon name={icons.undo_2}/><span class="label">"Undo"</span>
    </button>
    <menus.Menu class="free-play" disabled={is_in_challenge}>
      view label() {
        <Icon name={icons.route}/><span class="label">"Lanes"</span>
      }
      for layout in Layout.all {
        <menus.MenuItem on.click={controls.give(:lay_out(layout))}>{layout.title}</menus.MenuItem>
      }
    </menus.Menu>
    <button
      class="free-play"
      disabled={is_in_challenge}
      data-tip="Scatter every hat, and start on a new picture"
      data-tip-keys={key_for(:gale)}
      on.click={controls.give(:gale)}
    >
      <Icon name={icons.tornado}/><span class="label">"New gale"</span>
    </button>
    <ChallengeMenu/>
  </footer>
}

view ToolButton(tool: Tool, disabled: Bool = false, children: view()) {
  <button
    class.free-play={tool == :gust}
    disabled={disabled}
    aria-pressed={controls.tool == tool}
    data-tip={tool.hint}
    data-tip-keys={key_for(:tool(tool))}
    on.click={controls.choose_tool(tool)}
  >
    children()
    <span class="label">{tool.title}</span>
  </button>
}

view TempoButton(tempo: Tempo, children: view()) {
  <button
    aria-label={tempo.title}
    aria-pressed={controls.tempo == tempo}
    data-tip={tempo.title}
    data-tip-keys={key_for(:tempo(tempo))}
    on.click={controls.choose_tempo(tempo)}
  >
    children()
  </button>
}

view OverlayButton(overlay: Overlay, children: view()) {
  <button
    aria-label={overlay.title}
    aria-pressed={looking.overlay == overlay}
    data-tip={overlay.title}
    data-tip-keys={key_for(:overlay(overlay))}
    on.click={looking.toggle_overlay(overlay)}
  >
    children()
  </button>
}
