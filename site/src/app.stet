import icons { Icon }
import widgets/shortcuts
import widgets/tooltips
import ./rules/game { Game }
import ./state/commands { commands, run }
import ./state/mode
import ./state/play
import ./state/presses
import ./state/saves
import ./state/sound { Speaker, WebAudio }
import ./state/visit
import ./views/board { Board }
import ./views/ending { Ending }
import ./views/help { Controls }
import ./views/hint_card { HintCard }
import ./views/panel { Panel }
import ./views/picker { Picker }

// Apart from a hint that's been read to its end, only a save can make a chimney fixed.
claim never uses Game.resume except [saves.load]

with Speaker = WebAudio {}

view Page() {
  var listener = shortcuts.Listener()
  var is_choosing = false
  var is_reading = false

  <div
    class="page"
    on.mount={presses.watch()}
    on.pointerdown={presses.check_tap(event)}
    on.mousedown={presses.check_click(event)}
    on.pointerup={Speaker.wake()}
    on.keydown={
      Speaker.wake()
      order = @listener.press(event, commands) else return

      // Holding P down would flick the pencil on and off.
      if not (order == :pencil and event.repeat) { run(order) }
    }
  >
    <header>
      <h1>"Where the Chimneys Fell"</h1>
      <button class="ghost" aria-label="Yards" on.click={@is_choosing = true}>
        <Icon name={icons.map}/><span class="wide-only">"Yards"</span>
      </button>
      <SoundButton/>
      <button
        class="ghost icon"
        aria-label="How to play"
        data-tip="How to play"
        on.click={@is_reading = true}
      >
        <Icon name={icons.circle_question_mark}/>
      </button>
    </header>
    <main>
      <div class="easel">
        is_pencilling = mode.current is :pencil
        <div class="stage" class.pencilling={is_pencilling}>
          <Board/>
          if is_pencilling {
            <p class="pencil-tag"><Icon name={icons.pencil}/>"Pencil on"</p>
          }
          if visit.is_surveying { <p class="curtain" role="status">"Surveying the yard…"</p> }
        </div>
      </div>
      if not visit.is_surveying { <Sidebar/> }
    </main>
    if @is_choosing { <Picker on.close={@is_choosing = false}/> }
    if @is_reading { <Controls on.close={@is_reading = false}/> }
    <tooltips.Tooltips/>
  </div>
}

view Sidebar() {
  <aside>
    <h2>{play.works.title()}</h2>
    if visit.is_stand_in {
      <p role="status">"That link doesn’t name a yard, so here’s another."</p>
    }
    if saves.is_unreadable {
      <p role="status">"Your saved plans couldn’t be read."</p>
    } else if saves.latest.is_lost(play.works) {
      <p role="status">"This yard’s saved plan couldn’t be read."</p>
    }
    match mode.current {
      :plan | :pencil => <Panel/>
      :hint(lesson) => <HintCard lesson={lesson}/>
      :finale => <Ending/>
    }
  </aside>
}

view SoundButton() {
  label = if saves.is_muted { "Turn the sound on" } else { "Turn the sound off" }

  <button class="ghost icon" aria-label={label} data-tip={label} on.click={saves.toggle_sound()}>
    <Icon name={if saves.is_muted { icons.volume_x } else { icons.volume_2 }}/>
  </button>
}
