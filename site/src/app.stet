import widgets/shortcuts
import widgets/tooltips
import ./board { Board }
import ./commands { commands, run }
import ./ending { Ending }
import ./hint_card { HintCard }
import ./panel { Panel }
import ./play
import ./show
import ./tutor

view Page() {
  var listener = shortcuts.Listener()

  <div class="page" on.keydown={if @listener.press(event, commands) is some(order) { run(order) }}>
    <header>
      <h1>"Where the Chimneys Fell"</h1>
    </header>
    <main>
      <div class="stage"><Board/></div>
      <aside>
        <h2>{play.works.title()}</h2>
        if tutor.lesson is some(lesson) {
          <HintCard lesson={lesson}/>
        } else if show.is_on {
          <Ending/>
        } else {
          <Panel/>
        }
      </aside>
    </main>
    <tooltips.Tooltips/>
  </div>
}
