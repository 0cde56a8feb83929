import widgets/shortcuts
import widgets/tooltips
import ./board { Board }
import ./commands { commands, run }
import ./panel { Panel }
import ./play

view Page() {
  var listener = shortcuts.Listener()

  <div class="page" on.keydown={if @listener.press(event, commands) is some(order) { run(order) }}>
    <header>
      <h1>"Where the Chimneys Fell"</h1>
    </header>
    <main>
      <div class="stage"><Board/></div>
      <aside>
        <h2>{play.works.title()}</h2>
        <Panel/>
      </aside>
    </main>
    <tooltips.Tooltips/>
  </div>
}
