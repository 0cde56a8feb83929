import ./board { Board }
import ./play

view Page() {
  <div class="page">
    <header>
      <h1>"Where the Chimneys Fell"</h1>
    </header>
    <main>
      <div class="stage"><Board/></div>
      <aside>
        <h2>{play.works.title()}</h2>
        <p class="message" role="status">{play.message}</p>
      </aside>
    </main>
  </div>
}
