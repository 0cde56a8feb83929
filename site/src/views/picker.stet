// The dialog in which to choose a yard.
import icons { Icon }
import locale
import widgets/dialog
import ../rules/levels { Level, levels }
import ../rules/words
import ../rules/works { LevelNumber, Scale, Works, recipe }
import ../rules/yard { read_map }
import ../state/play
import ../state/saves
import ../state/visit

pub view Picker(on.close) {
  var today = locale.local_date(Clock.now())
  live unfinished = saves.latest.unfinished(@today)

  <dialog.Dialog class="picker" aria-label="Choose a yard" on.close={on.close()}>
    <header>
      <h2>"Choose a yard"</h2>
      <button class="ghost icon" aria-label="Close" on.click={on.close()}>
        <Icon name={icons.x}/>
      </button>
    </header>
    if not @unfinished.is_empty() {
      <section class="unfinished" aria-labelledby="unfinished">
        <h3 id="unfinished">"Unfinished"</h3>
        <ol>
          for works in @unfinished key works.code() {
            <Tile works={works} on.choose={on.close()}/>
          }
        </ol>
      </section>
      <h3>"Numbered yards"</h3>
    }
    <ol>
      for at in 0..levels.size {
        number = LevelNumber.of(at + 1) else continue
        <Tile works={:numbered(number)} on.choose={on.close()}/>
      }
    </ol>
    <h3>"Or a new one"</h3>
    <div class="fresh">
      if @today is some(date) {
        <button
          class="plain tile"
          aria-label={label(:daily(date), "Today’s yard")}
          on.click={
            visit.go_to(:daily(date))
            on.close()
          }
        >
          <span>"Today’s yard"<Caption works={:daily(date)} text="The same for everyone"/></span>
        </button>
      }
      for scale in Scale.all {
        <button
          class="plain tile"
          aria-label={scale.label}
          on.click={
            visit.go_to_fresh(scale)
            on.close()
          }
        >
          <span>{scale.label}<small>"{recipe(scale).heights.size} chimneys"</small></span>
        </button>
      }
    </div>
  </dialog.Dialog>
}

view Tile(works: Works, on.choose) {
  <li>
    <button
      class="plain tile"
      aria-label={label(works, works.title())}
      aria-current={if works == play.works { "true" }}
      on.click={
        visit.go_to(works)
        on.choose()
      }
    >
      if works is :numbered(number) { <Thumbnail level={levels[number - 1]}/> }
      <span>{works.title()}<Caption works={works} text="{works.heights().size} chimneys"/></span>
    </button>
  </li>
}

fn progress(works: Works) -> Text? {
  if not saves.latest.is_unfinished(works) { return none }
  words.progress(
    saves.latest.chimneys_laid(works),
    works.heights().size,
    saves.latest.marks_made(works),
  )
}

fn label(works: Works, name: Str) -> Text {
  if progress(works) is some(count) { return "{name}, {count}" }
  if saves.was_solved(works) { "{name}, solved" } else { name }
}

view Caption(works: Works, text: Str) {
  if saves.was_solved(works) {
    <small class="solved"><Icon name={icons.check}/>"Solved"</small>
  } else {
    <small>{progress(works) else text}</small>
  }
}

view Thumbnail(level: Level) {
  yard = read_map(level.map, level.heights) else return

  <svg viewBox="-0.3 -0.3 {F64(yard.side) + 0.6} {F64(yard.side) + 0.6}" aria-hidden="true">
    for i, shed in yard.sheds key i {
      <rect x={F64(shed.column) + 0.1} y={F64(shed.row) + 0.1} width="0.8" height="0.8"/>
    }
    for i, measure in yard.measures key i {
      <circle cx={F64(measure.cell.column) + 0.5} cy={F64(measure.cell.row) + 0.5} r="0.3"/>
    }
  </svg>
}
