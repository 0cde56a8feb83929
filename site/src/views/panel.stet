// What's beside the map while a yard is being solved.
import icons { Icon }
import ../rules/words
import ../state/commands { run }
import ../state/pencil
import ../state/play
import ./help { Rules }
import ./legend { Legend }
import ./rack { Rack }
import ./study { Study }

pub view Panel() {
  live measures = play.yard.measures
  live matched = @measures.count(measure => play.game.standing(measure) == :exact)

  <Rack/>
  <p class="tally">
    <span>{words.tally(play.game.falls().size, play.yard.heights.size)}</span>
    <span>"{@matched} of {@measures.size} markers match"</span>
  </p>
  <p class="message" role="status">{play.message}</p>
  <div class="tools play-buttons">
    <button
      class="icon"
      aria-label="Undo"
      data-tip="Undo"
      disabled={not play.can_undo}
      on.click={run(:undo)}
    >
      <Icon name={icons.undo_2}/>
    </button>
    <button
      class="icon"
      aria-label="Redo"
      data-tip="Redo"
      disabled={not play.can_redo}
      on.click={run(:redo)}
    >
      <Icon name={icons.redo_2}/>
    </button>
    <button disabled={play.draft.is_blank()} on.click={run(:clear)}>"Start over"</button>
    <button class="pencil" aria-pressed={pencil.is_on} on.click={run(:pencil)}>
      <Icon name={icons.pencil}/>"Pencil"
    </button>
    <button id="hint" class="primary" on.click={run(:hint)}>
      <Icon name={icons.lightbulb}/>"Hint"
    </button>
  </div>
  if pencil.is_on { <Study/> }
  if pencil.is_on or play.draft.marks.any(mark => mark is :note(_, _)) { <Legend/> }
  <Rules/>
}
