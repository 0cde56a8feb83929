// What's beside the model once a yard is solved.
import icons { Icon }
import ../picture/colors { paint_for }
import ../rules/words
import ../state/commands { run }
import ../state/play
import ../state/show
import ../state/visit

pub view Ending() {
  <section class="ending" aria-label="Solved">
    <div role="status">
      <h3>
        if show.landed == show.chimneys {
          "Not a shed was touched."
        } else {
          "Solved. Stand well back!"
        }
      </h3>
    </div>
    <div class="tools">
      <button autofocus on.click={if show.is_over { show.replay() } else { show.skip() }}>
        if show.is_over {
          <Icon name={icons.play}/>"Watch again"
        } else {
          <Icon name={icons.skip_forward}/>"Skip"
        }
      </button>
      <button on.click={run(:clear)}>"Start over"</button>
    </div>
    <button class="primary" on.click={visit.go_on()}>
      "Next yard"<Icon name={icons.arrow_right}/>
    </button>
    <ol>
      for chimney, fall in play.game.falls() key chimney {
        <li class.down={chimney < show.landed}>
          <b style.background-color="{paint_for(fall.height).for_style()}">"{fall.height}"</b>
          <span>"fell {words.course(fall)}"</span>
          if play.game.is_fixed[chimney] { <small>"by a hint"</small> }
        </li>
      }
    </ol>
    <p class="muted">"Drag the yard to look round it, or Tab to it and use the arrows."</p>
  </section>
}
