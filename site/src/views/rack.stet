// The list of chimneys. Each one stands here until it's laid on the map.
import icons { Icon }
import ../picture/colors { paint_for }
import ../rules/fall { Fall, Height }
import ../rules/grid { Heading }
import ../rules/words
import ../state/hand
import ../state/pencil
import ../state/play

table arrow(heading: Heading) -> Str {
  :north => "↑"
  :east  => "→"
  :south => "↓"
  :west  => "←"
}

pub view Rack() {
  <ul class="rack" aria-label="Chimneys" style.--tallest={play.yard.heights.max() else 0}>
    for chimney, height in play.yard.heights key chimney {
      placed = play.game.plan[chimney]
      is_fixed = play.game.is_fixed[chimney]
      count = pencil.counts?.get(chimney)
      <li>
        <button
          class="plain"
          class.down={placed is not none}
          style.--height={height}
          style.--paint="{paint_for(height).for_style()}"
          aria-label={
            if count is some(open) {
              pencil_label(height, placed, open)
            } else {
              label(height, placed, is_fixed)
            }
          }
          aria-pressed={if pencil.is_on { pencil.subject == some(:chimney(height)) }}
          on.click={pick(chimney)}
        >
          <span class="shaft"></span>
          if count is some(open) { <span class="count" class.zero={open == 0}>"{open}"</span> }
          <b>"{height}"</b>
          <small>
            if is_fixed { <Icon name={icons.lock}/> }
            if placed is some(fall) { "{fall.base.name()}{arrow(fall.heading)}" }
          </small>
        </button>
      </li>
    }
  </ul>
}

fn label(height: Height, placed: Fall?, is_fixed: Bool) -> Text {
  fall = placed else return "The {height}, still to place"
  if is_fixed {
    "The {height}, fixed {words.course(fall)}"
  } else {
    "Lift the {height}, which lies {words.course(fall)}"
  }
}

fn pencil_label(height: Height, placed: Fall?, open: Int) -> Text {
  place = if placed is some(fall) { ", which lies {words.course(fall)}" } else { "" }
  "The {height}{place}, {open.with_noun("open placement", "open placements")}"
}

fn pick(chimney: Int) {
  hand.let_go()
  height = play.yard.heights[chimney]
  if pencil.is_on { return pencil.choose(:chimney(height)) }
  if play.game.plan[chimney] is not none { return play.lift(chimney) }
  play.tell("To lay the {height}, drag from its base to a square {height} away.")
}
