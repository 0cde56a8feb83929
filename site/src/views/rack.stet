// The list of chimneys. Each one stands here until it's laid on the map.
import icons { Icon }
import ../picture/colors { paint_for }
import ../rules/grid { Heading }
import ../rules/words
import ../state/hand
import ../state/pencil
import ../state/play

table arrow(heading: Heading) -> Str {
  :north => "↑"
  :east  => "→"
  :south => "↓"
  :west  => "←"
}

pub view Rack() {
  <ul class="rack" aria-label="Chimneys" style.--tallest={play.yard.heights.max() else 0}>
    for chimney, height in play.yard.heights key chimney {
      placed = play.game.plan[chimney]
      is_fixed = play.game.is_fixed[chimney]
      count = pencil.counts?.get(chimney)
      <li>
        <button
          class="plain"
          class.down={placed is not none}
          style.--height={height}
          style.--paint="{paint_for(height).for_style()}"
          aria-label={
            if count is some(open) {
              words.counted_in_rack(height, placed, open)
            } else {
              words.in_rack(height, placed, is_fixed)
            }
          }
          aria-pressed={if pencil.is_on { pencil.subject == some(:chimney(height)) }}
          on.click={pick(chimney)}
        >
          <span class="shaft"></span>
          if count is some(open) { <span class="count" class.zero={open == 0}>"{open}"</span> }
          <b>"{height}"</b>
          <small>
            if is_fixed { <Icon name={icons.lock}/> }
            if placed is some(fall) { "{fall.base.name()}{arrow(fall.heading)}" }
          </small>
        </button>
      </li>
    }
  </ul>
}

fn pick(chimney: Int) {
  hand.forget_move()
  height = play.yard.heights[chimney]
  if pencil.is_on { return pencil.choose(:chimney(height)) }
  if play.game.plan[chimney] is not none { return play.lift(chimney) }
  play.tell(words.how_to_lay(height))
}
