// What's being studied, and the buttons that step through its placements.
import icons { Icon }
import widgets/list_keys
import ../rules/words
import ../state/hand
import ../state/pencil

pub view Study() {
  // It's there even when it's empty, so that a screen reader hears when it's filled.
  <section class="study" class.sr-only={pencil.subject is none} aria-label="Study">
    <p role="status">
      if pencil.spotlight is some(at) and hand.aim is none {
        fall = pencil.shown[at]
        <span>{words.named(fall, pencil.struck.has(fall))}</span>" "
        <small>"{at + 1} of {pencil.shown.size}"</small>
      } else if pencil.subject is some(subject) {
        <span>{words.findings(subject, pencil.open.size, pencil.struck.size)}</span>
      }
    </p>
    if pencil.subject is not none {
      <button
        class="ghost icon small"
        aria-label="Previous placement"
        disabled={pencil.shown.is_empty()}
        on.click={step(:previous)}
      >
        <Icon name={icons.chevron_left}/>
      </button>
      <button
        class="ghost icon small"
        aria-label="Next placement"
        disabled={pencil.shown.is_empty()}
        on.click={step(:next)}
      >
        <Icon name={icons.chevron_right}/>
      </button>
    }
  </section>
}

fn step(move: list_keys.Move) {
  hand.call_off_move()
  pencil.step(move)
}
