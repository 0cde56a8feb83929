// A hint's argument, a page at a time.
import icons { Icon }
import ../rules/lesson { Lesson, topic_of }
import ../rules/reasons
import ../rules/words
import ../state/pencil
import ../state/play
import ../state/tutor

pub view HintCard(lesson: Lesson) {
  live footing = reasons.footing(lesson.deduction, play.game)
  live detour = reasons.detour(lesson.deduction, pencil.studied_height)

  <section class="hint" aria-label="Hint">
    <header>
      <h3>"Where did the {lesson.deduction.fall.height} fall?"</h3>
      <button class="ghost icon" aria-label="Close the hint" on.click={tutor.close()}>
        <Icon name={icons.x}/>
      </button>
    </header>
    if @detour is some(why) { <p class="detour" role="status">{why}</p> }
    <div class="reasoning" aria-live="polite">
      <p class="argument">{argument(lesson)}</p>
      <Spotlight lesson={lesson}/>
    </div>
    <div class="tools">
      <button disabled={lesson.page == 0} on.click={tutor.go_back()}>"Back"</button>
      <button
        class="primary"
        autofocus
        data-job={if lesson.is_concluded() { "fix" } else { "turn" }}
        on.click={if lesson.is_concluded() { tutor.accept() } else { tutor.go_on() }}
      >
        if lesson.is_concluded() { "Fix it there" } else { "Rule them out" }
      </button>
    </div>
    <Ledger lesson={lesson}/>
    if not @footing.is_empty() { <p class="footing muted">{@footing}</p> }
  </section>
}

// Only the conclusion mentions the marks, since an earlier page would give the answer away.
fn argument(lesson: Lesson) -> Text {
  point = reasons.argument(lesson)
  if not lesson.is_concluded() { return point }
  words.with_reminder(point, play.draft.marks, lesson.deduction.fall)
}

view Spotlight(lesson: Lesson) {
  failure = tutor.spotlit else return
  is_alone = tutor.failures.size == 1

  <div class="spotlight">
    <p>{reasons.explain(lesson.deduction, failure)}</p>
    <div>
      <button
        class="ghost icon small"
        aria-label="Previous placement"
        disabled={is_alone}
        on.click={tutor.turn_spotlight(-1)}
      >
        <Icon name={icons.chevron_left}/>
      </button>
      <small>"Red arrow {tutor.spotlight + 1} of {tutor.failures.size}"</small>
      <button
        class="ghost icon small"
        aria-label="Next placement"
        disabled={is_alone}
        on.click={tutor.turn_spotlight(1)}
      >
        <Icon name={icons.chevron_right}/>
      </button>
    </div>
  </div>
}

// The count so far, from every placement down to those that are left.
view Ledger(lesson: Lesson) {
  failures = lesson.deduction.failures

  <dl class="ledger">
    <div><dt>"Placements"</dt><dd>"{failures.size + 1}"</dd></div>
    for page, topic in lesson.topics if page <= lesson.page key page {
      <div class.current={page == lesson.page}>
        <dt>{reasons.heading_for(topic)}</dt>
        <dd>"−{failures.count(failure => topic_of(failure.flaw) == topic)}"</dd>
      </div>
    }
    <div><dt>"Left"</dt><dd>"{lesson.surviving().size}"</dd></div>
  </dl>
}
