// The rules, which are always beside the map, and the controls, which have a dialog.
import icons { Icon }
import widgets/dialog
import widgets/shortcuts
import ../rules/fall { loads_at_step }
import ../state/commands { commands }
import ./legend { Legend }

pub view Rules() {
  <section class="rules" aria-label="Rules">
    <h3>"Find where each chimney stood, and which way it fell"</h3>
    <Diagram/>
    <ul>
      <li>"Each fell once, along a row or column, over as many squares as its height."</li>
      <li>"A round marker counts all the loads on its square. Where falls cross, they add up."</li>
      <li>"No fall left the map, or touched a shed or another base."</li>
    </ul>
  </section>
}

view Diagram() {
  <svg
    viewBox="0 0 250 70"
    role="img"
    aria-label="A chimney 4 high leaves 3, 2, 2 and 1 loads on the four squares after its base."
  >
    for step in 0..=4 {
      <rect class="square" x={step * 50} width="50" height="50"/>
    }
    <path class="shaft" d="M35 7 L237 13 V9 H247 V41 H237 V37 L35 43 Z"/>
    <rect class="base" x="5" y="5" width="40" height="40" rx="7"/>
    <text class="height" x="25" y="32">"4"</text>
    <text x="25" y="65">"base"</text>
    for step in 1..=4 {
      loads = loads_at_step(step, 4)
      for load in 0..loads {
        (x, y) = brick_offset(load, loads)
        <rect class="brick" x={step * 50 + 19 + x} y={21 + y} width="12" height="7" rx="1"/>
      }
      <text x={step * 50 + 25} y="65">{loads.with_noun("load", "loads")}</text>
    }
  </svg>
}

table brick_offset(load: Int, loads: Int) -> (Int, Int) {
  0 | 3 => (-7, 4)
  1 | 3 => (7, 4)
  2 | 3 => (0, -4)
  0 | 2 => (-7, 0)
  1 | 2 => (7, 0)
  _ | _ => (0, 0)
}

pub view Controls(on.close) {
  <dialog.Dialog class="controls" aria-label="How to play" on.close={on.close()}>
    <header>
      <h2>"How to play"</h2>
      <button class="ghost icon" aria-label="Close" on.click={on.close()}>
        <Icon name={icons.x}/>
      </button>
    </header>
    <p>
      <b>"Lay a chimney"</b>
      " by dragging from its base to its tip, or by choosing one and then the other. The distance picks the chimney. Choose its base again to lift it."
    </p>
    <p>
      <b>"Watch the markers."</b>
      " A marker’s rim fills as rubble arrives. It turns green when it’s exact, and red when there’s too much. A square with no marker may hold any amount."
    </p>
    <p>
      <b>"Every yard has one answer."</b>
      " The tallest chimneys have the fewest places to fall, and a marker of 1 is always under a tip. A hint rules out a chimney’s placements until one is left. Point at any red arrow to see why it fails."
    </p>
    <p>
      <b>"Think with the pencil."</b>
      " While it’s on, the map and the rack lay nothing, and the rack counts each chimney’s open placements. Those are the ones that fit the map as you’ve laid it, and that you haven’t ruled out."
    </p>
    <p>
      <b>"Study a chimney"</b>
      " by choosing it in the rack, to see those placements as arrows. With no chimney studied, choose a marker to see what could still reach it. Point at an arrow, or step through them, to see its fall. To stop, choose the same thing again or press Escape."
    </p>
    <p>
      <b>"Ask about a chimney"</b>
      " by studying it and then pressing Hint. If it can’t be pinned down until you have more chimneys right, the hint says so, and is about one that can."
    </p>
    <p>
      <b>"Strike a placement out"</b>
      " by dragging the pencil from its base to its tip, or while a chimney is studied, by choosing one and then the other. Do the same to restore it."
    </p>
    <p>
      <b>"Note a square"</b>
      " by choosing it with no chimney studied. Each time it gets the next of these, and then none. A mark never stops you from laying a chimney."
    </p>
    <Legend/>
    <p><b>"By keyboard,"</b>" Tab to the map, move with the arrows, and choose with Enter."</p>
    <shortcuts.Sheet commands={commands}/>
  </dialog.Dialog>
}
