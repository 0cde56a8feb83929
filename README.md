# Where the Chimneys Fell

A logic puzzle on a canvas. A cleared brickworks is mapped as a grid of sheds and rubble markers. Work out where each listed chimney stood and which way it fell, and then watch them all rise again and drop between the sheds.

- **Lay a chimney** by dragging from its base to its tip, or by choosing one and then the other with a click, a tap, or the arrow keys and Enter. The distance picks the chimney. Choose its base again to lift it.
- **A marker** turns green when the rubble on it is exact, and red when there's too much.
- **A hint** draws all of one chimney's placements as arrows, and rules them out a page at a time. Point at a red arrow, or step through them, to see why it fails.
- **There are** twelve numbered yards, a daily one, and endless fresh ones in three sizes. The address names the yard, so it can be shared. Plans are saved in the browser.

It's written in Stet, whose pages are experimental. It has been tried only in Chromium, and needs Node 22.15 or later to run and test.

    stet run --watch                  # serves the page on this machine
    stet prove --thorough             # proves the claims
    stet test --thorough --scripts    # runs the tests, some of them in Chromium
    stet release                      # writes the site to site/dist

## The rules

1. Each listed chimney is used once, and falls in a straight line as long as its height.
2. It leaves three loads next to its base, two on each square of its shaft, and one at its tip. Where falls cross, the loads add up.
3. No fall touches a shed or another base.
4. Every measured total matches exactly.
5. A hint fixes a chimney only after showing why its other placements fail.

The brief leaves some things open, and they were decided like this.

- A fall runs along a row or a column, and stays on the map. Its length doesn't include the base, which gets no rubble. So a chimney 4 high leaves 3, 2, 2 and 1 on the four squares after its base.
- To touch is to be on the same square. A fall may run right beside a shed.
- A yard's chimneys all have different heights, from 3 to 9.
- A move that breaks rule 3 is refused. One that only spoils a marker is allowed, and shown.
- A hint builds on the chimneys that the player already has right, sets aside the others, and says which are which. A chimney that it fixes can't be moved, but Undo and Start over take it back.

## What's proved

These hold for every yard and every series of moves. The claims are in site/src/rules.

- A fall's loads are 3, 2 and 1 on just the squares that rule 2 gives (fall.stet).
- A plan never uses a chimney twice, and never has a fall that leaves the map or touches a shed or another base. A refused move changes nothing. A player who has made no mistake is never refused a chimney's true place, unless it's already fixed there (game.stet).
- A game counts as solved exactly when its plan keeps rules 1 to 4 (game.stet, yard.stet).
- Every puzzle has exactly one answer (puzzle.stet). That no other exists follows from the deductions. That the answer keeps the rules is checked each time a yard is opened.
- A hint has a reason for every other placement of its chimney, from every square in every direction. Given the chimneys that it builds on, none of those placements is part of any answer (deduction.stet, inquiry.stet).
- Each of those reasons is on a page before the hint's conclusion, the pages turn one at a time, and a hint fixes nothing until its conclusion (lesson.stet, game.stet).
- A fixed chimney is always where it really fell, even if it comes from a damaged save, and a hint never removes a chimney that the player had right (game.stet).

## What's only tested

- That a hint is always available. It's tried with every set of right chimneys, on the numbered yards and on 18 made-up ones.
- The details and wording of a hint's reasons, such as which shed is hit, or the most that could reach a marker.
- That the generator finishes. It tries again until it has a yard that can be solved, which can hold the page still for about a second on a large one.
- Everything that's drawn or handled: the markers' colors, the bricks, the arrows, the finale, dragging, touch, keys, undo, links and saving. The page tests read the canvas's pixels back.
- When the rumble plays. Nobody has listened to it, or tried the page with a screen reader.

## The code

| In site/src | |
|-|-|
| rules/ | The puzzle, the solver, the generator and the page's sentences, with no vars or views |
| state/ | The open yard, the move in hand, the open hint, the finale's clock and the saves |
| picture/ | What's drawn on the canvas, from plain values |
| views/, app.stet | The markup |

It uses Stet's look, icons, dialog, tooltips, shortcuts and extra/undo. It leaves out toasts, since a message here is about the latest move and belongs in one place beside the map.
