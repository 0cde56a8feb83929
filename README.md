# Where the Chimneys Fell

A logic puzzle on a canvas. A cleared brickworks is mapped as a grid of sheds and rubble markers. Work out where each listed chimney stood and which way it fell, and then watch them all rise again and drop between the sheds.

- **Lay a chimney** by dragging from its base to its tip, or by choosing one and then the other with a click, a tap, or the arrow keys and Enter. The distance picks the chimney. Choose its base again to lift it.
- **A marker** turns green when the rubble on it is exact, and red when there's too much.
- **A hint** draws all of one chimney's placements as arrows, and rules them out a page at a time. Point at a red arrow, or step through them, to see why it fails. On the page about sheds and the map's edge, the red arrows are faint, except the one being explained.
- **The pencil** counts and draws the placements that are still open, for a chimney or a marker. With it, strike a placement out, or note that a square has no base, no rubble or neither. Study a chimney to get a hint about that one.
- **The finale** is a model of the yard. Turn it by dragging, or with the left and right arrow keys.
- **There are** twelve numbered yards, a daily one, and endless fresh ones in three sizes. The address names the yard, so it can be shared. Plans are saved in the browser.
- **An unfinished yard** has a chimney laid or a pencil mark, and has never been solved. Its tile in Yards counts both. Fresh ones, and daily ones other than today's, are listed at the top, under Unfinished.

It's written in Stet, whose pages are experimental. It has been tried only in Chromium, and needs Node 22.15 or later to run and test.

    stet run --watch                  # serves the page on this machine
    stet prove --thorough             # proves the claims
    stet test --thorough --scripts    # runs the tests, some of them in Chromium
    stet release                      # writes the site to site/dist

## The rules

1. Each listed chimney is used once, and falls in a straight line as long as its height.
2. It leaves three loads next to its base, two on each square of its shaft, and one at its tip. Where falls cross, the loads add up.
3. No fall touches a shed or another base.
4. Every measured total matches exactly.
5. A hint fixes a chimney only after showing why its other placements fail.

The brief leaves some things open, and they were decided like this.

- A fall runs along a row or a column, and stays on the map. Its length doesn't include the base, which gets no rubble. So a chimney 4 high leaves 3, 2, 2 and 1 on the four squares after its base.
- To touch is to be on the same square. A fall may run right beside a shed.
- A yard's chimneys all have different heights, from 3 to 9.
- A move that breaks rule 3 is refused. One that only spoils a marker is allowed, and shown.
- A hint builds on the chimneys that the player already has right, sets aside the others, and says which are which. A chimney that it fixes can't be moved, but Undo and Start over take it back.
- The second half of a double click or tap never changes a plan or a mark through something that the first half uncovered or put in its place. It's ignored, as are any more in the same run. Quick presses on one thing, such as the map, Undo or "Rule them out", all count, and so do keys. The browser says what's a double click, and a double tap is two within half a second and 40 pixels.
- When a hint says that another chimney would have nowhere to fall, or that a marker could get only so much, it counts just the allowed falls that spoil no marker, and its page says so. A fall spoils a marker by putting too much on it, or by standing on its rubble.
- When the browser restores the canvas after its graphics restart, the map, the pencil, a hint or the finale comes back by itself, as it was.
- At 360 by 640 and 390 by 664, every page of a hint shows its title, its close button, any notice about the studied chimney and its main button together with the whole map, without the player scrolling.
- A link or a save holds only a yard's code, so a code has to open the same yard for good. A new generator needs new codes.
- Two tabs on one yard share its plan and its marks. If both move at the same instant, the later plan wins.
- While there's room, every move is saved, whatever failed before and whatever other tabs have done, short of moving at the same instant. A tab that couldn't save says so, and keeps its plans, marks and ticks. Once there's room, its next move saves them all, and keeps what other tabs saved in other yards. If saving then fails again, the notice comes back.
- Where two tabs changed one yard, the later plan wins, with its marks, and a tick from either is kept. If neither plan could be saved at once, the device's clock says which is the later.
- Under Unfinished, the yard whose plan or marks changed last comes first. Opening a yard doesn't move it, and nor does laying a chimney where it already lies. The order is that of the save's records, so no clock can upset it, and yards that haven't changed since an older version saved them come last. A plan that's saved late keeps its place, except that what another tab saved late counts from when it was saved.
- A field's name that no version has written is damage. Outside the records it costs no yard, and inside one, that record can't be read. A field that an older version didn't write isn't damage. So a wrong letter in a field's name never costs a plan, a mark or a tick without the page saying so and keeping the damaged text.
- A record that can't be read costs only its own yard, which opens empty and unticked, and says so until the next move there. That goes too for damage that breaks the JSON around it, so long as one record can still be read. With no chimney laid and no mark, such a yard isn't under Unfinished.
- If damage leaves two records under one code, one with a tick wins, then the one with more chimneys, and then the one with more marks.
- If none of the save can be read, the page says so until the first move. A tab that was already open still has its plans, and puts them back at its next move.
- The first move after any damage copies the save's whole text to `chimneys.notebook.unread`, over any earlier copy. If there's no room for that copy, the move isn't saved until there is, and the page says so.

### The pencil

A placement is *possible* if, with the other laid chimneys where they lie, it stays on the map, keeps rule 3 and spoils no marker. It's *open* if it's possible and no mark rules it out. A mark is a strike or a note. These must always hold.

- If the laid chimneys are right and no mark contradicts the answer, every chimney's true placement is open.
- The pencil shows exactly the open placements, going by what's on the map and never by the answer.
- Marks never change where a chimney may be laid, whether a yard is solved, or which chimney a hint fixes and where.

And this is how it works.

- The Pencil button and P turn it on and off, and it starts off in each yard. While it's on, neither the map nor the rack lays or lifts a chimney, and the rack counts each chimney's open placements, even a fixed one's.
- Choosing a chimney in the rack studies it, which draws its open placements as arrows and its possible but struck ones as crossed arrows. With no chimney studied, choosing a marker studies that, which draws just the open placements of unlaid chimneys that would put rubble on it.
- A study ends when its subject is chosen again, at Escape, or when the pencil is turned off. Undo, a hint and another tab's move leave the pencil and the study as they are.
- A drag from base to tip strikes a placement out or restores it, and then studies its chimney. So does choosing a base and then a tip, while any chimney is studied.
- Striking an impossible placement is refused, and changes nothing, not even what's studied. A strike whose placement has become impossible is kept and isn't drawn, and can still be restored.
- With no chimney studied, choosing a square with no shed or marker turns its note from none to "no base", "no rubble", "empty" and back. That goes for a tap on a marker's arrow too, so by touch those are named by stepping through them.
- Laying a chimney against a mark keeps the mark, and the message ends with "You had ruled that out." So does a hint's conclusion, and fixing the chimney then erases just the marks that ruled it out. An "empty" note is erased whole.
- Each change of a mark is a move, which is saved and can be undone. Start over clears the marks too.
- P closes a hint, as Undo does, and does nothing in the finale.

### A hint about the studied chimney

These must always hold.

- With no chimney studied, the hint is *the usual one*. Going by just the chimneys that the player has right, that's about the one with the fewest possible placements, of those that can be pinned down.
- Opening a hint, reading it and closing it changes neither the plan nor the marks.

And this is how it works.

- While a chimney is studied, Hint and H give an ordinary hint about that one, whether it's off the map or laid in a wrong place. A study that began with a strike counts too. It's the study that picks the chimney, and never the mark.
- If the studied chimney already lies in its true place, laid or fixed, the hint is the usual one. So it is while a marker is studied, and with the pencil off.
- If a hint can't yet rule out all the studied chimney's other placements, rule 5 wins, and the hint is the usual one. Every page then says why it's about another chimney, so that the player can close it before it gives that one away.
- The study goes on after "Fix it there" and after the hint's close button. Escape closes the hint and ends the study too.

## Limits

Undo goes back 1,000 moves, and another tab's move in the same yard empties it. It doesn't outlast a reload or a change of yard, so after either of those a plan or marks that Start over cleared are gone.

Two tabs that move at the same instant can lose a move, even in different yards.

Moves that couldn't be saved are kept only in their tab, so they're lost if it's closed or reloaded before its next move with room.

Large type can push Hint off the side of a phone.

Damage that leaves a well-formed save isn't noticed. That may be a changed digit, or a changed yard's code, which leaves its record in the save under the wrong code.

A tab that's still running a version from before the pencil drops every yard's marks from the save at its next move.

## What's proved

These hold for every yard and every series of moves. The claims are in site/src/rules, and are about values. None says what the page draws.

**The puzzle**

- A fall's loads are 3, 2 and 1 on just the squares that rule 2 gives (fall.stet).
- A marker is short, exact or over just when the rubble laid on it is less than, equal to or more than was measured (game.stet, yard.stet).
- A game counts as solved exactly when its plan keeps rules 1 to 4, which is exactly when every chimney is down and every marker is exact (game.stet).
- No puzzle has a second answer, or two chimneys of one height (puzzle.stet). That its one answer keeps the rules is checked each time a yard is opened.

**Moves** (game.stet)

- A plan never uses a chimney twice, and never has a fall that leaves the map or touches a shed or another base.
- A move is refused only for a reason that's true, and then it changes nothing. A player who has made no mistake is never refused a chimney's true place, unless it's already fixed there.
- Laying a chimney leaves the others alone, except one on the same base. Lifting one leaves them all alone.

**Hints**

- A game that isn't solved always has a hint, in whatever order its chimneys were found. The hint builds on just those that the player has right (game.stet, progress.stet).
- A hint is about the studied chimney whenever that isn't yet right and can be pinned down. That means that, given the chimneys that are right, a hint has a reason against each of its other placements. Otherwise the hint is the usual one (game.stet). Which chimney the usual hint picks is only tested.
- A hint has one reason for each other placement of its chimney, from every square in every direction. Given the chimneys that it builds on, none of those placements is part of any answer (deduction.stet).
- Each reason is true as it's worded, with the right shed, marker, chimney and numbers (flaw.stet, inquiry.stet, reasons.stet). The proof covers the words after "If it fell north from C4,". In them, "could" and "nowhere" count only falls that spoil no marker.
- Each reason is on one page before the conclusion, and a page leaves standing just the placements that haven't been ruled out yet. The pages turn one at a time, and a hint fixes nothing until its conclusion (lesson.stet, game.stet). That a reason is on the page whose heading fits it is only tested.
- A fixed chimney is always where it really fell, even if it comes from a damaged save. Fixing it lifts just the chimneys that touch its base or whose base it touches, and never one that the player had right (game.stet).

**The pencil** (marks.stet, placements.stet, draft.stet)

- A chimney's list of open placements has exactly those that are possible and that no mark rules out, each once. Its crossed ones are exactly those that are possible and struck. A marker's list has exactly the open placements of unlaid chimneys that would put rubble on it. The functions that make these lists are given the map and the marks, and not the answer.
- If the laid chimneys are right and no mark rules out a true placement, every chimney's true placement is in its list.
- Marks never change what laying or fixing a chimney does, and never stop one from being lifted. Changing a mark moves no chimney. The functions that give a hint and say whether a yard is solved aren't given the marks.
- Laying or lifting a chimney keeps every mark, and fixing one erases just those that ruled its placement out.
- A strike can be made just when its placement is possible, and can always be restored. Making or restoring one changes no other mark. That turning a note leaves the other marks alone is only tested, as are the order of the notes and which squares take one.

**Links and saves**

These are about the records that the page keeps in memory, one for each yard. Writing them to the browser, reading them back and sharing them between tabs are only tested.

- A yard's code reads back as that yard, so no two share a link or a save. No two days share a seed (works.stet).
- A game that's saved comes back whole, with the same chimneys fixed and the same marks. Saving it changes no other yard's record, and a yard is ticked off once a solved game of it has been saved, and from then on (notebook.stet).
- Unfinished misses no fresh or daily yard that has no tick and would open with a chimney laid or a mark, apart from today's. It never lists today's or a numbered one (notebook.stet). That it leaves out solved and empty yards is only tested, and so is that a yard has the chimneys of its size, which the proof relies on.
- Saving a changed plan or changed marks makes that record the last, and keeps the others in their order. Saving the same plan and marks moves none (notebook.stet).
- When a tab merges the save with its unsaved moves, its other yards become just what was saved. It keeps each unsaved plan whose yard's record is as the tab last saw it, and those yards lose no tick, whichever plan wins (working_copy.stet). Keeping track of what it last saw is only tested, as are which of two plans for one yard wins and the order of the records.
- A save that can be read whole is taken as it is, even if damage has changed what it says. When a damaged one is pieced together, each sound record is kept unless another has the same code (notebook.stet). That the page notices the damage, even in a field's name, finds the records and opens them is only tested.
- A save lays a chimney only where it says that it lies, and fixes it only if it says that too (game.stet). If it gives a chimney several places, that the page doesn't pick out the true one is only tested. The page fixes a chimney in this way only when it loads a save (app.stet). A save needn't show that a hint was read, so someone who has a chimney in its true place can mark it fixed by editing the save.

That asking for a hint always ends, and without a panic, also relies on some of Stet's own library, which isn't proved.

## What's only tested

- That a code opens the same yard from one version to the next. rules/links.tests holds the numbered yards, 52 fresh ones and 5 daily ones to their maps. A change to the generator or the solver that spared all of those would get through.
- That days with different seeds get different yards, which is tried on 55 days.
- That the generator finishes, and that the numbered yards can be solved. The generator tries again until it has a yard that can be, which can hold the page still for about a second on a large one.
- That a save survives being turned into text, that one from the first version still opens, and that each kind of move is saved at once and reaches other tabs.
- That a move saves what couldn't be saved before, and that the notice comes back. Two tabs are compared with a model while storage fills and empties at random.
- That the records of a damaged save are found, which is tried with a slip at every place in a record and at every letter of every field's name, and a cut at every place in a save. So are the two notices, and that the damaged text is kept aside. That a move waits for room for that copy was only tried by hand.
- That a yard has the chimneys of its size, that each tile's count is right, that Unfinished runs from the last record to the first, and that 300 entries can be got past on a phone. A count goes by the record alone, so it includes a fall or a mark that was put on a shed by editing the save, though the yard opens without that.
- All the other sentences: a hint's headings, its counts, the placement that a reason names, the messages about moves and marks, and when they add "You had ruled that out." So is a square's name, such as C4, which the proofs take as given.
- That a double click or tap on a dialog, the notice, a hint or the finale makes no move through what it uncovers.
- That the page waits for a press before it turns a hint's page.
- That the page asks about the studied chimney, says so when the hint can't be about it, and goes on with the study afterward. So is that opening, reading and closing a hint leaves the plan and the marks alone.
- Everything that's drawn or handled: the markers' colors, the bricks, the arrows, the finale, dragging, touch, keys, undo and the address. The page tests read the canvas's pixels back. They can't read the digits drawn there, such as a marker's "+2".
- That the picture comes back after a graphics restart. site/test/graphics_restart.mjs forces one in Chromium, and nobody has seen one on a real device.
- That the page counts and draws the pencil's lists, that it lays and lifts nothing while the pencil is on, and that the pencil works by touch alone and by the keyboard alone. The lists are also compared with a slow model.
- That the whole map, the rack, Pencil, Undo and Hint show together in a window of 360 by 640, with and without a touch screen.
- That a hint's pages show whole under the map, on five upright phones from 360 by 640 to 412 by 915.
- That the whole map stays in the window through a hint and the finale, in nine shapes of window. In one that's under 560 pixels wide and under 544 tall, there's no room for that, and the map scrolls with the page.
- When the rumble plays. Nobody has listened to it, or tried the page with a screen reader.

## The code

| In site/src | |
|-|-|
| rules/ | The puzzle, the solver, the generator, the marks, what's saved and the page's sentences, with no vars or views |
| state/ | The open yard, the move in hand, double presses, the pencil, the open hint, the finale's clock and the saves |
| picture/ | What's drawn on the canvas, from plain values |
| views/, app.stet | The markup |

It uses Stet's look, icons, dialog, tooltips, shortcuts, list_keys and extra/undo. It leaves out toasts, since a message here is about the latest move and belongs in one place beside the map.
