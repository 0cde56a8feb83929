# Where the Chimneys Fell

This is a logic puzzle that you play on a web page. A cleared brickworks, or *yard*, is mapped as a grid of sheds and of markers that say how much rubble was measured on a square. You're given the heights of its chimneys, and you work out where each one stood and which way it fell.

The page draws your plan and adds up its rubble. It gives you a pencil to think with, and hints that show their reasoning. When you've solved a yard, you watch its chimneys rise again and drop between the sheds.

## Solve the first yard

You need Stet, whose pages are experimental, and Node 22.15 or later. The page has been tried only in Chromium. Run this from the project's top, and open the address that it prints.

    stet run --watch

A first visit opens yard 1, Potter’s Corner, whose chimneys are 3 and 4 squares high. Here `#` is a shed, and a number is a marker.

        A B C D E
      1 0 . . . .
      2 . . . # .
      3 # 3 . . .
      4 1 4 2 . .
      5 . . # . 0

A chimney leaves three loads next to its base, two on each square of its shaft and one at its tip.

1. A4 measures 1, so a tip landed there. The shed at A3 blocks a fall from the north, and the 3 falling from D4 would put too much on C4. That leaves the 4, so **drag from E4 to A4**. The page says "The 4 lies west from E4."
2. B3 still needs three loads and B4 needs two more, so **drag from B2 to B5**. The page says "Solved. Stand well back!" Once both chimneys have fallen, it says "Not a shed was touched."

## Playing

- **Lay a chimney** by dragging from its base to its tip, or by choosing one and then the other with a click, a tap, or the arrow keys and Enter. The distance picks the chimney. Choose its base again to lift it. The *rack* beside the map lists the chimneys.
- **A marker** turns green when its rubble is exact, and red when there's too much.
- **A hint** draws all of one chimney's *placements*, the ways that it could have fallen, as arrows, and rules them out a page at a time. Point at a red arrow, or step through them, to see why it fails.
- **The pencil** shows the placements that are still open, strikes them out and puts notes on squares.
- **The finale** is a model of the solved yard. Turn it by dragging, or with the left and right arrow keys.
- **Yards** has twelve numbered yards, a daily one, and endless fresh ones in three sizes. The address names the yard, so it can be shared. Your plans are saved in the browser.

## The rules

The numbered rules come from SPEC.md, and the rest settle what it leaves open.

1. Each listed chimney is used once, and falls in a straight line as long as its height.
2. It leaves three loads next to its base, two on each square of its shaft, and one at its tip. Where falls cross, the loads add up.
3. No fall touches a shed or another base.
4. Every measured total matches exactly.
5. A hint fixes a chimney only after showing why its other placements fail.

### The puzzle

- A fall runs along a row or a column, and stays on the map. Its length doesn't include the base, which gets no rubble. So a chimney 4 high leaves 3, 2, 2 and 1 on the four squares after its base.
- To touch is to be on the same square. A fall may run right beside a shed.
- A yard's chimneys all have different heights, from 3 to 9.
- A fall *spoils* a marker by putting too much on it, or by standing on its rubble. A move that only spoils a marker is allowed, and shown. One that breaks rule 3 is refused.

### The pencil

A placement is *possible* if, with the other laid chimneys where they lie, it stays on the map, keeps rule 3 and spoils no marker. It's *open* if it's possible and no mark rules it out. A *mark* is a strike or a note. These must always hold.

- If the laid chimneys are right and no mark contradicts the answer, every chimney's true placement is open.
- The pencil shows exactly the open placements, going by what's on the map and never by the answer.
- Marks never change where a chimney may be laid, whether a yard is solved, or which chimney a hint fixes and where.

And this is how it works.

- The Pencil button and P turn it on and off, except in the finale, and it starts off in each yard. While it's on, neither the map nor the rack lays or lifts a chimney, and the rack counts each chimney's open placements, even a fixed one's.
- Choosing a chimney in the rack *studies* it, which draws its open placements as arrows and its possible but struck ones as crossed arrows. With no chimney studied, choosing a marker studies that, which draws just the open placements of unlaid chimneys that would put rubble on it.
- A study ends when its subject is chosen again, at Escape, or when the pencil is turned off. Undo, another tab's move, and a hint with its "Fix it there" or its close button leave the pencil and the study as they are.
- A drag from base to tip strikes a placement out or restores it, and then studies its chimney. So does choosing a base and then a tip, while any chimney is studied.
- Striking an impossible placement is refused, and changes nothing, not even what's studied. A strike whose placement has become impossible is kept and isn't drawn, and can still be restored.
- With no chimney studied, choosing a square with no shed or marker turns its note from none to "no base", "no rubble", "empty" and back. That goes for a tap on a marker's arrow too, so by touch those are named by stepping through them.
- Laying a chimney against a mark keeps the mark, and the message ends with "You had ruled that out." So does a hint's conclusion, and fixing the chimney then erases just the marks that ruled it out. An "empty" note is erased whole.
- Each change of a mark is a move, which is saved and can be undone. Start over clears the marks too.

### Hints

These must always hold.

- With no chimney studied, the hint is *the usual one*. Going by just the chimneys that the player has right, that's about the one with the fewest possible placements, of those that can be pinned down.
- Opening a hint, reading it and closing it changes neither the plan nor the marks.

And this is how they work.

- A hint builds on the chimneys that the player already has right, sets aside the others, and says which are which. A chimney that it fixes can't be moved, but Undo and Start over take it back.
- When a hint says that another chimney would have nowhere to fall, or that a marker could get only so much, it counts just the allowed falls that spoil no marker, and its page says so.
- On the page about sheds and the map's edge, the red arrows are faint, except the one being explained.
- While a chimney is studied, Hint and H give a hint about that one, whether it's off the map or laid in a wrong place. It's the study that picks the chimney, even if it began with a strike, and never the mark. If that chimney already lies in its true place, laid or fixed, the hint is the usual one.
- If a hint can't yet rule out all the studied chimney's other placements, rule 5 wins, and the hint is the usual one. Every page then says why it's about another chimney, so that the player can close it before it gives that one away.
- P, Undo and Escape each close a hint, as well as doing their usual job.

### Double clicks

- The second half of a double click or tap never changes a plan or a mark through something that the first half uncovered or put in its place. It's ignored, as are any more in the same run.
- Quick presses on one thing, such as the map, Undo or "Rule them out", all count, and so do keys.
- The browser says what's a double click. A double tap is two within half a second and 40 pixels.

### Phones and screens

- At 360 by 640 and 390 by 664, every page of a hint shows its title, its close button, any notice about the studied chimney and its main button together with the whole map, without the player scrolling.
- When the browser restores the canvas after its graphics restart, the map, the pencil, a hint or the finale comes back by itself, as it was.

### Links and the list of yards

- A link or a save holds only a yard's code, so a code has to open the same yard for good. A new generator needs new codes.
- An *unfinished* yard has a chimney laid or a mark, and has never been solved. Its tile in Yards counts both. Fresh ones, and daily ones other than today's, are listed at the top, under Unfinished.
- There the yard whose plan or marks changed last comes first. Opening a yard doesn't move it, and nor does laying a chimney where it already lies. The order is that of the save's records, so no clock can upset it, and yards that haven't changed since an older version saved them come last. A plan that's saved late keeps its place, except that what another tab saved late counts from when it was saved.

### Saving

The save has a *record* for each yard, with its plan, its marks and a *tick* if it has ever been solved.

- While there's room, every move is saved, whatever failed before and whatever other tabs have done, short of moving at the same instant.
- A tab that couldn't save says so, and keeps its plans, marks and ticks. Once there's room, its next move saves them all, and keeps what other tabs saved in other yards. If saving then fails again, the notice comes back.
- Two tabs on one yard share its plan and its marks. Where both changed it, even at the same instant, the later plan wins, with its marks, and a tick from either is kept. If neither plan could be saved at once, the device's clock says which is the later.

### A damaged save

- A record that can't be read costs only its own yard, which opens empty and unticked, isn't under Unfinished, and says so until the next move there. That goes too for damage that breaks the JSON around it, so long as one record can still be read.
- If none of the save can be read, the page says so until the first move. A tab that was already open still has its plans, and puts them back at its next move.
- A field's name that no version has written is damage, but a field that an older version didn't write isn't. Outside the records such a name costs no yard, and inside one, that record can't be read. So a wrong letter in a name never costs a plan, a mark or a tick without the page saying so and keeping the damaged text.
- If damage leaves two records under one code, one with a tick wins, then the one with more chimneys, and then the one with more marks.
- The first move after any damage copies the save's whole text to `chimneys.notebook.unread`, over any earlier copy. If there's no room for that copy, the move isn't saved until there is, and the page says so.

## Limits

- Undo goes back 1,000 moves, and another tab's move in the same yard empties it. It doesn't outlast a reload or a change of yard, so after either of those a plan or marks that Start over cleared are gone.
- Two tabs that move at the same instant can lose a move, even in different yards.
- Moves that couldn't be saved are kept only in their tab, so they're lost if it's closed or reloaded before its next move with room.
- Damage that leaves a well-formed save isn't noticed. That may be a changed digit, or a changed yard's code, which leaves its record in the save under the wrong code.
- A save needn't show that a hint was read, so someone who has a chimney in its true place can mark it fixed by editing the save.
- A tile's count goes by the record alone, so it includes a fall or a mark that was put on a shed by editing the save, though the yard opens without that.
- A tab that's still running a version from before the pencil drops every yard's marks from the save at its next move.
- Large type can push Hint off the side of a phone.
- In a window that's under 560 pixels wide and under 544 tall, there's no room to keep the map in sight, and it scrolls with the page.
- Making up a large yard can hold the page still for about a second, since the generator tries again until it has one that can be solved.

## What's proved

These hold for every yard and every series of moves. The claims are in site/src/rules, and none says what the page draws.

**The puzzle and its moves** (fall.stet, yard.stet, puzzle.stet, game.stet)

- A fall leaves just the loads that rule 2 gives. A marker is short, exact or over just when its rubble is less than, equal to or more than was measured.
- A game is solved exactly when its plan keeps rules 1 to 4, which is exactly when every chimney is down and every marker is exact.
- No puzzle has a second answer, or two chimneys of one height. That its one answer keeps the rules is checked each time a yard is opened.
- A plan never uses a chimney twice, leaves the map or breaks rule 3.
- A move is refused only for a true reason, and then changes nothing. A player who has made no mistake is never refused a chimney's true place, unless it's already fixed there.
- Laying a chimney leaves the others alone, except one on the same base. Lifting one leaves them all alone.

**The pencil** (marks.stet, placements.stet, draft.stet)

- A chimney's list has exactly its open placements, each once, and its crossed ones are exactly those that are possible and struck. A marker's list has exactly the open placements of unlaid chimneys that would put rubble on it. These lists are made without the answer.
- If the laid chimneys are right and no mark rules out a true placement, every chimney's true placement is in its list.
- Marks never change what laying or fixing a chimney does, or stop one from being lifted, and changing a mark moves no chimney. Hints, and whether a yard is solved, are worked out without the marks.
- Laying or lifting a chimney keeps every mark, and fixing one erases just those that ruled its placement out.
- A strike can be made just when its placement is possible, and can always be restored. Neither changes another mark.

**Hints** (game.stet, progress.stet, deduction.stet, inquiry.stet, flaw.stet, reasons.stet, lesson.stet)

- An unsolved game always has a hint, which builds on just the chimneys that are right. That asking for one ends without a panic also relies on some of Stet's own library, which isn't proved.
- A hint is about the studied chimney whenever that isn't yet right and there's a reason against each of its other placements. Otherwise studying makes no difference.
- A hint has one reason for each other placement of its chimney, and given the chimneys that it builds on, none of those is part of any answer.
- The words after "If it fell north from C4," are true, with the right shed, marker, chimney and numbers. The proof takes the squares' names as given, and "could" and "nowhere" count only falls that spoil no marker.
- Each reason is on one page, which leaves standing just the placements that aren't yet ruled out. The pages turn one at a time, and nothing is fixed until the conclusion.
- A fixed chimney is always where it really fell, even if it comes from a damaged save. Fixing it lifts just the chimneys that touch its base or whose base it touches, and never one that was right.

**Links, and the records in memory** (works.stet, notebook.stet, working_copy.stet, salvage.stet, game.stet)

- A yard's code reads back as that yard, so no two share a link or a record. No two days share a seed.
- A game comes back whole from its record, with its fixed chimneys and its marks. Saving it changes no other record, and a yard is ticked for good once a solved game of it has been saved.
- Saving a changed plan or changed marks makes that record the last, and keeps the others in order. Saving the same ones moves none.
- So long as a yard has the chimneys of its size, Unfinished misses no fresh or daily yard, other than today's, that has no tick and would open with a chimney or a mark. It never lists today's or a numbered one.
- When a tab merges the save with its unsaved moves, its other yards become just what was saved. An unsaved yard loses no tick, and keeps its plan if its saved record is the one that the tab last noted.
- A save that can be read whole is taken as it is. When a damaged one is pieced together, each sound record that was found is kept unless another has the same code.
- A save lays a chimney only where it says that it lies, and fixes it only if it says that too. Only loading a save fixes a chimney in this way (app.stet).

## What's only tested

**The yards**

- The generator finishes, the numbered yards can be solved, a yard has the chimneys of its size, and 55 different days get different yards.
- A code opens the same yard from one version to the next. That's tried on the numbered yards, 52 fresh ones and 5 daily ones, so a change that spared all of those would get through.

**The pencil and hints**

- The page counts and draws the pencil's lists, which are also compared with a slow model. The pencil lays and lifts nothing, and works by touch alone and by the keyboard alone.
- The right squares take a note, the notes come in order, and turning one leaves the other marks alone.
- The usual hint picks the right chimney, and each reason is on the page whose heading fits it.
- The page asks about the studied chimney, says so when the hint can't be about it, and goes on with the study afterward. A hint's pages wait for a press, and reading them leaves the plan and the marks alone.

**Saving in the browser**

- A save survives being turned into text, one from the first version still opens, and each kind of move is saved at once and reaches other tabs.
- A move saves what couldn't be saved before, and the notice comes back. A tab notes the records that it last saw, the later of two plans wins, and merged records keep their order. Two tabs are compared with a model while storage fills and empties at random.
- Damage is noticed and the sound records open, after a slip at any place in a record or a field's name, or a cut at any place in a save.
- The two notices of damage show, the text is copied, and a move waits for room for that copy. The right one of two records wins. If a save gives a chimney several places, the page doesn't pick out the true one.
- Each tile's count is right. Unfinished leaves out solved and empty yards and is in order, and 300 entries can be got past on a phone.

**The page**

- Every sentence other than a hint's reasons is only tested, as are the squares' names and the placement that a reason names.
- So is all that's drawn or handled, from the markers to the finale and from dragging to Undo and the address. The tests read the canvas's pixels, but can't read its digits.
- A double click or tap makes no move through what it uncovers.
- The map, the rack and the buttons show together at 360 by 640. A hint's pages show whole on five upright phones, and the map stays in sight in nine shapes of window.
- The picture comes back after a graphics restart that's forced in Chromium. Nobody has seen one on a real device.
- The rumble plays at each landing. Nobody has listened to it, or tried the page with a screen reader.

## The code

    stet prove --thorough             # proves the claims
    stet test --thorough --scripts    # runs the tests, some of them in Chromium
    stet release                      # writes the site to site/dist

| In site/ | |
|-|-|
| src/rules/ | The puzzle, the solver, the generator, the marks, what's saved, how a damaged save is rescued, and the messages, with no vars or views |
| src/state/ | The open yard and its moves, what the page is showing, the move in hand, double presses, the pencil, the open hint, the finale's clock and the saves |
| src/picture/ | What's drawn on the canvas, from plain values |
| src/views/, src/app.stet | The markup, with a style sheet beside each view that needs one |
| style.css | The page's frame, and all its layouts for small windows |
| src/page.tests, src/stored.tests | The helpers with which tests use the page and its save |
| src/layout.tests, test/ | The tests of windows' shapes and of a graphics restart. The other tests lie beside their code |

The spec functions and the tests' slow models look like copies of the code that they check. They're kept apart from it on purpose, so that one slip can't change both.

The page uses Stet's look, icons, dialog, tooltips, shortcuts, list_keys and extra/undo. It leaves out toasts, since a message here is about the latest move and belongs in one place beside the map.
