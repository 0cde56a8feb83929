# Reviews

## 2027-01-09, of b707f99

Two bugs, both in saving. Each needs the browser's storage to fail or be damaged first. I found none in the puzzle, the hints or the pencil.

### What I tried

All of it was on the built page, in Chromium.

- 1,080 random steps in the twelve numbered yards, against a separate model of the rules: laying, strikes, notes, hints, Undo, Start over and reloads. The answers, saved plans, markers and pencil counts all agreed. So did the chimney and conclusion of 186 hints, 35 of which couldn't be about the studied chimney.
- 550 fresh yards, of which the slowest opened in under 0.2 seconds, and 21 odd links.
- Hints by touch in 19 sizes of window, double clicks, a held Enter, and shortcuts under a dialog.
- Two tabs, Back to a page after another tab had moved, full storage, and 11 kinds of damaged save.

### Bugs

**1. After one failed save, a move in another tab stops the first tab from saving, even once there's room.**

- Input:
  1. In yard 11, drag G1 to G7.
  2. Fill the site's localStorage with other keys, and drag I3 to B3. The page rightly says "Your changes couldn't be saved on this device." Dismiss that.
  3. Remove the other keys.
  4. In a second tab, open yard 3, note A1 with the pencil, and close that tab.
  5. In the first tab, drag C9 to C1. Then choose yard 1 in Yards, and solve it with B2 to B5 and E4 to A4. Reload.
- Right: yard 11 has three chimneys, and yard 1 is solved and ticked. There was room for every move of step 5, and README.md says that each kind of move is saved at once. Without step 4, the next move does save all three chimneys.
- Seen: nothing from step 5 was saved, and no notice appeared during it. Yards showed yard 1 as "Solved". After the reload, yard 1 was empty, and the save had no record of it and just one chimney for yard 11.

**2. One wrong letter in a save's field name loses plans and ticks, and the page doesn't say so.**

- Input: solve yard 1, and drag G1 to G7 in yard 11. From a second tab, change `"records"` to `"recorts"` in `chimneys.notebook`. Open yard 1, and then drag I3 to B3 in yard 11.
- Right: by README.md, damage around the records costs no yard that can still be read. If none can be, the page says so, and an open tab keeps its plans. Either way, the first move copies the text to `chimneys.notebook.unread`. Dropping the closing quote of `"records"` in place of that letter does keep both yards, and makes the copy.
- Seen: the open tab's map emptied at once, and yard 1 opened empty and unticked, with no notice in either. The move left a save with only the 7 in yard 11. There was no `chimneys.notebook.unread`, though a `chimneys.notebook.replaced` appeared, which README.md doesn't mention.
- Likewise, `"fals"` for `"falls"` empties one yard, and `"was_solvd"` unticks one, with no notice and no `.unread` copy.

### For the owner to decide

- **Hint is often not about the studied chimney.** README.md's open question stands, and my model also gets 29 of 51. In yard 11, study the 5 and press Hint: it's about the 8, which is what the ticket complained of, though the page now warns of it.
- **On a phone, that warning hides the way out.** At 390 by 664 and 360 by 640, such a hint opens with its title and close button under the map. "Rule them out" is in sight, and closing takes a scroll.
- **A double click on a hint's last "Rule them out" fixes the chimney,** since "Fix it there" takes that button's place. The conclusion goes by unread.
- **The finale has no Undo button.** So by touch, a fix that solves the yard can't be taken back alone. Start over and then Undo returns to the finale.
- **Start over can be final.** A reload loses the cleared plan, as README.md says. Any move in a second tab on that yard also disables Undo, which it doesn't say.
- **A fresh yard that's solved and then begun again isn't in Yards,** so its new plan can only be found by its link.
- **At 320 by 454, the map is out of sight on every page of a hint.** README.md allows that in so small a window, but the hint's arrows are on the map.
- **README.md's limit about older tabs may be out of date.** I built 8611e08, from before the pencil, with today's toolchain. Once a current tab had saved marks, the old tab said that its own moves couldn't be saved, and the marks stayed. I couldn't try a build from an older toolchain.

## 2027-01-09, second review, of 4e3d039

One small bug, in drawing. I found none in the puzzle, the hints or the pencil. The code hasn't changed since the review above, so I didn't try its two bugs again.

### What I tried

I looked where that review didn't. All but the first of these were on the site that `stet release` writes, in Chromium.

- 55,000 fresh yards, the twelve numbered ones and every daily one from 2027 to 2036, made by a native build of the rules. A separate search found just one answer for each, which was the program's.
- What the canvas draws, against a separate model, in 24 fresh and daily yards played by touch, by keyboard and by mouse. Its digits, bricks, arrows and height tiles all agreed. So did all 5,672 reasons in 24 hints, and the page that each was on.
- 3,600 random steps that mixed half-finished drags with keys, buttons, Back and resizing. Nothing threw, and the rack and the finale always agreed with the save. Also two fingers, a cancelled touch and a drag off the map.
- The finale's frames, the timing of its rumbles, muting, Skip, and reduced motion from one solved yard to another.
- Saves made by three older commits, saves of up to 4 MB, blocked storage, a frozen tab and a restart of the browser. With 4 MB saved, a move took under 0.4 seconds.
- Today's yard in five time zones and languages, a Russian keyboard, forced colors and large type.

### Bugs

**1. When the browser's graphics restart, the map goes blank and stays so.**

- Input: use Chromium with its GPU process drawing the canvas. I used `--enable-gpu --use-gl=angle --use-angle=swiftshader --enable-unsafe-swiftshader --ignore-gpu-blocklist --enable-gpu-rasterization`, and a touch screen of 390 by 844.
  1. In yard 1, drag B2 to B5.
  2. Restart the GPU process, with the DevTools command `Browser.crashGpuProcess`. That stands in for a driver's reset, or a phone taking its memory back. I didn't see it on a real device.
  3. Wait, and then tap where B2 was.
- Right: the map comes back by itself, since the browser restored the canvas and told the page so. The puzzle can't be read without it.
- Seen: 30 seconds later there was still only sky, with no squares, sheds or markers, and no message. The tap brought the map back, but it also counted as a move, and lifted the 3. A finale that has ended goes blank too, and a tap doesn't bring that back. With a mouse, pointing at the map is enough. The save isn't harmed by the restart.

### For the owner to decide

- **A double click on a tile in Yards can lift a chimney.** At 1280 by 800, lay the 3 from H7 to E7 in yard 11, and open yard 1. In Yards, double-click yard 11's tile where it covers H7. The yard opens with "The 3 is off the map again." Undo brings it back. A double tap does the same, and the lift is saved.
- **With large type, Hint runs off a phone's screen.** With the browser's font at 24 pixels in place of 16, the row of buttons makes the page 415 wide. At 390 by 844 half of Hint is cut off, and the page scrolls sideways.
- **Undo stops after 1,000 moves.** After 1,102 moves in one visit, the first 102 couldn't be undone. README.md's limits don't mention that.
- **Two tabs on different yards can cost each other a move.** When both moved at the same instant, one move was missing from the save in 6 of 20 tries, with no notice. At 50 ms apart none was, so one player is unlikely to meet it. README.md names this only for two tabs on one yard.
