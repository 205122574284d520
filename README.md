# Reef Under a Rising Sea

This page is for an earth science teacher and a class. It shows the flank of a volcanic island, cut away and seen from the side, where students raise and lower the sea and scatter coral larvae. The larvae settle where the light and surf suit them, and build on their ancestors: branching corals in the breakers, domes in calmer water, and plates in the gloom. Every skeleton stays where it grew, so thousands of years leave a colored cliff of lagoons, drowned reefs and terraces, which are labeled as they form.

## Running it

    stet run     # serves it at http://127.0.0.1:8080, for a browser that has WebGPU
    stet prove   # proves the rules
    stet test    # takes up to 30 minutes, since it draws the page in Chromium

`stet test --scripts` also runs the scripts in test/, which need Python 3.11 or later.

### A first lesson: one ice age

Each reef grows from a random seed, so no two are alike, but an ice age leaves the same three landforms on them. Open the page, and leave the picture and the settings alone, so that the sea follows the ice ages.

1. Press **Fast**, and watch the sea rise slowly, flood, and then fall in steps. After about a minute, once the year has passed 10,200, press **Pause**.
2. Click on the curve, which is the chart under the words "The sea's history", and press Home. This is the bare flank of year 0.
3. Press Shift+Page Up four times, and Page Up twice, to reach **year 4,200**. A label says **Lagoon**. The reef's edge, fed by the surf, has kept up with the slow rise, and the sheltered coral behind it hasn't.
4. Press Shift+Page Up once, to reach **year 5,200**. A label says **Drowned reef**. The flood has raised the sea to +44 m, and left the old reef in the dark.
5. Press Shift+Page Up five times, to reach **year 10,200**. The sea is back at 0 m, and two or more labels say **Terrace**. Each marks a height at which the sea stood still for a while.

Point at any coral to read when it was built and how it died. Press `?` for the keys, and for more things to try.

## What's proved

The first four are the rules of SPEC.md. They hold whatever the rest of the program asks of the reef.

- **Lime supplied equals lime dissolved plus lime in skeletons,** counted cell by cell, in the present and in every past year. Dissolved lime is never negative, every cell of skeleton costs some, and building adds nothing to the supply. No year supplies more than the ration.
- **A larva settles only where its kind tolerates both the light and the surf.** It also needs open water, something solid to touch and enough lime, and the reef takes any larva that has all those. None settles in the air or more than 20 m down.
- **Coral grows only at a living surface that's under water.** It grows from a cell of a living colony into an open cell that touches it, with both below the sea, and the reef allows any such growth that there's lime for. Nothing but settling and growing makes skeleton.
- **Buried skeleton never changes,** and nor does any other solid cell.

These are proved of colonies and the sea:

- A colony's record has the kind, place and year of its settling, and those never change. Every cell that it builds is of its kind. Its death bears the date of the year in which it happened, and it stays dead and keeps that cause.
- No year ends with a living colony that touches no water. The check for burial ends just those colonies, as left dry if they touch air and it's told that the sea has fallen, and otherwise as smothered.
- No colony is called left dry unless the sea fell in the year that it died, to a lower row of cells than the year before was built under.
- The sea that the rules go by is the one that the page is given to show, rounded down to a row of cells, and without its drawn waves. Every new cell is under it, and bears that year's date. The sea keeps between −15 m and +45 m, and its height is recorded once a year, to the millimeter.
- The reef's history lists each cell of skeleton or silt just once, and nothing else, and is only added to.
- Each segment of a branch or a plate runs between two cells that its own colony built, and never changes or goes.

These are proved of shade and shelter:

- Building never adds light or surf anywhere, and raising the sea never adds light.
- Shade comes only from a spot's own row or above. Shelter comes only from its own column or to seaward, in the top 7 m of water.
- A spot gets all the light that there is at its depth if nothing within 1 m to either side is above it, and all the surf if the top 7 m are clear from there out to sea.
- There's no surf 11 m behind a barrier that fills the top 7 m. There's no light under a roof that reaches 1 m to each side, with a wall to seaward that ends 1 m away or more.

These are proved of planting:

- A planting takes one year, and starts a colony of the kind that was asked for, in the last open cell straight below the given one. All that's proved of other colonies holds for it too.
- With no larvae adrift, it starts no other colony and lets go no larvae. Any that are adrift may settle in that year, but their number doesn't rise, and it falls by at least one for each other new colony.
- Nothing is planted in a cell that's out of the water, has the wrong light or surf or is too near the edge, or when there's too little lime for one cell. A cell that suits is never refused. Both go by a forecast of that year's sea and lime.
- A refusal changes nothing, down to the year and the random numbers.

These are proved of looking back:

- An earlier year has exactly the cells, the colonies, living and dead, and the ledger that it ended with. Its sea is the one that it was built under, which for year 0 is at 0 m, and its stands go by the years up to then alone. It has no larvae, and is never said to be out of room.
- Going to a year leaves the present exactly as it was, down to its larvae and its random numbers. While the past shows, nothing changes the present or the Sea, Lime and Wild larvae settings, short of starting over.
- The year that's shown is the one that was asked for, and a replay goes on by as many years as pass, up to the present.
- The curve loses no spike. For every year, the years that are picked for the curve include one at least as high and one at least as low, within a 300th of the history.

These are proved of the labels, at the moment that they're worked out, which in the present is once a second:

- Every label stands on the top of the ground, in the middle of a stretch that's wide enough and is what the label says, by the rules below. Across its 4.5 m, a terrace's top is dry coral, is within half a meter of its label's height, and was built in a year of a stand, within 1 m of that year's sea.
- Every lagoon and drowned reef has a label, and every terrace has one within 1.5 m of its height. No two terraces' labels are within 1 m of the same height.
- No reef is called drowned unless the sea has risen by 2 m or more.
- A lagoon always lies behind something that comes within 1.5 m of the surface.

These are proved of running out of room:

- A reef is never judged to be out of room unless its front is within 18 m of the edge.
- That verdict stands for as long as the sea stays in the same row of cells. Otherwise the reef is judged afresh after each year or move of the sea.

No claim says what the page draws or prints, or covers a call that panics. Indexes and sums that the compiler can't prove safe are checked as the program runs.

## What's only tested

- **Settling and growing.** Tests check the table of tolerances at both sides of each limit, how fast light and surf fade with depth, and that a year supplies any lime. They check that a larva settles as its own kind, how larvae drift and where they give up, the shapes and speeds of colonies, and where silt gathers. Each cell of a branch or a plate has to get a segment, and a seed has to build the same reef as it always did.
- **Dying.** Tests check that every living colony is tended each year, and when it dies of anything but burial. They check that the check for burial is told of every fall, and that no other death is called smothering.
- **Planting.** Tests check that each press asks just once, for the cell under the pointer and the chosen kind, and that the colony then lives and grows. They check the forecast, where "too near the edge" begins, and the reason that's given for a refusal.
- **Looking back.** Tests check that an earlier year's labels, shapes, silt, cards and picture come out as they did, which year a click or a key asks for, and that a replay ends paused. They check the curve's line and its stands. A press that's held as the page comes back from the past is tried by mouse, finger and keys, on each setting and on the picture.
- **Landforms.** Tests check that the ice ages make all three on ten seeds, and that a bare flank or a sea that never moves makes none. A lagoon or a drowned reef has to have just one label, in its very middle.
- **Room.** Tests check the count of the room that's left, and that a reef which dies at the edge is judged to be out of room. A held sea is tried from −15 m to +45 m, on bare flanks and on reefs with random pasts. Larvae arrive by chance, so the 500 years below are what has been seen, and not a certainty.
- **The page.** Tests work the controls by mouse, finger and keyboard, and the sea's by pen, and read back the sea, the labels and the messages. They check a coral's depth against the water's card, and that the browser asks before a reef is left and not before a bare flank is, though the check for skeleton behind that is proved. Scripts choose to stay on the page, time a history of 50,000 years without the GPU's own work, and check a phone's layout for 100,000 years, with touch only emulated.
- **The picture.** Tests read pixels for the sky, sea, rock, silt, each kind of coral, buds, a planted one's ring, larvae, foam, spray, palms and shrubs, fish, whales and each view. They check that the picture keeps up with the reef's cells, that every colony shows unless another is drawn over it, that living coral and buds are brighter than dead, that the curve has the Age view's colors, and that the card names the coral that's drawn, zoomed out and in. Finer things, such as textures, shadows, the labels' stems and the rings around new colonies, were only looked at. The page has been run only on Chromium's software GPU.

## The rules in detail

These add to what's proved above.

### The controls

- Touching the water scatters larvae, of one kind or all three. The water holds 1,500 larvae, and beyond that a touch adds none.
- The sea is dragged by its surface or its handle, with the main button, a finger or a pen. Left alone, it goes through an ice age every six minutes.
- Scrolling or pinching zooms. Dragging the ground moves the view, and so does any drag on the picture with Shift down.
- Shift and the arrows move a pointer, which shows the card and pushes the view along at its edges. `S` scatters larvae there, or plants.
- The panel pauses or hurries the years, and rations the lime. With Wild larvae off, only scattered larvae can settle, once those adrift have gone.
- Resting the mouse on a control shows its tip, and a click goes through a tip to whatever is under it.
- A hint suggests touching the water until year 1,500, and once that's done, dragging the sea until year 3,000. A hint that has been followed doesn't come back.
- Start over asks first, and clears the reef and its history. It keeps the settings and the zoom.
- Nothing is saved. So once the present flank has any skeleton, living or dead, the browser asks before the page is reloaded, closed or left, and staying loses nothing. Browsers ask only after a click, tap or key on the page, and a phone's may not ask at all.
- On a phone, the picture takes the height that the controls leave. At 390 by 800, the curve, every control and the whole ledger show without scrolling, in any year up to 100,000.

### The reef

The world is a grid of cells, 25 cm on a side, which touch along a side or at a corner. The silt between skeletons is volcanic, and holds no lime.

- Any open cell below sea level counts as water, even if it's walled in. Coral may grow and settle there, as if it opened to the sea behind the cutaway.
- A colony dies of burial whether coral or silt took its last water. Its card says "Left dry by a falling sea" or "Smothered by silt or other coral".
- Light passes through the outer meter of the reef's face, as if through a thicket. So a sealed hollow there can get four fifths of the light at its depth.
- A spot's own column gives it a little shelter from the surf.
- A drifting larva may give up on crowded or frail ground, or near the edge. It settles only near the reef's bank of silt, so larvae never build a long shelf over open water. Wild larvae also wash into any shallows that are open to the sea.
- Silt slides down that bank from under the sunlit face, and does so faster when building stalls. Above a tall cliff, the front gains about 1 or 2 m in a thousand years.

### Planting

The Plant switch is off at first. Turning it on while Mixed is chosen chooses Branching, and choosing Mixed turns it off.

- With Plant on, a click, a tap or `S` plants one colony below the pointer, even from the air. Holding or moving the press plants no more, and nor does holding `S`.
- A finger plants when it lifts, or after half a second, in case a second is coming to pinch. If Plant has been turned off by then, it neither plants nor scatters.
- Dragging the sea or the ground, pinching and `L` plant nothing. A press on the sea's surface plants if it's lifted without a drag.
- A planting's year passes even while paused, and a paused world stays paused. So the colony has a year of its own to look back at, under the sea that it was planted in. No wild larvae arrive in that year.
- A colony can go right beside a growing one, or on skeleton that's too frail for a drifting larva, so a shelf can be built over open water by hand. It shows at once, as a bud in a ring, and then grows, spawns and dies like any other.
- A press in a solid cell or beyond the cutaway's sides is refused too. Whenever nothing is planted, the page says why for five seconds.

### The curve, and looking back

The curve charts the sea's height from year 0 to the present, and marks the stands. It always shows the whole history, even while looking back. Its title folds it away, and it never covers the controls, the gauge or a hint.

- Clicking or dragging on it pauses, and shows the reef as that year ended, in an amber frame. The labels, the card and the Light, Surf and Habitat views are that year's, and hints are hidden.
- With the focus on the curve, the left and right arrows move by a year, `[` and `]` by 10, Page Up and Page Down by 100, and those two with Shift by 1,000. Home goes to year 0, and End to the present.
- A drag of the sea reaches the curve only once a year has passed under it.
- Play and Fast replay at their usual speeds, and pause on reaching the present. "Back to now", or the curve's end, goes there at once, paused.
- In the past, the page says why scattering, planting, moving the sea and the Sea, Lime and Wild larvae controls do nothing.
- Whatever is refused in the past stays refused until that key, button or finger is let go, even if the page is back in the present first. A fresh press works at once. Nor does a press on Play, Fast or `P` that outlasts its replay set the present running.
- In a history of 50,000 years, any year is ready to draw within a quarter of a second, and Fast keeps its speed. On the machine that tests it, the latest years take about 70 ms, or twice that the first time.

### Reading the cliff

- Pointing at water shows which larvae it suits. Pointing at a coral shows its kind, how and when it died, and when its nearest part was built and under how much water, as the water's card would have given it that year.
- The card goes by what's drawn, though a coral is drawn thicker than its cells. Corals and fish are drawn larger than life, and larvae drift for centuries, so that they can be seen.
- While the card names coral or silt, the curve marks the year in which it was built or laid down.
- The views show the light, the surf, each kind's habitat or each coral's age. In the Natural view, living coral is plainly brighter than dead, which keeps its colors, and deep water tints both.
- The Age view gives each colony one color, that of the year in which it settled. The card and the curve's mark go by the part, which can be up to 700 years later.
- In the Age view, the curve takes each year's color. The scale runs from the year in which the present reef's first colony settled to that of its latest, so it doesn't shift while looking back.
- Every colony shows from the year that it settles, as a round bud a meter wide, until it has outgrown that. About one in four never does, and stays a bud, which darkens in every view when it dies. Buds are drawn over grown coral, and newer buds over older.

### Lagoons, drowned reefs and terraces

Each is judged by the top of the ground, which in each column is the highest solid cell within 75 cm to either side. That bridges the gaps between branches, so a lone ledge counts as 1.5 m wider than its cells, and a basin as 1.5 m narrower. So now and then, a labeled terrace's cells span less than 4.5 m.

- A **lagoon** is a stretch at least 12.5 m wide, under 2 m of water or more, which less than a quarter of each wave reaches. Its floor may be coral, silt or rock.
- A **drowned reef** is a stretch at least 7.5 m wide, whose top is dead coral under 18 m of water or more, and which isn't sheltered enough to be a lagoon. The sea must be at least 2 m higher than when that coral, or some under it, was built. It doesn't matter what the coral died of.
- A **stand** is 300 years or more in which the sea stays within a band half a meter high, however it got there. Moving the sea away and back while paused doesn't end one.
- A **terrace** is a flat of dry reef, at least 4.5 m wide and more than 2 m above the sea, whose top was built during a stand, within 1 m of the surface. It's flat for as long as it stays within 25 cm of the height of its landward end. Terraces within 1 m of the same height share one label, on the widest.

### A held sea, and running out of room

With wild larvae on and lime at 30, a reef under a held sea keeps building seaward until it runs out of room, at any level. Until then, it never goes 500 years with nothing alive.

Nothing settles within 6 m of the cutaway's right edge, or a little farther from it above +21 m, since a reef's bank has to slope down inside the picture. In that water, or beyond the edge in a wide window, the card says that nothing can settle, and nothing can be planted. So a reef that gets there dies out for lack of room, and a steady sea isn't to blame. From a bare flank, it runs out at about these times:

| The sea | Year | At Play | At Fast |
|-|-|-|-|
| Held at −15 m | 3,000 | 100 seconds | 17 seconds |
| Held at −10 m | 4,000 | 2 minutes | 20 seconds |
| Held at 0 m | 7,000 | 4 minutes | 40 seconds |
| Held at +10 m | 14,000 | 8 minutes | 75 seconds |
| Held at +20 m | 24,000 | 13 minutes | 2 minutes |
| Held at +30 m | 33,000 | 18 minutes | 3 minutes |
| Held at +45 m | 44,000 | 25 minutes | 4 minutes |
| Ice ages | 19,000, at low water | 11 minutes | 2 minutes |

The page says that the reef has run out of room when its front, in the top 5 m of water, has come within a colony's width of that limit, and it has less than a colony's width left to settle on. A lagoon that's still filling counts as room, and so does a face that's only waiting for its bank. A few stragglers may still find a ledge. The message suggests raising the sea, if it can rise, or starting over. It goes if there's room at the sea's next row of cells, so it may blink under a rising sea.

### Known limits

- With the mouse off the picture, `S` acts at the picture's middle. With Shift down, it does nothing.
- A slow pinch can plant, and so can a pinch onto the sea's handle, or a double click on "Clear the reef".
- A press on a drawn coral can plant among its branches. Zoomed in, a planting can land out of sight.
- Habitat colors water by the edge, where nothing can settle.
- The curve is faint in a light high-contrast theme.

## The code

It's all in site/src. Start with rules/reef.stet, whose methods alone can change the grid, and then read sim/world.stet.

- rules/ has the grid, the light and surf, and the proved rules, all in whole numbers.
- sim/ decides what to ask of the rules each year. Nothing is run again to look back: each part dates what it adds, and its `as_of` leaves out what came later. timeline.stet holds the present and the year that's shown.
- The proofs/ folder in each of those has lemmas, which never run.
- draw/ has the shaders, which painter.stet calls from far to near. It only reads the world. The card uses the same shapes to find what's under the pointer.
- page/ has the controls, and app.stet lays them out. Each change to the world goes through session.stet, and presses.stet says whether the press that asked for it may act. hand.stet says when a press on the picture acts, and sowing.stet whether it plants or scatters.
- Each .tests file is named for its subject. Those at the top of site/src work the page, and the others lie beside the code that they check. The steps that they share are in the two helpers.tests, and the scripts in test/ share driver.py.

The page uses Stet's look, icons, dialog, tooltips, toasts, floating panel, shortcuts and gestures. It leaves extra/zoomable, because a drag here has to scatter larvae or move the sea, and the canvas has to be drawn afresh to stay sharp. A toast says why nothing was planted. Hints aren't toasts, because one has to stay until it's been followed, and the reason that the past can't be changed belongs beside "Back to now". It leaves extra/undo, which would keep a whole world for each year, and widgets/range_slider, since the curve picks one year and not a range.
