# Reef Under a Rising Sea

The flank of a volcanic island, cut away and seen from the side. Coral larvae settle where the light and surf suit them, and build on their ancestors: branching corals in the breakers, domes in calmer water, and plates in the gloom. Every skeleton stays where it grew, so thousands of years leave a colored cliff of lagoons, drowned reefs and terraces, which are labeled as they form.

    stet run     # serves it at http://127.0.0.1:8080, for a browser that has WebGPU
    stet prove   # proves the rules
    stet test    # takes up to 30 minutes, since it draws the page in Chromium

`stet test --scripts` also runs the scripts in test/, which need Python 3.11 or later.

## What you can do

- **Touch the water** to scatter larvae, of one kind or all three.
- **Turn on Plant** to set down just one coral at each touch, where you point.
- **Drag the sea** by its surface or its handle, with the main button, a finger or a pen. Left alone, it goes through an ice age every six minutes: a slow rise, a sudden flood, and a fall in steps.
- **Point** at water to see which larvae it suits, or at a coral to see its kind, how and when it died, and when its nearest part was built and under how much water. The card goes by what's drawn there, though a coral is drawn thicker than its cells.
- **Look back** at any year, by clicking or dragging on the curve of the sea's history.
- **Change the view** to see the light, the surf, each kind's habitat or each coral's age.
- **Scroll or pinch** to zoom, and drag the ground to move around.
- **With only a keyboard,** Shift and the arrows move a pointer, which shows the card and pushes the view along at its edges. `S` scatters larvae there, or plants.
- Pause or hurry the years, ration the lime, or turn off wild larvae so that only yours can settle, once those adrift have gone. Press `?` for the keys and some things to try.

Resting the mouse on a control shows its tip, and a click goes through a tip to whatever is under it.

On a phone, the picture takes the height that the controls leave. At 390 by 800, the curve, every control and the whole ledger show without scrolling, in any year up to 100,000.

Nothing is saved. So once the flank has any skeleton, living or dead, the browser asks before the page is reloaded, closed or left, and staying loses nothing. Browsers ask only after a click, tap or key on the page, and a phone's may not ask at all.

Corals and fish are drawn larger than life, and larvae drift for centuries, so that they can be seen. The water holds 1,500 larvae, and beyond that a touch adds none.

## Planting

The Plant switch is off at first. Turning it on while Mixed is chosen chooses Branching, and choosing Mixed turns it off.

- **A click, a tap or `S` plants one colony** of the chosen kind, in the last open cell straight below the pointer, on whatever is solid there. That works from the air too, and it lets go no larvae.
- **Holding or moving the press plants no more,** and nor does holding `S`. A finger plants when it lifts, or after half a second, in case a second is coming to pinch.
- Dragging the sea or the ground, pinching and `L` plant nothing. A press on the sea's surface plants if it's lifted without a drag.
- **Planting takes one year,** even while paused, and a paused world stays paused. So the colony has a year of its own to look back at, under the sea that it was planted in. No wild larvae arrive in that year, though those already adrift may settle.
- It can go right beside a growing colony, or on skeleton that's too frail for a drifting larva, so a shelf can be built over open water by hand. It shows at once, as a bud in a ring, and then grows, spawns and dies like any other.
- **The reef's rules still hold.** The place has to be under water, with light and surf that the kind tolerates, and there has to be lime for one cell, all in the year of the planting. Nothing is planted where the card says that nothing can settle this near the edge.
- Nor does a press plant in a solid cell, beyond the cutaway's sides or in the past. **Whenever nothing is planted, the page says why** for five seconds, and nothing changes, not even the year.

## The curve, and looking back

The curve charts the sea's height from year 0 to the present, and marks the stands. It always shows the whole history, even a spike of one year. Its title folds it away. It never covers the controls, the gauge or a hint.

Clicking or dragging on it pauses, and shows the reef as that year ended, in an amber frame. With the focus on the curve, the left and right arrows move by a year, `[` and `]` by 10, Page Up and Page Down by 100, and those two with Shift by 1,000. Home goes to year 0, and End to the present.

- **An earlier year is shown exactly as it was:** the sea, each coral's shape, the silt, which colonies lived, the labels, the card, the ledger, and the Light, Surf and Habitat views. Larvae, hints and the edge message are hidden. The curve goes on showing the whole history.
- **A year's sea is the one that it was built under,** before any drag that followed. So a drag reaches the curve only once a year has passed under it. Year 0 is the bare flank, at 0 m.
- **Play and Fast replay** at their usual speeds, and pause on reaching the present. "Back to now", or the curve's end, goes there at once, paused.
- **Looking back changes nothing.** Scattering larvae, planting, moving the sea, and the Sea, Lime and Wild larvae controls do nothing, and the page says why. The present, and all that grows afterward, is as if nobody had looked.
- **Whatever is refused in the past stays refused until that key, button or finger is let go,** even if the page is back in the present first. A fresh press works at once. Nor does a press on Play, Fast or `P` that outlasts its replay set the present running.
- Start over clears the history too. The browser's question before leaving goes by the present reef.
- In a history of 50,000 years, any year is ready to draw within a quarter of a second, and Fast keeps its speed. On the machine that tests it, the latest years take about 70 ms, or twice that the first time.

## Reading the cliff

- A coral's card gives the depth at which that part was built, as the water's card would have given it that year.
- While the card names coral or silt, the curve marks the year in which it was built or laid down.
- The Age view gives each colony one color, that of the year in which it settled. The card and the curve's mark go by the part, which can be up to 700 years later.
- In the Age view, the curve takes each year's color. The scale runs from the year in which the present reef's first colony settled to that of its latest, so it doesn't shift while looking back.
- In the Natural view, living coral is plainly brighter than dead, which keeps its colors.
- Every colony shows from the year that it settles, as a round bud a meter wide, until it has outgrown that. About one in four never does, and stays a bud, living or dead. Buds are drawn over grown coral, and newer buds over older.

## Lagoons, drowned reefs and terraces

Each is judged by the top of the ground, which in each column is the highest solid cell within 75 cm to either side. That bridges the gaps between branches, so a lone ledge counts as 1.5 m wider than its cells, and a basin as 1.5 m narrower. So now and then, a labeled terrace's cells span less than 4.5 m.

- A **lagoon** is a stretch at least 12.5 m wide, under 2 m of water or more, which less than a quarter of each wave reaches. Its floor may be coral, silt or rock.
- A **drowned reef** is a stretch at least 7.5 m wide, whose top is dead coral under 18 m of water or more, and which isn't sheltered enough to be a lagoon. The sea must be at least 2 m higher than when that coral, or some under it, was built. It doesn't matter what the coral died of.
- A **stand** is 300 years or more in which the sea stays within a band half a meter high, however it got there. The sea is measured once a year, so moving it away and back while paused doesn't end one.
- A **terrace** is a flat of dry reef, at least 4.5 m wide and more than 2 m above the sea, whose top was built during a stand, within 1 m of the surface. It's flat for as long as it stays within 25 cm of the height of its landward end.
- Each label stands in the middle of what it names. Terraces within 1 m of the same height share one label, on the widest.

## A held sea

With wild larvae on and lime at 30, a reef under a held sea keeps living colonies and keeps building seaward until it runs out of room, at any level. It never goes 500 years with nothing alive, unless the edge message shows.

Drifting larvae settle only near the reef's bank of silt, so they never build a long shelf over open water. Silt slides down that bank from under the sunlit face, and does so faster when building stalls. Above a tall cliff, the front gains about 1 or 2 m in a thousand years. Wild larvae also wash into any shallows that are open to the sea.

## Running out of room

Nothing settles within 6 m of the cutaway's right edge, or a little farther from it above +21 m, since a reef's bank has to slope down inside the picture. So a reef that gets there dies out for lack of room, and a steady sea isn't to blame. From a bare flank, it runs out at about these times:

| The sea | Year | At Play | At Fast |
|-|-|-|-|
| Held at −15 m | 3,000 | 100 seconds | 17 seconds |
| Held at −10 m | 4,000 | 2 minutes | 20 seconds |
| Held at 0 m | 7,000 | 4 minutes | 40 seconds |
| Held at +10 m | 14,000 | 8 minutes | 75 seconds |
| Held at +20 m | 24,000 | 13 minutes | 2 minutes |
| Held at +30 m | 33,000 | 18 minutes | 3 minutes |
| Held at +45 m | 44,000 | 25 minutes | 4 minutes |
| Ice ages | 19,000, at low water | 11 minutes | 2 minutes |

The page says that the reef has run out of room when its front, in the top 5 m of water, has come within a colony's width of that limit, and it has less than a colony's width left to settle on. A lagoon that's still filling counts as room, and so does a face that's only waiting for its bank. A few stragglers may still find a ledge. The page suggests raising the sea, if it can rise, or starting over. The message stays for as long as the sea stays where it is. It's judged afresh when the sea moves to another row of cells, which are 25 cm high, and goes if there's room at that level, so it may blink under a rising sea. In water too near the edge, or beyond it in a wide window, the card says that nothing can settle.

## The rules

The world is a grid of cells, and only the methods in site/src/rules/reef.stet can change it. Cells touch along a side or at a corner.

- **Any open cell below sea level counts as water,** even if it's walled in. Coral may grow and settle there, as if it opened to the sea behind the cutaway.
- **Burial kills.** A colony that touches no water at the end of a year dies in that year, whether coral or silt took the last of it. Its card says "Left dry by a falling sea" if it still touches air and the sea stands in a lower row of cells than it did the year before. Otherwise it says "Smothered by silt or other coral". One that has already died of something else keeps that cause.
- **Light passes through the outer meter of the reef's face,** as if through a thicket. So a sealed hollow there can get four fifths of the light at its depth.
- **A spot's own column gives it a little shelter** from the surf.

### What's proved

Of the reef, whatever the rest of the program asks of it:

- **Lime supplied equals lime dissolved plus lime in skeletons,** counted cell by cell. Dissolved lime is never negative, every cell of skeleton costs some, and building adds nothing to the supply. The silt between skeletons is volcanic, and holds none.
- **A larva settles only where its kind tolerates both the light and the surf.** It also needs open water, something solid to touch and enough lime. None settles in the air or more than 20 m down. The reef takes any larva that has all those, but a drifting one may give up first, on crowded or frail ground or near the edge. Where it gives up is only tested, and so is the table of tolerances.
- **Coral grows only at a living surface that's under water:** from a cell of a living colony into an open cell that touches it, with both below the sea. The reef allows any such growth that there's lime for. Nothing but settling and growing makes skeleton, and a dead colony stays dead.
- **Buried skeleton never changes,** and nor does any other solid cell. On the screen, a colony darkens when it dies, and deep water tints it.
- **A colony's record has the kind, place and year of its settling,** and those never change, alive or dead. Its death bears the date of the year in which it happened. Every cell that it builds is of its kind.
- **The reef's history lists each cell of skeleton or silt just once,** and nothing else, and is only added to. That the picture's copy of the cells keeps up with that list is only tested.

Of shade and shelter:

- **Building never adds light or surf** anywhere, and raising the sea never adds light.
- **Shade comes only from a spot's own row or above. Shelter comes only from its own column or to seaward,** in the top 7 m of water.
- A spot gets all the light that there is at its depth if nothing within 1 m to either side is above it, and all the surf if the top 7 m are clear from there out to sea. There's no surf 11 m behind a barrier that fills the top 7 m, and no light under a roof that reaches 1 m to each side, with a wall to seaward that ends 1 m away or more. How fast light and surf fade with depth is only tested.

Of the whole world, through any year, move of the sea or scattering of larvae:

- **No year ends with a living colony that touches no water.** The check for burial ends just those colonies, as left dry if they touch air and it's told that the sea has fallen, and otherwise as smothered, and leaves the dead their causes. That it's told of every fall is only tested, and so is that no other death is called smothering.
- **No colony is called left dry unless the sea fell in the year that it died,** to a lower row of cells than the year before was built under.
- **The sea that the rules go by is the one that the page is given to show,** rounded down to a row of cells. Every new cell is under it, and bears that year's date. The sea keeps between −15 m and +45 m, and its height is recorded once a year, to the millimeter. The waves that are drawn on it don't count.
- **Each segment of a branch or a plate runs between two cells that its own colony built,** and never changes or goes. That each such cell gets a segment is only tested.
- No year supplies more lime than the ration. That it supplies any is only tested.

Of looking back:

- **An earlier year has exactly the cells, the colonies, living and dead, and the ledger that it ended with,** whatever has happened since. Its sea is the one that it was built under, and its stands go by the years up to then alone. Year 0's sea is at 0 m. It has no larvae, and is never called full. That its labels, the corals' shapes, the bed of silt and the cards come out as they did is only tested.
- **Lime supplied equals lime dissolved plus lime in skeletons in every past year,** counted cell by cell.
- **Looking back changes nothing.** Going to a year leaves the present exactly as it was, down to its larvae and its random numbers. While the past shows, nothing changes the present or the Sea, Lime and Wild larvae settings, short of starting over. That a press which is still held afterward changes nothing either is only tested, by mouse, finger and keys, on each setting and on the picture.
- The year that's shown is the one that was asked for, and a replay goes on by as many years as pass, up to the present. That it then pauses is only tested, and so is which year a click or a key asks for.
- **The curve loses no spike.** For every year, the years that are picked for the curve include one at least as high and one at least as low, within a 300th of the history. Drawing the line through them, and marking the stands, are only tested.

Of planting:

- **A planting starts a colony of the kind that was asked for, in the last open cell straight below the given one,** and takes one year. That the colony then lives and grows is only tested.
- **It starts no other colony, and lets go no larvae.** That's proved outright when no larvae are adrift. When some are, they may settle in that year, so what's proved is that their number doesn't rise, and that it falls by at least one for each other new colony.
- **Nothing is planted in a cell that doesn't suit:** one that's out of the water, has the wrong light or surf or is too near the edge, or when there's too little lime. All that's proved of the reef and the world holds for planted colonies too.
- **A cell that suits is never refused,** going by a forecast of that year's sea and lime. That the forecast is right is only tested, and so is where "too near the edge" begins.
- **A refusal changes nothing,** down to the year and the random numbers, and nor does planting in the past.
- That each press asks just once, for the cell under the pointer and the chosen kind, is only tested. So is the reason that the page gives for a refusal.

Of the labels, at the moment that they're worked out, which in the present is once a second:

- **Every label is true.** It stands on the top of the ground, in the middle of 12.5 m of lagoon, 7.5 m of drowned reef or 4.5 m of terrace. Across those 4.5 m, a terrace's top is dry coral, is within half a meter of its label's height, and was built in a year of a stand, within 1 m of that year's sea. No two terraces' labels are within 1 m of the same height.
- **Every lagoon and drowned reef has a label,** and every terrace has one within 1.5 m of its height. That a lagoon or a drowned reef has only one label, in the very middle, is only tested.
- **No reef is called drowned unless the sea has risen** by 2 m or more.
- **A lagoon always lies behind something that comes within 1.5 m of the surface.**

Of when the reef counts as full, which is when the page says that it has run out of room:

- **It's never full unless its front is within 18 m of the edge.**
- **Once full, it stays so for as long as the sea stays in the same row of cells.** Otherwise it's judged afresh after each year or move of the sea. Counting the room that's left is only tested, and so is that a reef which dies at the edge is judged full.

No claim says what the page draws or prints, or covers a call that panics. Indexes and sums that the compiler can't prove safe are checked as the program runs.

### What's only tested

- The table of tolerances, at both sides of each limit.
- That every living colony is tended each year, so that it can grow and die.
- What the simulation asks of the reef: that a larva settles as its own kind, how larvae drift and give up on crowded or frail ground, the shapes and speeds of colonies, when they die of anything but burial, and where silt gathers.
- That the ice ages make a lagoon, a drowned reef and terraces, which is tried on ten seeds, and that a bare flank or a sea that never moves makes none.
- That a reef under a held sea lives until it has run out of room, which is tried from −15 m to +45 m, on bare flanks and on reefs with random pasts. Larvae arrive by chance, so the 500 years are what has been seen, and not a certainty.
- That a seed builds the same reef as it did before there was planting, so long as nothing is planted.
- That the card names the coral that's drawn, which is checked against pixels, zoomed out and in.
- That every colony shows from the year that it settles, unless another coral is drawn over it, and that a bud darkens in every view when it dies.
- That the browser asks before a reef is left, and not before a bare flank is. The check for skeleton that it goes by is proved. Choosing to stay is tried by test/real_browser.py.
- That a coral's card gives the depth that the water's card gave in the year that it was built.
- That the picture of an earlier year is the one that it had, that living coral is brighter than dead, and that the curve has the Age view's colors, which are checked against pixels.
- That a history of 50,000 years is quick enough, which test/long_history.py times, leaving out the GPU's own work.
- That the page fits a phone, with touch only emulated, which test/touch_phone.py tries for 100,000 years.
- The controls, by mouse, finger and keyboard (and the sea's by pen), the text and the picture, and so that the sea, the segments, the labels and the edge message show as the world has them. Tests read pixels for the sky, sea, rock, silt, each kind of coral, buds, a planted one's ring, larvae, foam, spray, plants, fish, whales and each view. Finer things, such as textures, shadows, the labels' stems and the rings around new colonies, were only looked at. It has been run only on Chromium's software GPU.

## The code

It's all in site/src. Start with rules/reef.stet, and then sim/world.stet.

- rules/ has the grid, the light and surf, and the proved rules, all in whole numbers.
- sim/ decides what to ask of the rules each year. Nothing is run again to look back: each part dates what it adds, and its `as_of` leaves out what came later. timeline.stet holds the present and the year that's shown.
- The proofs/ folder in each of those has lemmas, which never run.
- draw/ has the shaders, which painter.stet calls from far to near. It only reads the world. The card uses the same shapes to find what's under the pointer.
- page/ has the controls, and app.stet lays them out. Each change to the present goes through session.stet, and has to name the press that asked for it.

The page uses Stet's look, icons, dialog, tooltips, toasts, floating panel, shortcuts and gestures. It leaves extra/zoomable, because a drag here has to scatter larvae or move the sea, and the canvas has to be drawn afresh to stay sharp. A toast says why nothing was planted. Hints aren't toasts, because one has to stay until it's been followed, and the reason that the past can't be changed belongs beside "Back to now". It leaves extra/undo, which would keep a whole world for each year, and widgets/range_slider, since the curve picks one year and not a range.
