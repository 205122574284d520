# Reviews

## 2027-01-08, at 2ca1051

Two small bugs, both in the page's controls. None was found in the reef's rules, in planting itself or in looking back.

### What was tried

- **The built page, in Chromium:** planting by mouse, finger and keys, zoomed in, with a dialog open, with the focus on the slider or the curve, after Start over and in the past. Also a phone with touch emulated.
- **About 3,000 random steps on that page,** in three reefs of 25,000 years or more. The ledger always added up, nothing panicked, and all 194 looks back gave the ledger, the sea and six cards as they had been.
- **The simulation alone:** each kind planted at every second column of a bare flank, plantings all over wild reefs, and towers and shelves built by hand. Then a held sea, at 61 levels on three seeds, and after 400 random pasts with plantings. No reef went 400 years with nothing alive before the edge message. Seed 1 ran out of room close to README.md's times for a held sea.

### Bugs

**1. On a touch phone of 390 by 800, the panel runs off the screen.**

- **Input:** open the page at 390 by 800 with touch emulated, so that `(pointer: coarse)` matches. Press Fast, and run past year 10,000.
- **Right answer:** the whole panel shows. The ticket says that such a phone "still shows all the controls at once", and the project's own test of that counts the ledger among them. With a mouse, the same window does fit.
- **What it did:** from year 0 the page is 828 pixels high, and the ledger's captions are cut off, which leaves three bare numbers. In year 10,485 the heading takes two lines, and the page is 857 high. The Lime slider ends at 801, and the whole ledger is below the screen, at 809 to 844. Folding the curve doesn't help. The controls can still be used, and the rest takes scrolling. The figures are with the test machine's fonts.

**2. A press that began in the past can change Lime or Sea.**

- **Input:** pause in about year 100, go to year 0, and press Play. During the replay, hold the Lime slider's thumb and drag it left. The page says "The past can't be changed." Keep holding until the replay reaches the present, move on to the left end, and let go. Or press Rise during the replay, and let go after it ends.
- **Right answer:** Lime and Sea stay as they were. README.md says "A press that began in the past does nothing even if a replay reaches the present first."
- **What it did:** Lime went from 15 to 0, and Sea went from Hold to Rise.

### For the owner to decide

Each of these was seen, and may be deliberate. A planting can't be taken back.

- **`S` plants where nobody pointed.** Turn on Plant, click Branching, and press `S` with the mouse still on that button. A colony is planted below the middle of the window, where no pointer shows.
- **A pinch can plant.** It does if the second finger comes 0.7 seconds after the first, as README.md allows, or if it lands on the sea's handle.
- **A press on a coral can plant inside it.** A coral is drawn thicker than its cells. On one branching colony, 45 of the 270 places whose card said "Branching coral" took a planting, where a student would expect "That's solid".
- **Zoomed in, a planting can be out of sight.** If the ground is below the window, the colony is planted there, and only the year and the ledger show it.
- **The Larvae buttons' tips cover the Plant switch.** Rest the mouse on Mixed or Branching, and move it straight to the switch. The first click only closes the tip.
- **A shelf can be built by hand,** as README.md's question says. Under a sea at +30 m, 41 to 60 plantings on the reef's tip, spread over the years, filled the cutaway by year 20,000, against about 31,000 without them. No shelf made a reef die out before the edge message.

## 2027-01-08, second review, at 9b52528

One small bug, which is a wider form of bug 2 above. The code hasn't changed since that review, so its two bugs are still open. Nothing was found that loses a reef, panics or breaks a rule of SPEC.md.

### What was tried

This looked where the first review didn't: at the labels, the cards, long sessions and odd input.

- **The help's recipes, in the simulation:** a lagoon, a drowned reef and terraces, each on ten seeds and from several starting years. All 110 runs gave the label. A sea that never moved gave none in 30,000 years, at nine levels on four seeds.
- **Old reefs, in the simulation:** 150,000 years of ice ages on six seeds, which all ran out of room at about year 19,000, as README.md says. Also 465 held seas, after 15,000 to 80,000 years of ice ages. No reef went 400 years with nothing alive and no edge message.
- **About 3,000 cards on the built page,** in four years of one reef. Their dates, depths and tolerances were consistent, and the curve marked each coral's year.
- **A long session on that page:** 650,000 years, which is an hour at Fast. Looking back then took about 110 ms. Memory didn't leak over 12,000 paused frames, 200 looks back or 50 restarts.
- **Mishaps:** a crash of Chromium's GPU process while looking back, the help opening in mid-drag, two mouse buttons at once, three fingers, a pinch closed to a point, huge turns of the wheel, and Caps Lock. The page came through them all. Windows from 320 to 1,366 pixels wide were looked at, most with touch emulated.

### Bug

**3. A key that's pressed in the past acts once a replay reaches the present.**

- **Input:** turn off Wild larvae, start over, and pause in year 135. Point at the water above the slope, go to year 0, and press `P`. Hold down `S`, so that it repeats. The page says "The past can't be changed." Keep holding until just after the replay ends, and then run to year 450.
- **Right answer:** the flank stays bare, as it does if the key is let go during the replay. README.md says "A press that began in the past does nothing even if a replay reaches the present first."
- **What it did:** it scattered larvae, and year 450 had 847 lime in skeletons. Holding `L` gave 1,874. Holding the up arrow raised the sea by 2.5 m, and changed Sea from Ice ages to Hold. A mouse press on the Wild larvae switch that outlasts the replay flips it too, which bug 2 doesn't list.

### For the owner to decide

Each of these was seen, and may be deliberate.

- **Cards blame a falling sea that never fell.** Choose Hold, start over, run to year 5,000, and point along the top of the reef. The curve is flat, but eight colonies said "Left dry by a falling sea". On ten seeds, 94 of 2,115 dead colonies said so, and every seed had some. It happens under Rise too. This follows README.md's rule for a colony that's walled in but touches air, yet it tells a student something false.
- **A branching or plate colony that hasn't grown isn't drawn,** unless it was planted. Set Lime to 1 with Wild larvae off, start over, and scatter Branching in year 45. In year 315 there's 10 lime in skeletons and a school of fish, over rock that looks bare even zoomed in. With Lime at 30, about one colony in ten is undrawn after an ice age, on two seeds.
- **A double click on "Clear the reef" reaches the picture.** At 1280 by 720, with Plant on and Domed chosen, the second click planted a colony on the new flank.
- **`S` does nothing while Shift is still down,** and the page doesn't say why. That's easy to do, since Shift and the arrows move the pointer.
- **Habitat colors water where nothing can settle.** By the edge it shows the branching coral's pink, under a card that says "Nothing can settle this near the edge".
- **In a light high-contrast theme, the curve is hard to see.** With forced colors emulated, its line and its cursor are white on a nearly white panel.
