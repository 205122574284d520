# Reviews

## 2027-01-08, at 2ca1051

Two small bugs, both in the page's controls. None was found in the reef's rules, in planting itself or in looking back.

### What was tried

- **The built page, in Chromium:** planting by mouse, finger and keys, zoomed in, with a dialog open, with the focus on the slider or the curve, after Start over and in the past. Also a phone with touch emulated.
- **About 3,000 random steps on that page,** in three reefs of 25,000 years or more. The ledger always added up, nothing panicked, and all 194 looks back gave the ledger, the sea and six cards as they had been.
- **The simulation alone:** each kind planted at every second column of a bare flank, plantings all over wild reefs, and towers and shelves built by hand. Then a held sea, at 61 levels on three seeds, and after 400 random pasts with plantings. No reef went 400 years with nothing alive before the edge message. Seed 1 ran out of room close to README.md's times for a held sea.

### Bugs

**1. On a touch phone of 390 by 800, the panel runs off the screen.**

- **Input:** open the page at 390 by 800 with touch emulated, so that `(pointer: coarse)` matches. Press Fast, and run past year 10,000.
- **Right answer:** the whole panel shows. The ticket says that such a phone "still shows all the controls at once", and the project's own test of that counts the ledger among them. With a mouse, the same window does fit.
- **What it did:** from year 0 the page is 828 pixels high, and the ledger's captions are cut off, which leaves three bare numbers. In year 10,485 the heading takes two lines, and the page is 857 high. The Lime slider ends at 801, and the whole ledger is below the screen, at 809 to 844. Folding the curve doesn't help. The controls can still be used, and the rest takes scrolling. The figures are with the test machine's fonts.

**2. A press that began in the past can change Lime or Sea.**

- **Input:** pause in about year 100, go to year 0, and press Play. During the replay, hold the Lime slider's thumb and drag it left. The page says "The past can't be changed." Keep holding until the replay reaches the present, move on to the left end, and let go. Or press Rise during the replay, and let go after it ends.
- **Right answer:** Lime and Sea stay as they were. README.md says "A press that began in the past does nothing even if a replay reaches the present first."
- **What it did:** Lime went from 15 to 0, and Sea went from Hold to Rise.

### For the owner to decide

Each of these was seen, and may be deliberate. A planting can't be taken back.

- **`S` plants where nobody pointed.** Turn on Plant, click Branching, and press `S` with the mouse still on that button. A colony is planted below the middle of the window, where no pointer shows.
- **A pinch can plant.** It does if the second finger comes 0.7 seconds after the first, as README.md allows, or if it lands on the sea's handle.
- **A press on a coral can plant inside it.** A coral is drawn thicker than its cells. On one branching colony, 45 of the 270 places whose card said "Branching coral" took a planting, where a student would expect "That's solid".
- **Zoomed in, a planting can be out of sight.** If the ground is below the window, the colony is planted there, and only the year and the ledger show it.
- **The Larvae buttons' tips cover the Plant switch.** Rest the mouse on Mixed or Branching, and move it straight to the switch. The first click only closes the tip.
- **A shelf can be built by hand,** as README.md's question says. Under a sea at +30 m, 41 to 60 plantings on the reef's tip, spread over the years, filled the cutaway by year 20,000, against about 31,000 without them. No shelf made a reef die out before the edge message.
