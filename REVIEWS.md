# Reviews

## 2027-01-08, of commit 0bae015

Three bugs were found. None is in the motions, the fits or the change of formation.

### What was tried

All of it was on the built page, in Chromium.

- 259 random designs, in 1,036 states, with 2 to 8 pins, 12 to 48 hoops, and any speeds, direction and tolerance. Speeds, starts, amber pins, green beats, dots and the sheet's pinned frames were compared with a separate model of README.md's rules. Each remedy was taken and undone, and formations were changed, undone and redone. Nothing differed.
- 341 fits of those designs. Each of the 265 offers met every pin, and the smaller searches were compared with one that tries every timing. Nothing differed. Some 80 fits of eight pins were timed.
- Each formation's figure at every number of hoops, and each formation's name typed into Formation.
- Both downloads. The animated loop was read at seven moments, up to its eleventh time round, in each drawing. From side to side it was within 0.41 of the exact motion.
- Two tabs, damaged links, a save cut short, full storage, double presses, a half-typed beat, changes during an offer, the sliders' ends, and touch screens from 320 to 390 px wide.

### Bugs, worst first

**1. With the browser's storage full, opening an example destroys the saved loop.** It's rare, but it loses work.

- Input: in Music box, pin a Spiral, and reload to see that it's saved. Fill the site's localStorage with other keys, until it takes no more. Choose Start from, Valentine. Reload.
- Right answer: the six-pin loop can still be had, or else it isn't replaced. README.md says that a replaced loop is kept under Start from "for good".
- What happened: the page said "Your changes couldn't be saved on this device", but Valentine was saved, over her loop. Her loop was listed under Start from until the reload. After that it was in neither the menu nor the storage.

**2. On a phone 360 or 375 px wide, the page is too wide, and Start from is cut off.**

- Input: open the page on a touch screen 360 px wide. In a test, that's `open_blank_tab()`, `add_touch_screen()`, `visit("/")` and `resize(360, 800)`.
- Right answer: the page fits, as it does at that width with a mouse. The owner's tickets ask for 360 px, and call sideways scrolling there a blemish.
- What happened: the page was 383 px wide, and slid sideways. Start from ran from 262 to 383 px, with most of its arrow off the screen. `overflows_horizontally(css("html"))` is true with the touch screen, and false without it.

**3. The first drag after typing a beat does nothing.**

- Input: in Music box, press the Line and type 70 in Beat, without Enter. Then drag the Galaxy 50 px to the right, in a window 1,400 px wide.
- Right answer: the Line goes to beat 70 and the Galaxy to 28, where the same drag takes it if nothing was typed. README.md says that a pin can be dragged, and a typed beat doesn't need Enter.
- What happened: the Line went to 70. The Galaxy was selected, but didn't follow the pointer, and stayed on 22. Dragging the Line itself is ignored in the same way.

### For the owner to decide

README.md names each of these gaps. They start from Empty timeline.

- **Trying a formation can lose a fit.** Pin Wave on 0, Three-armed star on 40 and Spiral on 80, and accept the fit. Change the star to Cross and back, and 11 hoops miss it. The ticket says that she shouldn't lose a fit by trying something. A toast warns her, and Undo brings it back until a reload. Here a new fit mends it too. This is README.md's open question.
- **A fit can loosen limits that needn't be loosened,** since the deal never goes back on a choice. Lock Cross on 0, Serpent on 28 and Three-armed star on 66. The offer raises the top speed to 60 and the tolerance to 6°, though another deal meets all three at 36 turns and 5°, as a link with that deal showed. It happened in 6 of 35 random designs of three locked pins that some deal could meet. It's the rule that the ticket asked for.
- **A fit of eight pins can take a minute,** with only a spinner to show for it. At 48 hoops, pin Five-armed stars on 6, 16, 36, 49, 67, 75 and 112, and a Snowflake on 91. That took 55 s, and was the slowest. Most took under 10 s.
- **A saved design that can't be read is replaced without a word.** With the saved text cut short, the page opened Music box, and no message of its own said why. The old text is copied to "design.unread" at the next save, where a designer wouldn't find it.
