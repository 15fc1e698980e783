# Reviews

## 2027-01-08, of commit 0bae015

Three bugs were found. None is in the motions, the fits or the change of formation.

### What was tried

All of it was on the built page, in Chromium.

- 259 random designs, in 1,036 states, with 2 to 8 pins, 12 to 48 hoops, and any speeds, direction and tolerance. Speeds, starts, amber pins, green beats, dots and the sheet's pinned frames were compared with a separate model of README.md's rules. Each remedy was taken and undone, and formations were changed, undone and redone. Nothing differed.
- 341 fits of those designs. Each of the 265 offers met every pin, and the smaller searches were compared with one that tries every timing. Nothing differed. Some 80 fits of eight pins were timed.
- Each formation's figure at every number of hoops, and each formation's name typed into Formation.
- Both downloads. The animated loop was read at seven moments, up to its eleventh time round, in each drawing. From side to side it was within 0.41 of the exact motion.
- Two tabs, damaged links, a save cut short, full storage, double presses, a half-typed beat, changes during an offer, the sliders' ends, and touch screens from 320 to 390 px wide.

### Bugs, worst first

**1. With the browser's storage full, opening an example destroys the saved loop.** It's rare, but it loses work.

- Input: in Music box, pin a Spiral, and reload to see that it's saved. Fill the site's localStorage with other keys, until it takes no more. Choose Start from, Valentine. Reload.
- Right answer: the six-pin loop can still be had, or else it isn't replaced. README.md says that a replaced loop is kept under Start from "for good".
- What happened: the page said "Your changes couldn't be saved on this device", but Valentine was saved, over her loop. Her loop was listed under Start from until the reload. After that it was in neither the menu nor the storage.

**2. On a phone 360 or 375 px wide, the page is too wide, and Start from is cut off.**

- Input: open the page on a touch screen 360 px wide. In a test, that's `open_blank_tab()`, `add_touch_screen()`, `visit("/")` and `resize(360, 800)`.
- Right answer: the page fits, as it does at that width with a mouse. The owner's tickets ask for 360 px, and call sideways scrolling there a blemish.
- What happened: the page was 383 px wide, and slid sideways. Start from ran from 262 to 383 px, with most of its arrow off the screen. `overflows_horizontally(css("html"))` is true with the touch screen, and false without it.

**3. The first drag after typing a beat does nothing.**

- Input: in Music box, press the Line and type 70 in Beat, without Enter. Then drag the Galaxy 50 px to the right, in a window 1,400 px wide.
- Right answer: the Line goes to beat 70 and the Galaxy to 28, where the same drag takes it if nothing was typed. README.md says that a pin can be dragged, and a typed beat doesn't need Enter.
- What happened: the Line went to 70. The Galaxy was selected, but didn't follow the pointer, and stayed on 22. Dragging the Line itself is ignored in the same way.

### For the owner to decide

README.md names each of these gaps. They start from Empty timeline.

- **Trying a formation can lose a fit.** Pin Wave on 0, Three-armed star on 40 and Spiral on 80, and accept the fit. Change the star to Cross and back, and 11 hoops miss it. The ticket says that she shouldn't lose a fit by trying something. A toast warns her, and Undo brings it back until a reload. Here a new fit mends it too. This is README.md's open question.
- **A fit can loosen limits that needn't be loosened,** since the deal never goes back on a choice. Lock Cross on 0, Serpent on 28 and Three-armed star on 66. The offer raises the top speed to 60 and the tolerance to 6°, though another deal meets all three at 36 turns and 5°, as a link with that deal showed. It happened in 6 of 35 random designs of three locked pins that some deal could meet. It's the rule that the ticket asked for.
- **A fit of eight pins can take a minute,** with only a spinner to show for it. At 48 hoops, pin Five-armed stars on 6, 16, 36, 49, 67, 75 and 112, and a Snowflake on 91. That took 55 s, and was the slowest. Most took under 10 s.
- **A saved design that can't be read is replaced without a word.** With the saved text cut short, the page opened Music box, and no message of its own said why. The old text is copied to "design.unread" at the next save, where a designer wouldn't find it.

## 2027-01-08, a second review, of commit 9c4fe5a

Two more bugs were found. The code hasn't changed since the first review, so its three still stand.

### What was tried

This looked where the first review didn't. All of it was on the built page, in Chromium, with touch emulated.

- The sheets of 900 random designs and 509 accepted fits. Their choice of frames agreed with a separate model of README.md's rules. That model takes its measure of order from the code, so the frames' names were also compared with their pins and with where the hoops lie. That found bug 1.
- 1,835 random presses, drags, keys and fits, in 41 sessions, by mouse and by touch. Every fifth step was compared with what a new tab shows, and each session was undone to its start and redone. That found bug 2, and nothing else. Another 600 slides and taps on the sliders were all saved.
- Links in the old form, for 200 designs, in this build and in those of a13a0c5 and ba477b2. Every speed and start was the same. A design and an earlier loop that each old build had saved opened too.
- Back and Forward after a link, coming back to a page after another tab changed the design, links that are escaped or have lost their padding, blocked storage, a fit while offline and then online, and 40 earlier loops.
- A typed beat followed by each of 13 other controls, the sliders by keyboard, sorting the table, the pace of loops of 12 s and 180 s, a light color scheme, and a phone on its side.

### Bugs, worst first

**1. The sheet calls a met Snowflake "1 spiral arm", and miscounts other figures' arms.** The downloaded sheet has the same names. Each input starts from Empty timeline, with its pins set in the order given, unturned and unmirrored.

- Input: set the tolerance to 10°. Pin Snowflake on beat 0 and Line on 59. Both are met.
- Right answer: the frame on beat 0 has six straight arms. The table shows five hoops on each of exactly 3°, 51°, 127°, 181°, 233° and 309°, and the picture is plainly a snowflake. README.md counts an arm that holds a tenth of the hoops, and the owner has called a wrong count a fault before (the ticket in a13a0c5).
- What happened: the frame reads "1 spiral arm", above "Pinned: Snowflake". That happened in 20 of 300 designs of a Snowflake and one other pin at 10°, and in 77 of them at 12°.
- A fit can lead there, with no setting touched. Pin Wave on 62, Snowflake on 28, Spiral on 18 and Snowflake on 81, and accept the fit, which raises the tolerance to 7°. The Snowflakes on 26 and 78 read "2 curved arms" and "2 spiral arms". Both should have six.
- At 5° it was seen only on unpinned frames. Pin Cross on 51 and Galaxy on 53. Beat 20.9 has three straight arms, of 15, 8 and 7 hoops, and reads "2 curved arms". Beat 21 is on the sheet too, as "3 straight arms", though each figure should be shown once.

**2. A slide that's cut short by leaving the Motion tab is shown, but never saved.** It's rare, since it takes a touch screen and a keyboard at once.

- Input: on a touch screen, in Music box, tap Motion and slide Hoops to 40. With the finger still down, press the left arrow key, which goes to the Formations tab. Lift the finger, and reload.
- Right answer: either the 40 hoops are saved and can be undone, or the page goes back to 30 at once. README.md says that the design is saved in the browser.
- What happened: the page went on showing 40 hoops, with Undo disabled and no warning. After the reload it had 30. Speeds did the same.

### For the owner to decide

- **Ctrl+Z straight after typing a beat doesn't move the pin back.** In Music box, press the Line, type 70 in Beat, and press Enter and then Ctrl+Z. The field says 80, but the pin stays amber on 70. It goes to 80 once the field is left, as a new change, so Undo then takes it to 70. That's the browser's own undo in a field, but README.md says only that Ctrl+Z undoes.
- **Earlier loops can't be told apart.** Open Music box and move the Line, three times over, to 70, 71 and 72, and open it once more. Start from lists "Three-armed star, Galaxy, Cross, Line, Five-armed star" three times. None can be removed, so finding one means opening each.
- **Looking at an offer in another drawing drops it.** Pin Wave on 0, Three-armed star on 40 and Spiral on 80, press "Fit the pins", and then Petals. The offer is gone, though no pin or limit changed. It's the rule that any change drops an offer, but the first review saw a search take 55 s.
