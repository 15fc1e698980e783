# Hoops in Step

Hoops in Step is a web page for designing a loop of swinging hoops that drift apart and then snap into figures on cue. You pin formations, such as a wave or a three-armed star, to a timeline. The page finds a steady speed and a starting phase for each hoop, so that the hoops make each figure at its moment. It plays the loop, makes a contact sheet of its most orderly moments, and lets you download both as SVG.

## Running it

The page is HTML and SVG, written in Stet. You need Stet and Node 22.15 or later, and the tests also need Chromium. Run these commands in this folder.

    stet run --watch    # serves the page, and prints the address to open
    stet test           # runs the tests, which takes several minutes
    stet prove          # proves the claims

Stet's pages are experimental, and this one has only been tried in Chromium.

## Four words to know

- A **beat** is a step of time. A loop has 120 beats, numbered from 0 to 119, however many seconds it lasts.
- A **pin** asks for a formation on a beat, and so gives each hoop one place to be then. The pin is *met* if every hoop is within the tolerance of its place, and otherwise it's *missed*. It *fits* if the hoops could meet it along with the other met pins.
- A pin's **rank** is its priority, which has nothing to do with its beat. A hoop that can't meet every pin favors those of higher rank. The page sets the ranks, and keeps the met pins above the missed.
- A **deal** says which arm of a formation each hoop goes to. The hoops usually go round the arms in turn. Dealing them another way draws much the same figure, and may let them reach it.

## Your first loop

The page opens playing an example called Music box.

1. Open **Start from**, and choose **Empty timeline**.
2. Pick **Wave**, type 0 in **Beat**, and press Enter. The page says "Met by all 30 hoops".
3. Pick **Three-armed star**, type 40, and press Enter. Its pin turns amber, and the page says "Missed by 21 of 30 hoops, by up to 27°". The large picture, which is called the stage, outlines where those hoops should have been.
4. Pick **Spiral**, type 80, and press Enter. The stage says "2 of 3 pins missed".
5. Press **Fit the pins**. The stage plays a loop that meets all three, and the page offers you the changes that it takes:

       Three-armed star on beat 40 moves to 39 and has its arms dealt
       Spiral on beat 80 moves to 83
       Top speed rises from 36 to 60 turns
       Tolerance rises from 5° to 7°

6. Press **Accept**. The stage says "Every pin is met", and the contact sheet below has a frame for each pin.
7. Press **Download animated loop** to get hoops-loop.svg, which plays in a browser. **Download sheet** gives you hoops-contact-sheet.svg.

Misses are common, because steady motion is strict. Two formations can nearly always share a loop, but a third fits on few beats, or none. Stars and spirals go together easily, and waves and hearts don't.

## The rules

SPEC.md gives these three rules, and the rest were decided where it's silent.

1. Every hoop returns exactly to its starting phase after one loop.
2. Among the allowed speeds that meet all the pins, each hoop takes the slowest.
3. If none does, the page shows the miss and leaves the pin unchanged.

### Motion

- The Motion tab sets the allowed speeds, the tolerance, the number of hoops and the loop's length. The tolerance is 5° at first, and 0° gives exact figures.
- A speed is whole turns in a loop, up to 60 either way, and a starting phase is whole degrees. "Slowest" ignores direction, and clockwise wins a tie.
- A hoop's start is centered on the pins that it meets, so the worst error among them is as small as it can be. If two starts do that, it takes the one that's truer to the highest ranked of those pins.
- A hoop never gives up on a missed pin. Each that can still meet it does, even if that blurs the met figures within the tolerance.
- After a miss, a hoop takes the closest of the speeds that meet the rest. "Closest" adds up the degrees from every pin, met or missed. Each speed is judged from its centered start, since another start would blur the figures that work for one that still wouldn't. A tie goes to the slower, and then to clockwise.
- Rings, Petals and Rows are three drawings of the same motion. In Rows, a hoop shrinks and pales to white on the far side of its swing.
- K plays and pauses, and Escape brings back the controls when only the stage shows.

### Pins

- A loop holds up to 8 pins, one to a beat. Picking a formation always adds a pin, on the beat that suits it best.
- A green dot on a formation promises that a new pin of it would be met, and a green beat that the selected pin would be met there. Those, where a new pin lands and an offered beat all go by the met pins alone, though a missed pin still takes up its beat.
- You can drag a pin, type its beat, or use its arrow keys, where Shift moves ten beats. You can also turn it, mirror it, or remove it with Delete.
- A typed beat is entered by Enter, or by leaving the field. If you go straight on to drag a pin, the beat takes effect first, and the drag is a second step to undo.
- Ctrl+Z undoes a change, and Ctrl+Shift+Z redoes it. In the Beat field, they first take back and restore typing that isn't entered yet.
- No offer moves a locked pin to another beat, though one may still turn it, mirror it or deal its arms. You can move it yourself, and it stays locked. Locking changes no rank or motion.
- **Formation**, on the selected pin, tries another formation in its place, even on a locked pin or a full timeline. The pin keeps its beat, turn, mirroring and lock. It stays selected, the stage stops on it, and no other pin is altered. Like any change to a pin, this ranks it afresh and is one step to undo.
- Choosing the formation that the pin has changes nothing, and nor does moving through the list without choosing. No offer changes a formation.

### Ranks and misses

- A pin that's added or changed is met exactly when it fits with the other pins that were met just before. It then ranks behind those and ahead of the missed ones, which more hoops may now miss. If it doesn't fit, it goes last. After each change, the met pins move ahead of the missed.
- So nothing that's done to one pin makes another missed, and nor does a looser tolerance or a wider range of speeds. Tighter limits or another number of hoops can, and going back by the slider may then leave a different pin missed. A whole slide is one change, and Undo puts the ranks back too.
- A missed pin is amber, and never moves up by itself. Press it to see where each hoop should have been, and to be offered whichever of these remedies would work:
  - "Meet it here" comes first, if the pin fits just as it is. It ranks the pin right behind the met ones.
  - Another beat mends the pin, and spoils none that's met.
  - Turning it by steps of 30°, mirroring it, or both, gets it met on its own beat. The one such change that's offered leaves the mirror as it is if it can, then turns as little as it can, and then turns right.
  - A looser tolerance, or a wider range of speeds, mends every pin.

### Fitting the pins

**Fit the pins** shows while any pin is missed. It looks for small moves and new deals that meet every pin.

- A fit moves each unlocked pin by up to three beats either way, even across the loop's end. Pins never share a beat or pass each other. One choice of moves is called a timing.
- At each timing, the present arms are kept if they meet every pin. Otherwise all are dealt afresh, and the timing works if every hoop is dealt and no arm is thin (see Deals).
- The offer is the working timing that moves the fewest beats in total. On a tie, the first pin in timeline order whose moves differ decides: its smaller move wins, and then its backward one. Timeline order is that of the beats before the fit.
- If no timing works, it tries a top speed of 60, and then also each looser tolerance in turn, up to 10°. The slowest speed and the direction stay as they are. If that fails, the page says so, and suggests unlocking or removing pins.
- An offer has one line for each pin that it changes, in timeline order, and then one for each limit that it raises. On a phone the pins' lines are briefer, so that they don't wrap.
- Only the stage shows an offer. It starts playing, unless the device asks for reduced motion, and pressing a pin stops it on that pin's offered beat. The timeline, the selected pin's verdict, the sheet, the table, the downloads and the link are still those of your design.
- Nothing is changed or saved until Accept, which keeps the ranks, and is one step to undo. Cancel, or any other change, drops the offer or stops the search.

### Deals

- Only a fit makes a deal, and only for a formation with several like arms. Bar, Serpent and Galaxy have two, Pinwheel three, Cross four, Snowflake six, and the stars three and five. A dealt hoop takes its matching place on another arm.
- No arm is ever thin: in a pinned formation of N arms, any 2N neighboring hoops have a place on every arm.
- Hoops are dealt from the outermost inward. Of the combinations of arms that a hoop can meet, it takes the one whose arms have waited longest for a hoop, in total.
- On a tie, it compares the pins in timeline order, and takes the arm that's the fewest arms on from its usual one. That's counted clockwise, before any mirroring, so the usual arm comes first. A fresh deal that comes out as the usual arms counts as none.
- A deal stays with its pin when that's moved, turned or mirrored, and everything goes by the places that it gives. Deals and locks are marked on their pins, and kept in saves and links.
- "Usual arms" takes a deal off, as a change to that pin.
- Another number of hoops takes every deal off, and the page says so. A slide that ends on the number it began with keeps them.
- A new formation with as many arms keeps the deal, with each hoop on the arm that it was dealt. Any other takes it off, since it would leave an arm empty or a hoop with no arm, and the page says so.

### The contact sheet

- A moment's order measures how smoothly the hoops line up in one to six arms. It's read from their exact phases, and compared in whole percents. Its figure counts only the arms that hold at least a tenth of the hoops.
- On a met pin's beat, the figure is the formation's own instead, whatever its deal, turn, mirroring or blur. The sheet goes by that when it chooses frames too, and the order is read as at any other moment.
  - Line, Bar, Three-armed star, Cross, Five-armed star and Snowflake have 1 to 6 straight arms, in that order.
  - Wave has 1 curved arm, and Serpent and Heart have 2.
  - Spiral, Galaxy and Pinwheel have 1, 2 and 3 spiral arms.
- Every whole beat competes for the sheet. Of the nine tenths between two neighbors, including 119 and 0, the most orderly, or the earliest of equals, competes too if it's more orderly than both. The two gaps beside a met pin are skipped.
- From those moments the sheet takes up to 12 with at least 75% order, and shows each figure once. A tie goes to a beat that has a pin, met or missed, and then to the earlier.
- Then each met pin whose beat has no frame gets one, whatever its order or figure, so the sheet is never empty. A frame on a met pin's beat is marked as pinned, with the formation's name. A missed pin gets neither a frame of its own nor a mark.
- Pressing a frame stops the stage there, even between beats. Only then does the clock leave whole beats, and pins never do.

### Saving, links and earlier loops

- Each change is saved in the browser, and Copy link gives an address that holds the whole design.
- **Start from** opens an example or an earlier loop. A loop that one of those or a link replaces is kept at the foot of that menu, and can't be removed. An untouched example needs no keeping, and nor does a loop that's on the list already.
- Nothing opens until the loop that it replaces is saved on that list. If a change couldn't be saved, that goes for both the saved loop and the one that shows. If the storage has no room, the page says so. A refused link is taken off the address, so it has to be followed again.
- Where the browser blocks storage altogether, examples and links always open, and the list lasts until a reload.

## Known limits

The inputs here start from Empty timeline, unless they name another loop.

- **A frame with no met pin can have its arms miscounted,** since its name is an estimate. So one figure may be on the sheet twice. Pin Cross on 51 and Galaxy on 53, and the same three arms read "2 curved arms" on beat 20.9 and "3 straight arms" on beat 21.
- **Trying a formation can lose a fit,** since a deal that came off doesn't return with the old formation. Undo brings it back, until a reload. In your first loop, change the star to Cross and back, and 11 hoops miss it.
- **A fit can loosen limits that needn't be loosened.** The deal never goes back on a choice, so another deal might work where it fails. Lock Cross on 0, Serpent on 28 and Three-armed star on 66. The offer takes 60 turns and 6°, though another deal meets all three at 36 turns and 5°.
- **A fit of eight pins can take a minute,** with only a spinner to show for it. The search runs in a worker, and has no time limit. At 48 hoops, four pins usually take under half a second, and the slowest of 4,800 took 2.5 s. Eight with many arms often take ten seconds. Five-armed stars on 6, 16, 36, 49, 67, 75 and 112, with a Snowflake on 91, took 55 s.
- **Switching between Rings, Petals and Rows drops an offer,** as any change does. In your first loop, press Petals before Accept.
- **Earlier loops with the same formations have the same name** under Start from, so finding one means opening each. Open Music box and move its Line to 70, do the same with 71, and open it once more.
- **A saved design that can't be read is replaced without a word,** by Music box. Cut the text of "design" in the browser's storage to `{"pins":`, and reload. That text is copied to "design.unread" at the next save.
- **A slide that's cut short by leaving the Motion tab is shown, but isn't saved,** and a reload loses it. On a touch screen, tap Motion, slide Hoops, and press the left arrow key with the finger still down.

## What's proved

The compiler proves these for every input, with dealt and locked pins too.

- **The loop closes** (motion.stet). Each hoop ends on its starting phase, and moves steadily, even where the loop starts over. On each beat it's where the search took it to be.
- **Each hoop takes the slowest speed** (plan.stet). Its speed is always allowed, and its start centered. If any allowed speed, from any start, meets every pin, it takes the slowest that does, and clockwise wins a tie.
- **Misses go by rank** (plan.stet). A hoop misses a pin only if it couldn't meet it without giving up one that outranks it, and it then takes the closest speed. The lowest ranked pin makes no difference to which of the others a hoop meets.
- **The misses are exact** (plan.stet). A pin's list has just the hoops that are out of place, each once, with where it is, where it should be and how far apart those are.
- **A pin that fits is met** (ranking.stet). One that's added or changed is met exactly when it fits, and is ranked as the rules say, with the others in their old order. "Meet it here" is offered just for a missed pin that fits, gets it met at that rank, and spoils none.
- **A met pin stays met** (ranking.stet), when another is added, changed or removed, or the limits are loosened. Ranking the pins alters none of them, and the same ones are met afterward.
- **Pins stay as they were set** (pins.stet). Adding, changing or removing a pin alters no other, and only ranking reorders them. A pin is refused just when its beat is taken, the timeline is full, or it was dealt for another number of hoops. The search only reads the pins. Locking changes no rank and no motion (plan.stet), and a pin with no deal asks for its formation's usual places.
- **Another formation keeps the rest of the pin** (pins.stet, ranking.stet, design.stet). The change is never refused, and alters no other pin or setting. The deal is kept or lost as Deals says, and is lost only if no deal could have left each hoop on its arm.
- **Green means that it fits** (placing.stet). A beat is green just if the timeline would take the pin there and every hoop would then meet it. A formation has a dot just if a new pin of it, mirrored or not but unturned, would be met on some beat, and picking it then gives such a pin.
- **Remedies mend** (remedies.stet). Each does what the rules say, spoils no met pin, and changes no formation. It's offered whenever one of its kind would work, except for moving a locked pin. It's the nearest such beat, the preferred turning or mirroring, the least tolerance, or the least rise in the top speed.
- **No arm is thin** (deals.stet, design.stet), in any pin of a design. For a dealt pin, that's because a deal is checked whenever one is made or read. Another number of hoops takes the deals off, and changes the pins in no other way.
- **The sheet shows every met pin** (frames.stet), with its formation's name and figure, and marks no other frame. It's never empty, and it's in time order. Each frame's order is read from the motions that are played, at that frame's moment, and so is its figure, unless it's pinned.
- **The sheet's moments follow the rules** (moments.stet, frames.stet). Just the right beats and tenths compete. From any moments, up to 12 are chosen, each with at least 75% order and a figure of its own. Another with that much order is passed over only for one as good with its figure, or for 12 as good, where a beat with a pin wins a tie.
- **The list of earlier loops only grows** (earlier_loops.stet). Keeping a loop puts it on the list, unless it's an untouched example, and takes no other off.
- **The animated download keeps time** (svg_files.stet). If a player moves evenly through the 72 steps of each turn, every hoop is at the same angle as on the stage, all through the loop.

The proofs are about the functions that work out these answers, and say nothing if the code crashes or never finishes. Working out the motions, the ranks of a design, the green beats and the remedies is also proved not to crash.

## What's checked at run time

- **A design from a link or from storage** is refused if a number is out of range, it has over 8 pins, two pins share a beat or an id, or a deal doesn't match its formation and hoops or has a thin arm.
- **Every fit** is checked before it's offered (fit.stet), and one that failed would be an error. The search isn't proved, but the check is. It passes a fit just if every pin is met, the moves and the looser limits are within the rules above, and nothing else has changed but the deals.

## What's only tested

- **All that the page draws and does is only tested,** from playback, dragging and typing to undo, saving, links and downloads, on screens from 360 px up, with a finger or a mouse. So is that it gives the proved functions the right design, ranks the pins before every change, and saves a loop before replacing it.
- **The proofs take the shapes as given.** Tests check the formations' places and arms, turning and mirroring, that a dealt pin asks each hoop for the arm that it was dealt, the measure of order, the estimated figures, and the list of each formation's own figure.
- **The search for a fit is only tested:** that it finds the preferred fit whenever the rules give one, and deals by its rule. So is that an offer's lines say what it does, that Accept applies just that, and that any other change drops it.
- **It isn't proved that the finished sheet has the most orderly moments,** since the code that joins finding them to choosing among them is only tested. So is the earlier moment's winning a remaining tie.
- **Some rules about pins are only tested:** that ranking them changes no hoop's motion, which of the fitting beats a new pin lands on, and that one that fits nowhere lands where the fewest hoops miss it.
- **The animated SVG's coordinates, seconds and text are only tested.** Its steps are straight, so it's a close copy of the motion and not an exact one. A model of a browser plays the file through a whole loop, at every speed and in every drawing, and it stays within 0.44 of the stage, in a picture 1,000 wide. A real browser rounds the time of a turn, so the file restarts every hoop after each loop, and the error can't build up.

Five slow models check the code and its claims from outside. choice.tests tries every start at every speed for a hoop, and ranking.tests does the same for whether a pin fits. dealing.tests tries every combination of arms, timings.tests tries every timing of three pins, and frames.tests builds the sheet a rule at a time.

## The code

The code is in site/src.

- The rules are in the files that have no vars or views, such as plan, ranking, timings and frames. Their lemmas are in site/src/proofs.
- The state is in studio, playback, pinning, dragging, fitting, opening and keeping. Only raw_storage looks behind a storage slot.
- The views start at app.stet, and the shortcuts are in keys.stet.
- A file of tests is named for its subject, which is usually the file beside it. undo.tests and saving.tests cover studio, and walkthrough.tests follows "Your first loop". Shared steps are in helpers.tests, and shared designs in samples.tests.

The page uses Stet's look, icons, tabs, menus, select, toasts, tooltips, shortcuts, range slider, data table and undo, but leaves out these parts.

- A pin's own keys aren't in widgets/shortcuts, since they act on whichever pin has the focus.
- Pins aren't dragged by extra/sortable, which puts rows in order and can't leave one on a beat.
- The offer is a bar and not a widgets/dialog, since the stage and the timeline have to stay in view and in use.
- Formation is widgets/menus' select, since the browser's own would change the pin at each arrow key, and twelve names don't need widgets/combobox.
