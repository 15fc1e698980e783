# Hoops in Step

Pin formations, such as a wave or a three-armed star, to a timeline. The page finds a steady speed and a starting phase for each hoop, so that the hoops drift apart and snap into those figures on cue. It plays the loop, and makes a contact sheet of its most orderly moments.

It's HTML and SVG, written in Stet. Stet's pages are experimental, and this one has only been tried in Chromium.

    stet run --watch    # serves it, and prints its address
    stet test           # needs Node 22.15 or later, and Chromium
    stet prove

## Using it

- **Pick a formation,** and it's pinned to the beat that suits it best. A green dot marks those that fit somewhere.
- **Drag a pin,** type its beat, or use its arrow keys (Shift moves ten beats) and Delete. Green on the timeline shows where it fits. A pin can also be turned, mirrored or locked.
- **A typed beat** is entered by Enter, or by leaving the field. If you go straight on to drag a pin, the beat takes effect first, and the drag is a second step to undo. In that field, Ctrl+Z takes back typing that isn't entered yet, and Ctrl+Shift+Z brings it back. Otherwise they do just what Undo and Redo do.
- **Formation,** on the selected pin, tries another formation in its place.
- **A missed pin turns amber.** Press it to see where each hoop should have been, and to be offered another beat, a turn or a mirroring, a looser tolerance or more speeds, where that would mend it. "Meet it here" comes first, if the pin fits just as it is.
- **Fit the pins** shows while any pin is missed. It looks for small moves, and another deal of the hoops among the arms, that meet every pin. The stage plays what it finds, for you to accept or cancel.
- **Motion** sets the allowed speeds, the tolerance, the number of hoops and the loop's length. Rings, Petals and Rows are three drawings of the same motion. In Rows, a hoop shrinks and pales to white on the far side of its swing.
- **The contact sheet** has every met pin and the most orderly moments. Press a frame to stop the stage there, even between beats.
- **Download** the contact sheet or the animated loop as SVG, or copy a link to it. The design is saved in the browser. K plays and pauses, Ctrl+Z undoes, and Escape brings back the controls when only the stage shows.
- **Start from** opens an example. A loop that an example or a link replaces is kept at the foot of that menu, for good. If the browser's storage has no room for it, nothing is opened, and the page says why.

Steady motion is strict. Two formations can nearly always share a loop, but a third fits on few beats, or none. Stars and spirals go together easily, and waves and hearts don't.

The search for a fit runs in a worker. At 48 hoops, four pins usually take under half a second, and the slowest of 4,800 that were tried took 2.5 s. Eight pins that all have many arms often take ten seconds, and can take far longer. It has no time limit, and Cancel stops it.

## The rules

1. Every hoop returns exactly to its starting phase after one loop.
2. Among the allowed speeds that meet all the appointments, each hoop takes the slowest.
3. If none does, the page shows the miss and leaves the appointment unchanged.

The brief left these open, and this is what was decided.

- A loop has 120 beats, and holds up to 8 pins, one to a beat. A speed is whole turns in a loop, up to 60 either way, and a starting phase is whole degrees.
- A formation gives each hoop one place. A hoop meets a pin if it's within the tolerance of that place, which is 5° at first. Set it to 0° for exact figures.
- "Slowest" ignores direction, and clockwise wins a tie.
- A hoop's start is centered on the pins that it meets: it makes the worst error among them as small as it can be. If two starts do, it's the one that's truer to the highest ranked of those pins.
- A hoop that can't meet every pin goes by their rank. Hoops never give up on a missed pin: each that can still meet it does, even if that blurs the met figures within the tolerance.
- A pin that's added or changed is met exactly when it fits with the other pins that were met just before. It then ranks behind those and ahead of the amber ones, which more hoops may now miss. If it doesn't fit, it goes last. After each change, the met pins move ahead of the missed.
- So nothing that's done to one pin turns another amber, and nor does a looser tolerance or a wider range of speeds, where a whole slide is one change. Tighter limits or another number of hoops can, and going back by the slider may then leave a different pin missed. Undo puts the ranks back too.
- After a miss, a hoop takes the closest of the speeds that meet the rest. "Closest" adds up the degrees from every pin, met or missed, with each speed judged from its centered start. A tie goes to the slower, and then to clockwise. Another start may give a smaller sum, but it would blur the figures that work for one that still wouldn't.
- A green beat promises that the selected pin would be met there, and a dot that a new pin would be. Those, where a new pin lands and the offered beat all go by the met pins alone, though an amber pin still takes up its beat.
- An offered beat mends its pin and spoils none that's met, and an offered tolerance or range of speeds mends every pin.
- If turning a missed pin by steps of 30°, mirroring it, or both would get it met on its own beat, one such change is offered. It leaves the mirror as it is if it can, then turns as little as it can, and then turns right.
- A missed pin never moves up by itself. If it fits with the met pins just as it is, "Meet it here" ranks it right behind them.
- No offer moves a locked pin to another beat, though one may still turn it, mirror it or deal its arms. You can move it yourself, and it stays locked. Locking changes no rank or motion.
- A moment's order measures how smoothly the hoops line up in one to six arms. It's read from their exact phases, and compared in whole percents. Its figure counts only the arms that hold at least a tenth of the hoops. **These names are estimates, which can miscount the arms of a blurred figure.**
- On a met pin's beat, the figure is the formation's own instead, whatever its deal, turn, mirroring or blur. The sheet goes by that when it chooses frames too, and the order is read as at any other moment.
  - Line, Bar, Three-armed star, Cross, Five-armed star and Snowflake have 1 to 6 straight arms, in that order.
  - Wave has 1 curved arm, and Serpent and Heart have 2.
  - Spiral, Galaxy and Pinwheel have 1, 2 and 3 spiral arms.
- The sheet looks between beats. Of the nine tenths between two neighbors, including 119 and 0, the most orderly, or the earliest of equals, competes with the whole beats if it's more orderly than both. The two gaps beside a met pin are skipped. Pins stay on whole beats, and so does the clock, until a frame between beats is pressed.
- From those moments the sheet takes up to 12 with at least 75% order, and shows each figure once. A tie goes to a beat that has a pin, met or missed, and then to the earlier.
- Then each met pin whose beat has no frame gets one, whatever its order or figure, so the sheet is never empty. A frame on a met pin's beat is marked as pinned, with the formation's name. A missed pin gets neither a frame of its own nor a mark.
- Earlier loops can't be removed from the list under Start from.
- An example, a link or an earlier loop opens only once the loop that it replaces is saved on that list. If a change couldn't be saved, that goes for both the saved loop and the one that shows. An untouched example needs no keeping, and nor does a loop that's on the list already. A refused link is taken off the address, so it has to be followed again.
- Where the browser blocks storage altogether, examples and links always open, and the list lasts until a reload.

### Changing a pin's formation

- The pin keeps its beat, turn, mirroring and lock, and no other pin is altered. It stays selected, and the stage stops on it. This works on a locked pin, and on a full timeline.
- It's a change to that pin, as turning it is: the pin is ranked afresh, the design is saved, an offer is dropped, and one Undo brings back the loop as it was.
- Choosing the formation that the pin has changes nothing, and nor does moving through the list without choosing.
- A dealt pin keeps its deal, with each hoop on the arm that it was dealt, if the new formation has as many arms. That's between Bar, Serpent and Galaxy, and between Pinwheel and the Three-armed star.
- With more arms the deal would leave one empty, and with fewer some hoops would have none. So it comes off, and the page says so. Undo brings it back, but choosing the old formation again doesn't.
- No offer or remedy changes a formation, and picking from the Formations tab always adds a pin.

### Fitting the pins

- A fit moves each unlocked pin by up to three beats either way, even across the loop's end. Pins never share a beat or pass each other.
- Bar, Serpent and Galaxy have two arms, Pinwheel three, Cross four, Snowflake six, and the stars three and five. On these alone, a fit may deal a hoop to its matching place on another arm.
- No arm is ever thin: in a pinned formation of N arms, any 2N neighboring hoops have a place on every arm.
- At each timing, the present arms are kept if they meet every pin. Otherwise all are dealt afresh, from the outermost hoop inward. Of the combinations of arms that a hoop can meet, it takes the one whose arms have waited longest for a hoop, in total. The timing works if every hoop is dealt and no arm is thin.
- **The tie rule:** compare the pins in timeline order, and take the arm that's the fewest arms on from the hoop's usual one. That's counted clockwise, before any mirroring, so the usual arm comes first.
- The deal never goes back on a choice, so **another deal might work where this one fails.**
- The offer is the working timing that moves the fewest beats in total. On a tie, the first pin in timeline order whose moves differ decides: its smaller move wins, and then its backward one. Timeline order is that of the beats before the fit.
- If no timing works, it tries a top speed of 60, and then also each looser tolerance in turn, up to 10°. The slowest speed and the direction stay as they are. If that fails, the page says so, and suggests unlocking or removing pins.
- An offer has one line for each pin that it changes, in timeline order, and then one for each limit that it raises. On a phone the pins' lines are worded more briefly, so that they don't wrap.
- Nothing is changed or saved until Accept, which keeps the ranks, and is one step to undo. Cancel, or any other change, drops the offer or stops the search.
- Only the stage shows an offer. It starts playing, unless the device asks for reduced motion, and pressing a pin stops it on that pin's offered beat. The timeline, the selected pin's verdict, the sheet, the table, the downloads and the link are still those of your design.
- A deal stays with its pin when that's moved, turned or mirrored, and everything goes by the places that it gives. A fresh deal that comes out as the usual arms counts as none. "Usual arms" takes a deal off, as a change to that pin.
- Another number of hoops takes every deal off, and the page says so. A slide that ends on the number it began with keeps them.
- Deals and locks are marked on their pins, and kept in saves and links. A link is refused if a deal doesn't match its formation and hoops, or has a thin arm.

## Known limits

REVIEWS.md has an input for each.

- **A frame with no met pin can have its arms miscounted,** so one figure may be on the sheet twice, under two names.
- **Trying a formation can lose a fit.** A deal that came off doesn't return with the old formation. Undo is the way back, until a reload.
- **A fit can loosen limits that needn't be loosened,** since the deal never goes back on a choice.
- **A fit of eight pins can take a minute,** with only a spinner to show for it.
- **Switching between Rings, Petals and Rows drops an offer,** as any change does.
- **Earlier loops with the same formations have the same name** under Start from, so finding one means opening each.
- **A saved design that can't be read is replaced without a word,** by Music box. Its text is copied to "design.unread" in the browser's storage at the next save.
- **A slide that's cut short by leaving the Motion tab is shown, but isn't saved,** and a reload loses it. It takes a touch screen and a keyboard at once.

## What's proved

- **The loop closes** (motion.stet). A hoop's phase at the end of the loop is its starting phase, and it moves by the same amount at every tick, including where the loop starts over. On each beat it's where the search took it to be.
- **Each hoop takes the slowest speed** (plan.stet). Its speed is in the allowed range. If any allowed speed, from any start, meets every pin, then the hoop meets every pin, no slower allowed speed does, and clockwise wins a tie. Its start is the centered one.
- **Misses go by rank** (plan.stet). A hoop misses a pin only if it couldn't meet it without giving up one that outranks it, and it then takes the closest speed, as defined above. The lowest ranked pin makes no difference to which of the others a hoop meets.
- **A pin that fits is met** (ranking.stet). One that's added or changed is met exactly when every hoop has an allowed motion that meets both it and the other pins that were met. It then goes between those and the missed ones, and otherwise last, and the others keep their order.
- **Meet it here works** (ranking.stet). It's offered just for a missed pin that fits with the met ones. That pin is then met, right behind them, and none of them is spoiled.
- **A met pin stays met** (ranking.stet), when another is added, changed or removed, or the limits are loosened. Ranking the pins alters none of them, and the same ones are met afterward.
- **The misses are exact** (plan.stet). A pin's list has just the hoops that are out of place, each once, with where it is, where it should be and how far apart those are.
- **Pins stay as they were set** (pins.stet). Adding, changing or removing a pin alters no other, and only the ranking above reorders them. A pin is refused just when its beat is taken, the timeline is full, or it was dealt for another number of hoops. The search only reads the pins, which the compiler enforces.
- **Another formation keeps the rest of the pin** (pins.stet, ranking.stet, design.stet). The change is never refused. The pin keeps its beat, turn, mirroring and lock, and no other pin or setting is altered. It keeps its deal if the new formation has as many arms, and otherwise no deal could have left each hoop on its arm.
- **Green means that it fits** (placing.stet). A beat is green just if the timeline would take the pin there and every hoop would then meet it. A formation has a dot just if a new pin of it, mirrored or not but unturned, would be met on some beat, and picking it then gives such a pin.
- **Remedies mend** (remedies.stet). An offered beat, turning or mirroring gets its pin met and spoils no met pin. An offered tolerance or range of speeds gets every pin met. Each is offered whenever one of its kind would work, except that a locked pin is never offered a beat. It's the nearest such beat, the preferred turning or mirroring, the least such tolerance, or the least rise in the top speed. No remedy changes a formation.
- **No arm is thin** (deals.stet, design.stet). In every pin of a design, dealt or not, any 2N neighboring hoops have a place on each of its N arms. For a deal, that's because it's checked whenever one is made or read. Another number of hoops takes the deals off, and changes the pins in no other way.
- **Deals and locks break nothing.** All that's proved here holds for dealt pins too. A pin with no deal asks for its formation's usual places (pins.stet), and locking changes no pin's rank and no hoop's motion (pins.stet, plan.stet).
- **The sheet shows every met pin** (frames.stet), with its formation's name, and marks no other frame. It's never empty, it's in time order, and each frame's order is read from the motions that are played, at that frame's moment. So is its figure, unless it's pinned.
- **A pinned frame never contradicts its formation** (frames.stet). Its figure is that formation's own, on any frame that can be made. That the table of those figures is the one above is only tested.
- **Finding the moments that compete for the sheet** (moments.stet) gives just the whole beats, and the tenths between them that the rules above admit.
- **Choosing among those moments** (frames.stet) gives up to 12, each with at least 75% order and a figure of its own. A moment is passed over only if it has under 75% order, or its figure was chosen at a moment as good, or 12 as good were chosen. The more orderly moment is the better, and a beat with a pin wins a tie.
- **The list of earlier loops only grows** (earlier_loops.stet). Keeping a loop puts it on the list, unless it's an untouched example, and takes no other off. That the list is then saved, or else nothing is opened, is only tested.
- **The animated download keeps time** (svg_files.stet). If a player moves evenly through the 72 steps of each turn, every hoop is at the same angle as on the stage, all through the loop.

### Where the proofs stop

- They're about the functions that work out these answers. That the page passes them the right design, and draws or applies what they return, is only tested.
- They take a formation's places on its arms, and a moment's order and estimated figure, as given. That a dealt pin asks each hoop for the arm that it was dealt is only tested.
- Finding the sheet's moments and choosing among them are proved one at a time. The two lines that join them to the sheet are only tested, so it isn't proved that the finished sheet has the most orderly moments.
- The download's proof stops at angles and the number of turns. Its coordinates, seconds and text are only tested.
- They say nothing if the code crashes or never finishes. Working out the motions, the ranks of a design, the green beats and the remedies is also proved not to crash.

## What's checked at run time

A design from a link or from the browser's storage is checked as it's read, and refused if a number is out of range, it has over 8 pins, two pins share a beat or an id, or a deal doesn't match its formation and hoops or has a thin arm.

Every fit is checked before it's offered (fit.stet), and one that failed would be an error and not an offer. The search isn't proved, but the check is. It passes a fit just if:

- Every pin is met, and keeps its rank, formation, turn, mirroring and lock.
- No locked pin moves, no other moves by over three beats, and none passes another.
- Nothing else changes but the deals, the top speed to 60, and then the tolerance up to 10°.

## What's only tested

- That the search finds a fit when the rules give one, that it's the preferred one, and that the deal follows its rule.
- That Accept applies just the fit that was listed and played, and that any other change drops it.
- That one Undo brings back the loop after a change of formation, and that an offer's lines say what it does.
- The formations' shapes and arms, turning and mirroring, the measure of order, the count of arms and the figures' names.
- That ranking the pins changes no hoop's motion, and that the page ranks them before every change.
- That the earlier moment wins a remaining tie on the sheet.
- Which of the fitting beats a new pin lands on, and that one that fits nowhere lands where the fewest hoops miss it.
- All that the page draws and does: playback, dragging, typed beats, the frames' pictures, undo, saving, links, the downloads, and fitting a screen from 360 px up, with a finger or a mouse.
- The animated SVG cuts each turn into 72 straight steps, so it's a close copy of the motion and not an exact one. A test reads the file back and plays it through a whole loop, at every speed and in every drawing, and it stays within 0.44 of the stage, in a picture 1,000 wide. That test's player is a model of a browser. A real one rounds the time of a turn, so the file restarts every hoop after each loop, and the error can't build up.

As a check on the claims themselves, choice.tests compares a hoop's speed and start with a search of every start at every speed. ranking.tests does the same for whether a pin fits, and frames.tests compares the sheet with a slow model. dealing.tests compares a deal with one that tries every combination of arms, and timings.tests a fit of three pins with one that tries every timing in order.

## The code

It's in site/src. The rules are in motion, limits, search, priority, choice, formations, deals, pins, plan, leeway, ranking, placing, remedies, dealing, timings, fit, order, moments, frames and earlier_loops, and their lemmas in site/src/proofs. The state is in studio, playback, pinning, dragging, fitting and opening, and the views start at app.stet.

The page uses Stet's look, icons, tabs, menus, select, toasts, tooltips, shortcuts, range slider, data table and undo. A pin's own keys aren't in widgets/shortcuts, since they act on whichever pin has the focus. Pins aren't dragged by extra/sortable, which puts rows in order and can't leave one on a beat. The offer is a bar and not a widgets/dialog, since the stage and the timeline have to stay in view and in use. Formation is widgets/menus' select. The browser's own changes at each arrow key, which would take a deal off on the way, and twelve names don't need widgets/combobox.
