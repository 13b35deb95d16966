# Reviews

## 2027-01-08, at fb46d69

One bug was found, in saving wins. None was found in the rules, the random villages or the cards' commas.

### What was tried

The released site was played in Chromium, and compared with a separate solver that reads the map from the page.

- **Random:** 100 villages of each size, 60 more from "Another village", and one after the Daily. Each had a win and a misprint past the same villagers. The 300 were all different, had the right number of gossips, needed enough doorsteps, and opened within 0.25 s. The order matters in just tales 3, 5, 7, 8, 9 and 10.
- **Play:** 1,200 random keys, taps, hints, Undos, Redos and reloads in eight villages, and a dare copied from each and won. Also a double click on "Another village", Back, keys in menus and comics, and printing with How to play open behind the comic.
- **Phones:** commas in tales 9 and 10 from 280 to 1,920 px, taps, a drag, and stories of 70 characters at 320 px.
- **Links and saving:** garbled links, the largest seeds and dates, far time zones, two tabs, a frozen tab, damaged saves and full storage.

### Bug: after one failed save and a win in another tab, later wins are lost with no warning

It's rare, since the browser's storage has to have been full once.

1. Open tale 5 in tabs A and B, in a wide window. Fill the site's storage from the console:
   `{ let n = 1 << 22, i = 0; while (n >= 1) try { localStorage["f" + i++] = "x".repeat(n) } catch { n >>= 1 } }`
2. In A, win tale 3. The page rightly says that it couldn't save. Dismiss the notice.
3. Make room again:
   `Object.keys(localStorage).filter(k => k[0] == "f").forEach(k => localStorage.removeItem(k))`
4. In B, win tale 2.
5. In A, without reloading, go to tale 1 by its number, win it, and press Start over. Then win tale 4.
6. In A, load `/?village=tale-5` afresh.

**The right answer:** tales 1, 2 and 4 are ticked, since all three were won while there was room. README.md says that a village has a tick "just when this browser has won it, whatever its line is now". If a win can't be saved, the page should say so, as it did in step 2.

**What it did:** in step 5, A ticked 1, 3 and 4 but not 2, and showed no warning. It saved their lines and back issues, but neither win. After step 6, only tale 2 was ticked. Tale 4's tick came back on opening it, since its winning line was still there, but tale 1's didn't. Without step 4, all of A's wins are saved, even tale 3's.

### For the owner to decide

- **One damaged entry in the list of wins loses every tick, with no notice.** With `progress` set by hand to `{"won":["tale-1",5,"tale-2"]}`, both wins were dropped. The old text is kept under `progress.unread`, but the page never offers it back. Damaged back issues are dropped one at a time. Should wins be?
- **A link to a random village makes no promise about order,** as README.md says. The order doesn't matter in `hamlet-0`, `hamlet-3` or `village-424242`, so a village that was bookmarked before the change may have no trap. That's the price of links that never change.
- **Nothing limits how many seeds Random draws.** With the processor slowed four times, 120 villages opened in about 0.4 s each, and 0.7 s at worst. A slower phone could pass the ticket's one second, with no sign that the page is working.

## 2027-01-08, a second look, at b40feaa

Two bugs were found, both where the page moves under the pointer. The code hasn't changed since the review above, so its bug is still open.

### What was tried

The released site was played in Chromium, with real mouse, touch and key events.

- **Dares and drags:** 118 dares from the ten tales, each dragged along a route that a separate solver chose, half by mouse and half by finger. Each was won and ticked, and had the right headline and head count. All ten tales count their stories rightly.
- **Pointing:** clicks and taps on a scrolled page, the same button pressed again, taps on houses at 320 to 390 px, and a phone that's turned during a drag.
- **Keys:** Tab and Enter, Caps Lock, Ctrl, Alt and Meta, and keys after the focused button is disabled.
- **The browser:** blocked storage, storage cleared by another tab, Back with a comic open, a return from the back/forward cache, a dare copied over plain HTTP, dark mode, forced colors, a phone on its side, and the 11 panels of tale 10 printed on two pages.

### Bug: on a scrolled page, a click on the line draws lanes that nobody chose, and loses Redo

1. Open tale 7 afresh, in a window of 1400 × 900.
2. Press right four times, then up, left, left, up, left, left, up, right, right, right, down, right. The line is one lane short of a win.
3. Scroll to the bottom, to read the strip. The map's bottom row is still in view.
4. Click the Hermit's face, to back up to him. Let the mouse move by one pixel while its button is down, as a hand often does.

**The right answer:** the line ends at the Hermit, the rumor is "One mayor kissed two hogs behind the barn", and Redo puts back all 16 lanes. README.md says that a tap "ends the line at the corner that was tapped", and that Redo puts back the whole line, "whatever mix of Start over, taps, Undo and retracing took it off".

**What it did:** the page jumped by 295 px, and the line ran on from the Hermit through corner C3 to the Widow. The rumor became "Two hogs kissed one mayor behind the barn". Redo was disabled, and the old line was gone for good, even after a reload.

It also happened at 1920 × 950, with clicks on the well in tales 5, 7 and 10, and with a finger that slid 2 px on tablets of 820 × 1100 and 1180 × 820. With a pointer that's quite still, the page jumps but the line and Redo are right. It didn't happen on an unscrolled page, or in one try on a phone.

### Small bug: after a win, a second click on Undo can press Redo

1. Win tale 3 in a window of 1400 × 900, and close the comic.
2. Click Undo about 20 px to the right of its middle. Click three more times without moving the mouse.

**The right answer:** four lanes are rubbed out.

**What it did:** the buttons slid 42 px to the left after the first click, so the second pressed Redo, which slid them back. The line went 10, 11, 10 and 11 lanes, and ended as the win that it began as. A second click on Undo's very middle hit nothing. Nothing is lost, and at 320 to 390 px Undo stayed under the finger.

### For the owner to decide

- **A saved line with one unreadable corner is dropped whole.** With `route-tale-3` set by hand to `[{"column":0,"row":0},{"column":0,"row":1},{"column":0}]`, the line began again at the well. README.md says that a damaged line "is kept as far as it's legal", which held for a corner that could be read but was far off the map. Should the sound start be kept here too?
- **The letter keys may not work on a keyboard that isn't Latin.** The R key of a Russian layout didn't start over. The buttons still serve.
