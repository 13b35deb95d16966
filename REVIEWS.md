# Reviews

## 2027-01-08, at fb46d69

One bug was found, in saving wins. None was found in the rules, the random villages or the cards' commas.

### What was tried

The released site was played in Chromium, and compared with a separate solver that reads the map from the page.

- **Random:** 100 villages of each size, 60 more from "Another village", and one after the Daily. Each had a win and a misprint past the same villagers. The 300 were all different, had the right number of gossips, needed enough doorsteps, and opened within 0.25 s. The order matters in just tales 3, 5, 7, 8, 9 and 10.
- **Play:** 1,200 random keys, taps, hints, Undos, Redos and reloads in eight villages, and a dare copied from each and won. Also a double click on "Another village", Back, keys in menus and comics, and printing with How to play open behind the comic.
- **Phones:** commas in tales 9 and 10 from 280 to 1,920 px, taps, a drag, and stories of 70 characters at 320 px.
- **Links and saving:** garbled links, the largest seeds and dates, far time zones, two tabs, a frozen tab, damaged saves and full storage.

### Bug: after one failed save and a win in another tab, later wins are lost with no warning

It's rare, since the browser's storage has to have been full once.

1. Open tale 5 in tabs A and B, in a wide window. Fill the site's storage from the console:
   `{ let n = 1 << 22, i = 0; while (n >= 1) try { localStorage["f" + i++] = "x".repeat(n) } catch { n >>= 1 } }`
2. In A, win tale 3. The page rightly says that it couldn't save. Dismiss the notice.
3. Make room again:
   `Object.keys(localStorage).filter(k => k[0] == "f").forEach(k => localStorage.removeItem(k))`
4. In B, win tale 2.
5. In A, without reloading, go to tale 1 by its number, win it, and press Start over. Then win tale 4.
6. In A, load `/?village=tale-5` afresh.

**The right answer:** tales 1, 2 and 4 are ticked, since all three were won while there was room. README.md says that a village has a tick "just when this browser has won it, whatever its line is now". If a win can't be saved, the page should say so, as it did in step 2.

**What it did:** in step 5, A ticked 1, 3 and 4 but not 2, and showed no warning. It saved their lines and back issues, but neither win. After step 6, only tale 2 was ticked. Tale 4's tick came back on opening it, since its winning line was still there, but tale 1's didn't. Without step 4, all of A's wins are saved, even tale 3's.

### For the owner to decide

- **One damaged entry in the list of wins loses every tick, with no notice.** With `progress` set by hand to `{"won":["tale-1",5,"tale-2"]}`, both wins were dropped. The old text is kept under `progress.unread`, but the page never offers it back. Damaged back issues are dropped one at a time. Should wins be?
- **A link to a random village makes no promise about order,** as README.md says. The order doesn't matter in `hamlet-0`, `hamlet-3` or `village-424242`, so a village that was bookmarked before the change may have no trap. That's the price of links that never change.
- **Nothing limits how many seeds Random draws.** With the processor slowed four times, 120 villages opened in about 0.4 s each, and 0.7 s at worst. A slower phone could pass the ticket's one second, with no sign that the page is working.
