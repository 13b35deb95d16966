# By the Time It Arrives

A puzzle about gossip. "One vicar carried two hares" leaves the village well, and you want the Gazette to print "Four geese carried two vicars". Draw the rumor's route along the lanes. The baker doubles every number, the widow swaps who did what to whom, the twins make every animal bigger, and ten more villagers have habits of their own. The journey is drawn as a comic strip as you go.

There are ten tales, a village of the day, and random villages in three sizes. A random village can always be won, and the right villagers in the wrong order can always print a misprint there. Every front page that you print is kept as a back issue, whose comic can be read, printed or sent to a friend as a dare. The browser remembers your wins, your back issues, the sound setting, and each village's line and what was rubbed out of it.

It's written in Stet, in HTML and SVG. Stet's pages are experimental, and this one has only been tried in Chromium.

    stet run --watch    # serves it at http://127.0.0.1:8080
    stet prove          # proves the claims
    stet test           # runs the tests, some of them in Chromium
    stet release        # writes site/dist, to serve at the top of a site

## How to play

- Drag from the well along the lanes, or use the arrow keys. Or tap a corner or a house, and the line runs there without passing anyone else's door.
- Retrace the line, or tap one of its corners, to back up. Backspace undoes a step, R starts over and H gives a hint.
- Redo, or Y, puts back all that you've rubbed out since you last drew a lane.
- The headline's red words are those that the rumor still lacks. The villagers' cards say just what each will do.
- Back issues has each story that you've brought to this village's Gazette, scoop or misprint, and counts how many there are to find. Choose a front page to read or print its comic.
- "Dare a friend", in any comic but the dull fact's, copies a link to the same village with that story as the headline wanted, such as `/?village=tale-3&dare=six-frogs-carried-three-mayors-by-the-pond`.

## The rules, and what's proved

The proofs are about the rules, and not about the page that uses them. So for everything below, these are only tested:

- **What's shown:** the wording, the drawn lanes, line, houses, numbers and ticks, the pictures' contents, printing, the fit on a phone, where the cards' commas fall, and that the map and its buttons keep still. That the scroll bar doesn't move them was only tried by hand.
- **The controls:** that each button, key, gesture and address hands the right values to the right rule. The notice in a browser that refuses to copy a dare was only tried by hand.
- **Saving:** that lines, Redo, wins and back issues are saved, read back for the right village or dare, and shared between tabs, that damaged text loses no more than it has to, and that the page says when a win can't be saved.

Nor do the proofs rule out a panic. Indexes and overflow are checked at run time wherever they aren't proved. The art was only looked at, and the sound hasn't been listened to.

1. **Each doorstep makes its stated change, and leaves the rest of the story alone.** Proved for every villager and story, against a separate statement of their habits in habits.stet. That the cards say the same is only tested: all 13 cards and signs are compared word for word with a copy in cast.tests, and every arrow on a card is tried on a story.
2. **A route starts at the well, keeps to the village's lanes, never comes to a corner twice, and stops at the last door.** Proved, and so is that every step within those limits is allowed. A step only joins neighbors on a grid, so such a route can't cross itself. That a tale's plan is read correctly is only tested.
3. **Each doorstep on the route applies exactly once, in route order.** Proved for the story that's judged, the retellings in the comic, the villagers whose cards are ticked, and the number that each doorstep gets on the map.
4. **Any legal route through the village that brings the headline to the last door wins, and no other does.** Proved, and so is that any other route is a misprint if it has arrived, and neither if it hasn't. Stories are compared part by part. That different stories never read the same is only tested.
5. **Every headline comes from a real route through its village,** so every puzzle can be won. It's proved that the headline is what the puzzle's own route makes of its fact. That this route reaches the last door is checked whenever a puzzle is made. That the generator finishes, and lays out a sound village, is only tested.
6. **A link keeps giving the same puzzle.** Only tested. edition.tests pins the ten tales, 365 daily villages and 100 random ones of each size. challenge.tests pins the link of every dare in the ten tales and 30 towns, and reads back all those of the tales and six other villages.
7. **The order matters in every village that Random or "Another village" gives.** The rule is checked on every draw: villages are drawn until a search finds a win and a misprint that pass exactly the same villagers. It's proved that the village which is chosen really has such a pair, and is labeled with the size that was asked for. That it has that size's map and gossips, and needs enough doorsteps, is only tested. So is that the drawing finishes, that the search overlooks no pair, and that the villages vary. The wait was only timed by hand. About 6% of hamlets, 16% of villages and 37% of towns qualify, out of a million seeds each.

These are proved as well, except where they say otherwise:

- **A tap** ends the line at the corner that was tapped, or is refused and changes nothing. A tap on the line always cuts it back, and one elsewhere adds no doorstep but the one that was tapped. The choice of way is only tested: it's the shortest clear one that leaves the Gazette within reach, or failing that the shortest clear one, and a tap is refused only if there's none.
- **A step by drag or arrow key** rubs out the last lane if it retraces it, and otherwise is taken just when it's legal.
- **A hint** leads on to a winning route, and only a player who has won gets none. It stays good while the player goes back to where it starts. It's only tested that the search always finds one, says "This line can't win" only when that's so, keeps all of the line that it can, and heads for the nearest win.
- **A headline has a red word** just when it says something that the rumor doesn't. Which words are red is only tested.
- **The prompt under the map** announces a scoop just when the player has won. It sends them on to the Gazette only if they have the headline and can still win. When each of the other prompts is chosen is only tested.
- **A saved line** is put back just as far as it's legal, so in full if all of it is, and never gives an illegal route. Finding its first unreadable corner is only tested.
- **Redo** gives the line as it was last drawn. Whatever was saved, that's a legal line through the same village, and begins with the line on the map. Rubbing out doesn't change it, and drawing a lane or redoing leaves nothing to redo. A save of it is put back just as far as it's legal, if that much begins with the line on the map. That Redo clears a hint or a complaint, and plays no fanfare, is only tested.
- **Adding a win to the list** marks that village or dare as won, and loses no earlier win. A village's win marks nothing else, and a dare's marks no village. Joining two lists of wins loses none, and makes none up. It's only tested that two dares never share a tick, that every win is added and nothing else is, and which date is today.
- **Every back issue** is what a legal route through its village prints, whatever was saved, and no story is filed twice. A new story is filed at the end, and no other is lost or moved. An issue's route is replaced just when one with fewer lanes prints the same story. Of the saved routes that can be read, all the legal, finished ones have their stories filed, and no others do. When a line is filed, and how many stories there are to find, are only tested.
- **A dare** has its village's own map and fact. Its headline is the one that its link names, can be printed by a legal route there, and isn't the dull fact. Every story but the dull fact gets a link. That this link opens a dare for that very story, and that different stories have different links, is only tested.
- **No note is played** unless the browser has just been asked, and allows sound. That proof rests on Stet's experimental model of a page, and the asking itself was only tried by hand. That the Sound button silences the game is only tested.

The tests of taps, hints and prompts try every line that can be drawn in eight small villages, against a plain model. Redo is tried in the page on generated moves, reloads and changes of village. Wins are tried in two tabs against a plain model, as the storage fills and empties. The map and its buttons are measured at each key of a game that wins, backs up, redoes and misprints, in nine windows and at random scroll positions.

## What the owner has decided

- **A random village promises that the order matters,** and that it can be won. That goes for all three sizes in Random, and for "Another village". The page doesn't say which doors are the trap.
- **The order matters** when two legal routes to the Gazette pass exactly the same villagers, and one wins while the other prints a misprint. One such pair is enough. An order that no legal route can walk doesn't count, and nor does a misprint that passes one villager more or fewer.
- A random hamlet has 4 gossips and needs at least 3 doorsteps, a village has 6 and needs 4, and a town has 8 and needs 6. The tales and the Daily make no promise about order.
- **Nothing that's done to the line moves the map, Undo, Redo or Start over,** however the page is scrolled, and whether or not the line wins.
- On a villager's card, a comma stays with the word before it.
- **Redo puts back the whole line,** as it stood just after the player last drew a lane in that village, whatever mix of Start over, taps, Undo and retracing took it off. It clears a hint or a complaint.
- **Drawing a lane leaves nothing to redo,** even if it's the lane that was just rubbed out. Redo is then disabled, and Y does nothing. A refused move, a hint, a reload or a visit to another village loses nothing.
- **Redo only ever gives a legal line through this village, which begins with the line on the map,** even if what was saved has been damaged.
- **A winning line that's put back is a win,** but plays no fanfare, and its comic doesn't open by itself.
- **A village has a tick beside its title just when this browser has won it,** whatever its line is now. The Daily button has one just when the village for the player's own date has been won, and loses it within a minute of midnight.
- **A win is saved, or the page says that it wasn't,** in a village or a dare. No other tab or earlier failure loses it. One that couldn't be saved keeps its tick while its tab is open, and is saved with that tab's next win, if there's room by then.
- **A damaged entry among the saved wins is dropped alone,** with no notice.
- **A damaged line, or a damaged Redo, is kept up to the corner before the first that's unreadable or illegal,** and no further. A save that can't be read as a list at all counts as empty, for lines and for wins.
- **A story is filed as a back issue whenever the line on the map ends at the Gazette,** scoop or misprint, even if the line was saved or redone. A drag that only brushes the Gazette files nothing.
- **Each story is filed once, in the order first found, and no play loses it.** It keeps the player's route with the fewest lanes, and on a tie the earlier one. Reading back issues changes no line, Redo or hint.
- **Every back issue and every dared headline is what a legal route through that village prints,** whatever was saved or put in the link. A damaged issue is dropped, and the sound ones stay.
- Back issues outlast a reload, and two tabs keep each other's finds. A browser that can't save collects them while the village is open.
- **A dare's link depends only on the village and the story, and keeps giving the same dare.** The village's own headline has the village's own link. The dull fact is counted and filed, but can't be a dare.
- **Each dare has its own line, Redo and tick,** and changes none of the village's. A village and its dares share their back issues, but a story on file wins nothing.
- A dare that's unreadable, is the dull fact or can't be printed there opens the village's own puzzle, with a notice.
- Old links to random villages make no promise about order, and Random needs no limit on its draws.
- The letter keys go by the letter that's typed, and the buttons serve on a keyboard that lacks it.
- /index.html gives the same game as /, and honors `?village=`.
- Touching your own line counts as crossing it.
- A house that no finished route can pass is a fair decoy. `village-33` has one, as do about 3% of villages and 1% of towns. They can all be won.

## Where the brief was silent

- The twins turn a whale into a mega-whale, so there's always a bigger animal. The butler stops at king and the matchmaker at marriage, as their cards say.
- The widow swaps the two parties whole, with their numbers, hats and drink.
- The wrong story still gets its comic, stamped as a misprint, and you can back up from there.
- If the strip gets shorter on a scrolled page, blank paper is left below it, until the player scrolls back and moves again.
- A village keeps one line. If it's open in two tabs, each has its own line and its own Redo, and those of the later move are kept.
- A saved line that has nothing to redo saved with it counts as just drawn.
- Random passes over the villages where the order doesn't matter, but their links still open them, with their lines, ticks and back issues. So a hand-typed link makes no promise about order either, and nor does a dare.
- A link that dares the village's own headline is just that village's puzzle, with no notice. A dare whose village is missing or garbled isn't played in another.
- While a dare is open, no tale is marked as the current one, and its number leads to the tale's own puzzle.
- Escape in a back issue's comic goes back to the list. A winning comic waits until the back issues are closed.
- A line or a list of wins whose text isn't JSON, such as one that's cut short, can't be read as a list at all.
- The warning that a win couldn't be saved stays until it's dismissed, or that tab saves its wins. Clearing the site's data clears the saved ticks, even in an open tab.
- Back issues that can't be saved pass between a village and its dares, and are saved with the next finished line if there's room by then. The page says when they can't be.

## The code

It's all in site/src, with each file's tests and styles beside it. model.tests has the plain model. In the page, dares.tests plays dares, wins.tests saves wins, and stillness.tests measures what has to keep still. A proof that took a long search is saved in proofs/, at the top.

| | |
|-|-|
| The rules | story, villagers, habits, village, route, trail, puzzle, archive |
| Puzzles to play | tales, generator, search, edition, challenge |
| Words, gestures and geometry | wording, prompts, moves, keys, chart |
| The page | app, masthead, game, map, tools, cast, comic, gazette, finale, back_issues, help, progress, filing, sound, speaker |
| The drawings | art/ |

Of Stet's parts, it uses the look, icons, dialog, menus, toasts, tooltips and shortcuts. It leaves out extra/undo, since a route is its own history, and Redo puts back a whole saved line and not one step; extra/zoomable, since a drag on the map has to draw and not pan; and widgets/tabs, since each tale is a link with an address of its own, and the arrow keys are for walking. Wins and back issues are saved through `Storage` and not a slot, since a slot that has failed to save stops hearing other tabs.
