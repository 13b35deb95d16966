# By the Time It Arrives

A puzzle about gossip. "One vicar carried two hares" leaves the village well, and you want the Gazette to print "Four geese carried two vicars". Draw the rumor's route along the lanes. The baker doubles every number, the widow swaps who did what to whom, the twins make every animal bigger, and ten more villagers have habits of their own. The journey is drawn as a comic strip as you go.

There are ten tales, a village of the day, and random villages in three sizes. A random village can always be won, and the right villagers in the wrong order can always print a misprint there. Every front page that you print is kept as a back issue, whose comic can be read, printed or sent to a friend as a dare. The browser remembers your wins, your back issues, the sound setting, and each village's line and what was rubbed out of it.

It's written in Stet, in HTML and SVG. Stet's pages are experimental, and this one has only been tried in Chromium.

    stet run --watch    # serves it at http://127.0.0.1:8080
    stet prove          # proves the claims
    stet test           # runs the tests, some of them in Chromium
    stet release        # writes site/dist, to serve at the top of a site

## How to play

- Drag from the well along the lanes, or use the arrow keys. Or tap a corner or a house, and the line runs there without passing anyone else's door.
- Retrace the line, or tap one of its corners, to back up. Backspace undoes a step, R starts over and H gives a hint.
- Redo, or Y, puts back all that you've rubbed out since you last drew a lane.
- The headline's red words are those that the rumor still lacks. The villagers' cards say just what each will do.
- Back issues has each story that you've brought to this village's Gazette, scoop or misprint, and counts how many there are to find. Choose a front page to read or print its comic.
- "Dare a friend", in any comic but the dull fact's, copies a link to the same village with that story as the headline wanted, such as `/?village=tale-3&dare=six-frogs-carried-three-mayors-by-the-pond`.

## The rules, and what's proved

1. **Each doorstep makes its stated change, and leaves the rest of the story alone.** Proved for every villager and story, against the separate statement of their habits in habits.stet, which has its own lists of sizes, ranks, deeds and word pairs. No proof reads English, so what the page says is only tested: all 13 cards and signs are compared word for word with a copy in cast.tests, and every arrow on a card is tried on a story.
2. **A route starts at the well, keeps to the village's lanes, never comes to a corner twice, and stops at the last door.** Proved, and so is that every step within those limits is allowed, either way along a lane. A step only joins neighbors on a grid, so such a route can't cross itself. That a tale's plan is read correctly, and that the lanes on the map are the village's, is only tested.
3. **Each doorstep on the route applies exactly once, in route order.** Proved for the story that's judged, the list of retellings that the comic is drawn from, the list of villagers whose cards are ticked, and the number that each doorstep gets on the map.
4. **Any legal route through the puzzle's village that brings the headline to the last door wins, and no other does.** Proved, comparing stories part by part. So is that any other route that arrives is a misprint, even one that brings the headline through another village, and that a route which hasn't arrived is neither. That different stories never read the same is only tested.
5. **Every headline comes from a real route through its village,** so every puzzle can be won. Proved, and so is that a puzzle keeps the fact and the route that it was made from. That the generator finishes, lays out a sound village and picks a headline that needs several doorsteps is only tested, on generated seeds.
6. **A link keeps giving the same puzzle.** Only tested. edition.tests pins the title, fact, headline and plan of the ten tales, 365 daily villages and 100 random ones of each size. Six links' headlines are checked in the page too. challenge.tests pins the link of every dare in the ten tales and 30 towns, and reads back all those of the tales and six other villages.
7. **The order matters in every village that Random or "Another village" gives.** It's proved that the village which is drawn has the size that was asked for, and a win and a misprint that pass exactly the same villagers. That's because seeds are drawn until a search finds such a pair, so the rule is checked on every draw. That the drawing finishes, that the search overlooks no pair, that the villages vary, and that the buttons open the one that was drawn are only tested. Of each size's million seeds, about 6% of hamlets, 16% of villages and 37% of towns qualify. The wait was only timed by hand.

These are proved as well:

- **A tap** ends the line at the corner that was tapped, or is refused and changes nothing. A tap on the line always cuts it back, and one elsewhere adds no doorstep but the one that was tapped. That it takes the shortest clear way, and is refused only if there's none, is only tested.
- **A step by drag or arrow key** rubs out the last lane if it retraces it, and otherwise is taken just when it's legal. Working out which corner was meant is only tested.
- **A hint** leads on to a winning route, and only a player who has won gets none. It's kept while the player goes back to where it starts, and still leads to that win. That the search always finds one, says "This line can't win" only when that's so, keeps all of the line that it can and heads for the nearest win is only tested.
- **A headline has a red word** just when it says something that the rumor doesn't. Which words are red is only tested.
- **The prompt under the map** announces a scoop just when the player has won. It sends them on to the Gazette only if they have the headline and can still win. Its words, and when each of the other prompts is chosen, are only tested.
- **A saved line** is walked again in full if it's legal, and never gives an illegal route. Saving it, and reading it back for the right village, is only tested.
- **Redo** gives a legal line through the same village, which begins with the line on the map, whatever was saved. That's the line as it was last drawn: rubbing out doesn't change it, and drawing a lane or redoing leaves nothing to redo. A sound save of it is read back in full. Saving it for the right village, the button and its key, clearing a hint or a complaint, and the lack of a fanfare are only tested.
- **Adding a win to the list** marks that village as won, whatever its kind, and changes no other village. A dare's win marks that dare and no village, and a village's marks no dare. That two dares never share a tick, that every win is added and saved, that nothing else is, that the ticks follow the list, and which date is today are only tested.
- **Every back issue** is what a legal route through its village prints, whatever was saved, and no story is filed twice. Filing a finished line puts its story on file, at the end if it's new, and never loses or moves another. An issue's route gives way just to one with fewer lanes for the same story. Of a list of saved routes, each sound one's story is filed, and nothing else is. When a line is filed, saving and reading the routes, sharing them between tabs and dares, and the total are only tested.
- **A dare** has its village's own map and fact, and a headline that its link names, that a legal route there prints, and that isn't the dull fact. Every story but the dull fact gets a link. That a sound link is never taken for a garbled one, that different stories have different links, and that each dare keeps its own line and Redo are only tested.
- **No note is played** unless the browser has just been asked, and allows sound. That proof rests on Stet's experimental model of a page, and the asking itself was only tried by hand.

The tests of taps, hints and prompts try every line that can be drawn in eight small villages, against a plain model. Redo is tried in the page on generated moves, reloads and changes of village.

The proofs are about calls that return, so they don't rule out a panic. Indexes, overflow, and that a puzzle's route reaches the last door are checked at run time wherever they aren't proved. No proof is about what's on the screen, or about which values the page hands to these rules. These are only tested: the wording, the drawn line, houses, numbers and ticks, the pictures' contents, saved wins, the page's two addresses, printing, the fit on a phone and where the cards' commas fall. The art was only looked at, and the sound hasn't been listened to.

## What the owner has decided

- **A random village promises that the order matters,** and that it can be won. That goes for all three sizes in Random, and for "Another village". The page doesn't say which doors are the trap.
- **The order matters** when two legal routes to the Gazette pass exactly the same villagers, and one wins while the other prints a misprint. One such pair is enough. An order that no legal route can walk doesn't count, and nor does a misprint that passes one villager more or fewer.
- A random hamlet has 4 gossips and needs at least 3 doorsteps, a village has 6 and needs 4, and a town has 8 and needs 6. The tales and the Daily make no promise about order.
- On a villager's card, a comma stays with the word before it.
- **Redo puts back the whole line,** as it stood just after the player last drew a lane in that village, whatever mix of Start over, taps, Undo and retracing took it off. It clears a hint or a complaint.
- **Drawing a lane leaves nothing to redo,** even if it's the lane that was just rubbed out. Redo is then disabled, and Y does nothing. A refused move, a hint, a reload or a visit to another village loses nothing.
- **Redo only ever gives a legal line through this village, which begins with the line on the map,** even if what was saved has been damaged.
- **A winning line that's put back is a win,** but plays no fanfare, and its comic doesn't open by itself.
- **A village has a tick beside its title just when this browser has won it,** whatever its line is now. The Daily button has one just when the village for the player's own date has been won, and loses it within a minute of midnight.
- **A story is filed as a back issue whenever the line on the map ends at the Gazette,** scoop or misprint, even if the line was saved or redone. A drag that only brushes the Gazette files nothing.
- **Each story is filed once, in the order first found, and no play loses it.** It keeps the player's route with the fewest lanes, and on a tie the earlier one. Reading back issues changes no line, Redo or hint.
- **Every back issue and every dared headline is what a legal route through that village prints,** whatever was saved or put in the link. A damaged issue is dropped, and the sound ones stay.
- Back issues outlast a reload, and two tabs keep each other's finds. A browser that can't save collects them while the village is open.
- **A dare's link depends only on the village and the story, and keeps giving the same dare.** The village's own headline has the village's own link. The dull fact is counted and filed, but can't be a dare.
- **Each dare has its own line, Redo and tick,** and changes none of the village's. A village and its dares share their back issues, but a story on file wins nothing.
- A dare that's unreadable, is the dull fact or can't be printed there opens the village's own puzzle, with a notice.
- /index.html gives the same game as /, and honors `?village=`.
- Touching your own line counts as crossing it.
- A house that no finished route can pass is a fair decoy. `village-33` has one, as do about 3% of villages and 1% of towns. They can all be won.

## Where the brief was silent

- The twins turn a whale into a mega-whale, so there's always a bigger animal. The butler stops at king and the matchmaker at marriage, as their cards say.
- The widow swaps the two parties whole, with their numbers, hats and drink.
- The wrong story still gets its comic, stamped as a misprint, and you can back up from there.
- A village keeps one line. If it's open in two tabs, each has its own line and its own Redo, and those of the later move are kept.
- A saved line that has nothing to redo saved with it counts as just drawn. A damaged one is kept as far as it's legal, and so is a damaged Redo.
- Random passes over the villages where the order doesn't matter, but their links still open them, with their lines, ticks and back issues. So an old or hand-typed link makes no promise about order, and nor does a dare.
- A link that dares the village's own headline is just that village's puzzle, with no notice. A dare whose village is missing or garbled isn't played in another.
- While a dare is open, no tale is marked as the current one, and its number leads to the tale's own puzzle.
- Escape in a back issue's comic goes back to the list. A winning comic waits until the back issues are closed.
- Back issues that can't be saved pass between a village and its dares, and are saved with the next finished line if there's room by then. The page says when they can't be.

## The code

It's all in site/src, with each file's tests and styles beside it. model.tests has the plain model, and dares.tests plays dares in the page. A proof that took a long search is saved in proofs/, at the top.

| | |
|-|-|
| The rules | story, villagers, habits, village, route, trail, puzzle, archive |
| Puzzles to play | tales, generator, search, edition, challenge |
| Words, gestures and geometry | wording, prompts, moves, keys, chart |
| The page | app, masthead, game, map, tools, cast, comic, gazette, finale, back_issues, help, progress, filing, sound, speaker |
| The drawings | art/ |

Of Stet's parts, it uses the look, icons, dialog, menus, toasts, tooltips and shortcuts. It leaves out extra/undo, since a route is its own history, and Redo puts back a whole saved line and not one step; extra/zoomable, since a drag on the map has to draw and not pan; and widgets/tabs, since each tale is a link with an address of its own, and the arrow keys are for walking. Back issues are saved through `Storage` and not a slot, since a slot that has failed to save stops hearing other tabs.
