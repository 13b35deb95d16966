# By the Time It Arrives

This is a puzzle about gossip, for people who like wordplay. A dull fact leaves the village well, and you want the Gazette to print it as a wild headline. Every villager mishears in one predictable way, so you draw the rumor's route past the right doors in the right order. The journey is drawn as a comic strip as you go.

The game is a web page of HTML and SVG, written in Stet, and it has no server. Stet's pages are experimental, and this one has only been tried in Chromium.

    stet run --watch    # serves the game at http://127.0.0.1:8080
    stet prove          # proves the claims
    stet test           # runs the tests, some of them in Chromium
    stet release        # writes site/dist, to serve at the top of a site

## A first game

Open http://127.0.0.1:8080/?village=tale-1. The rumor starts as "One vicar carried two hares at the market", and the headline that you want is "Four geese carried two vicars at the market". Its red words are those that the rumor still lacks.

1. Click the Baker's face on the map. He doubles every number, so the rumor becomes "Two vicars carried four hares at the market".
2. Click the Widow's face. She swaps who did what to whom, which gives "Four hares carried two vicars at the market".
3. Click the Twins' faces. They make every animal bigger, which gives "Four geese carried two vicars at the market".
4. Click the Gazette. It prints your headline, the tale gets a tick, and your comic opens. "Next tale" leads on from there.

## The rules

**A rule in bold must always hold,** whatever else is changed. The others say how the game works today.

Each topic ends with what's proved of it, and whatever isn't called proved is at best tested.

### Routes and winning

- **A route starts at the well, keeps to the lanes, never touches or crosses itself, and stops at the Gazette.**
- **Each doorstep on the route makes its stated change exactly once, in route order, and leaves the rest of the story alone.** The 13 villagers' cards state their changes. The Twins turn a whale into a mega-whale, so there's always a bigger animal. The Widow swaps the two parties whole, with their numbers, hats and drink.
- **Any legal route that brings the headline to the Gazette wins, and no other does.** Any other story that arrives gets its strip stamped as a misprint, and you can back up from there.
- **Every headline comes from a real route through its village,** so every puzzle can be won.

The four bold rules are proved, and so is that every legal step is allowed. That a puzzle's own route reaches the Gazette is checked whenever a puzzle is made. It's only tested that the cards say what the villagers do, and that different stories never read the same.

### Drawing the line

- Drag along the lanes, or use the arrow keys. Retracing the last lane rubs it out.
- A tap or a click on the line cuts it back to there. One on another corner or a house runs the line there without passing anyone else's door. It takes the shortest clear way that leaves the Gazette within reach, or failing that the shortest clear way, and is refused if there's none.
- Backspace undoes a step, R starts over, Y redoes and H gives a hint. Each has a button too, and the letter keys go by the letter that's typed.
- A hint keeps as much of your line as can still win, and points toward the nearest win. It stays while you go back to where it starts.

It's proved that a step by drag or key rubs out the lane that it retraces, and is otherwise taken just when it's legal. It's proved that a tap ends the line at its corner and adds no other doorstep, or else is refused and changes nothing, and that a tap on the line is never refused. It's proved that a hint leads on to a win, stays good while you go back to it, and is withheld only from a winner. Which way a tap takes, and that the best hint is always found, are only tested.

### Redo

- **Redo puts back the whole line, as it stood just after you last drew a lane in that village,** however it was rubbed out. It clears a hint or a complaint.
- **Drawing a lane leaves nothing to redo,** even if it's the lane that was just rubbed out. Redo is then disabled. A refused move, a hint, a reload or a visit to another village loses nothing.
- **Redo only ever gives a legal line through this village, which begins with the line on the map,** whatever was saved.

It's proved that Redo gives the line as last drawn, that rubbing out doesn't change that line, and that drawing a lane leaves nothing to redo. The third rule is proved too.

### Villages

- There are ten tales, a Daily village for your own date, and random villages in three sizes. A hamlet has 4 gossips and needs at least 3 doorsteps to win, a village has 6 and needs 4, and a town has 8 and needs 6. A house may be a decoy that no finished route can pass.
- **A link keeps giving the same puzzle.** /index.html gives the same game as /. With no village named, the page opens the first tale that you haven't won, or tale 1 if you've won them all. A garbled link does the same, with a notice.
- "Next tale" goes by number, and after tale 10 to the first that you haven't won.
- **The order matters in every village that Random or "Another village" gives.** That means that two legal routes to the Gazette pass exactly the same villagers, and one wins while the other misprints. The page doesn't say which doors are the trap. The tales, the Daily, dares, and old or hand-typed links make no such promise.

The rule about order is checked on every draw, since villages are drawn until a search finds such a pair. It's proved that the chosen village really has one, and is labeled with the size that was asked for. It's only tested that a village is always found, that villages are sound, varied and of the right size, and that links stay the same.

### Wins

- **A village has a tick just when this browser has won it,** whatever its line is now. The Daily button has one just when today's village has been won, and loses it within a minute of midnight.
- **A winning line that's put back, by Redo or from a save, is a win,** but it plays no fanfare and its comic doesn't open by itself. A drag wins only when it's let go.
- **A win, in a village or a dare, is saved, or the page says that it wasn't.** No other tab or earlier failure loses it. An unsaved win keeps its tick while its tab is open, and is saved with that tab's next win if there's room by then. The warning stays until the win is saved or the warning is dismissed.

It's proved that adding a win to the list marks that village or dare and loses no earlier win, that a village's win marks nothing else, and that a dare's marks no village. It's also proved that joining two lists loses no win and makes none up. That every win is added to the list, and nothing else is, is only tested.

### Back issues

- **A story is filed as a back issue whenever the line ends at the Gazette,** be it a scoop, a misprint or the dull fact, and even if the line was put back. A drag that only brushes the Gazette files nothing.
- **Each story is filed once, in the order first found, and no play loses it.** It keeps your route with the fewest lanes, or the earlier one on a tie.
- **Every back issue is what a legal route through its village prints,** whatever was saved.
- The "Back issues" button counts the stories that there are to find, and lists yours. Choose one to read or print its comic, and press Escape to go back to the list. Reading changes no line, Redo or hint, and a winning comic waits until the list is closed.

The second and third rules are proved for the list itself. It's also proved that every readable saved route has its story filed if it's legal and finished, and that no other does. When a line is filed, and how many stories there are, are only tested.

### Dares

- "Dare a friend", in any comic but the dull fact's, copies a link to the same village with that story as the headline, such as `/?village=tale-3&dare=six-frogs-carried-three-mayors-by-the-pond`. If the browser won't copy it, a notice shows the link until it's dismissed.
- **A dare's link depends only on the village and the story, and keeps giving the same dare.** A dare of the village's own headline is just the village's link and puzzle.
- **Every dared headline is what a legal route through that village prints.** A dare that's unreadable, is the dull fact or can't be printed there opens the village's own puzzle, with a notice. One whose village is missing or garbled isn't played in another.
- **Each dare has its own line, Redo and tick,** and changes none of the village's. A village and its dares share their back issues, even unsaved ones, but a story on file wins nothing.
- While a dare is open, no tale is marked as the current one, and its number leads to the tale's own puzzle.

It's proved that a dare has its village's map and fact, that its headline is the one that its link names, can be printed there and isn't the dull fact, and that every other story gets a link. It's only tested that this link opens that very story, and that two dares never share a link or a tick.

### Saving

- The browser remembers your wins, the sound setting, and each village's line, Redo and back issues. If it can't save a line or back issues, the page says so and the game goes on. Unsaved back issues last while the village is open, and are saved with the next finished line if there's room by then.
- Two tabs keep each other's back issues. In one village, each has its own line and Redo, and those of the later move are saved. A line that has no Redo saved with it counts as just drawn.
- Clearing the site's data takes the saved ticks from an open tab at once, but that tab keeps its back issues until it's reloaded.
- **A damaged line or Redo is kept up to the corner before the first that's unreadable or illegal,** and no further.
- **A damaged win or back issue is dropped alone,** with no notice.
- A line, a Redo or a list of wins that can't be read as a list at all, such as one that's cut short, counts as empty. A save of back issues that's cut short keeps every route that's still whole.

It's proved that a line which has been read is put back just as far as it's legal, and so is a Redo, if that much begins with the line. Reading the text, and all else about saving, is only tested.

### The screen and the sound

- **Nothing that's done to the line moves the map, Undo, Redo or Start over,** however the page is scrolled. So if the strip shrinks on a scrolled page, blank paper is left below it until you scroll back and move again.
- On a villager's card, a comma stays with the word before it.
- Each doorstep mutters, and a win has a fanfare, unless the Sound button is off. No note is played until the browser allows sound.

It's proved that the headline has a red word just when it says something that the rumor doesn't, though which words are red is only tested. It's proved that the prompt under the map announces a scoop just when you've won, and sends you on to the Gazette only if you have the headline and can still win. It's proved that a note is played only after the browser has just allowed it, which rests on Stet's experimental model of a page.

## How it's checked

The proofs are about the rules, and not about the page that uses them. So what the page shows and prints is only tested, and so is that each button, key, gesture and address hands the right values to the right rule. Nor do the proofs rule out a panic, since indexes and overflow are checked at run time wherever they aren't proved.

Taps, hints and prompts are tested on every line that can be drawn in eight small villages, against a plain model. The page is tested on generated moves, in two tabs as the storage fills and empties, and in nine windows at random scroll positions.

Four things were only tried by hand: the notice in a browser that refuses to copy, which a test can't stage; asking the browser whether it allows sound; the wait for a random village; and that the scroll bar doesn't move the map. The art was only looked at, and the sound hasn't been listened to.

## The code

The code is in site/src, with each file's styles and tests beside it. A proof that took a long search is kept in proofs/, and saved/ records the types that players' browsers hold.

| Part | Files |
|-|-|
| The rules | story, villagers, village, route, trail, puzzle, archive, progress |
| Puzzles to play | tales, generator, search, edition, challenge |
| Words, gestures and geometry | wording, prompts, moves, keys, chart |
| The page and its play | app, masthead, visits, game, gameplay, map, tools, cast, help, page_hold, sound, speaker |
| Comics and front pages | strip, gazette, comic, finale, back_issues |
| Saving | saved_trail, wins, filing, shared_save, salvage |
| The drawings | art/ |

Start with game.stet, which lays out one puzzle and connects the parts. The saving files keep three of the rules' types in the browser: saved_trail keeps a `Trail` (the line and its Redo), wins keeps a `Progress`, and filing keeps an `Archive`. The last two go through shared_save, and salvage reads damaged text for all three.

Three topics span several files, and have tests of their own: redo.tests, dares.tests and stillness.tests. The tests share helpers.tests, which opens, plays and reads the page, and samples.tests, which names villages and routes. Keep habits.stet, the spec functions, model.tests and the tests' own copies of words and numbers apart from the code that they check, so that one slip can't change both.

Of Stet's parts, the game uses the look, icons, dialog, menus, toasts, tooltips and shortcuts. It leaves out extra/undo, since a route is its own history and Redo puts back a whole line. It leaves out extra/zoomable, since a drag on the map has to draw and not pan. It leaves out widgets/tabs, since each tale is a link with its own address, and the arrow keys are for walking.
