# By the Time It Arrives

A puzzle about gossip. "One vicar carried two hares" leaves the village well, and you want the Gazette to print "Four geese carried two vicars". Draw the rumor's route along the lanes. The baker doubles every number, the widow swaps who did what to whom, the twins make every animal bigger, and ten more villagers have habits of their own. The journey is drawn as a comic strip as you go.

There are ten tales, a village of the day, and random villages in three sizes. Each has a link to share, and a winning comic can be printed. The browser remembers your wins and the sound setting, but not a half-drawn route.

It's written in Stet, in HTML and SVG. Stet's pages are experimental, and this one has only been tried in Chromium.

    stet run --watch    # serves it at http://127.0.0.1:8080
    stet prove          # proves the claims
    stet test           # runs the tests, some of them in Chromium
    stet release        # writes site/dist, to serve at the top of a site

## How to play

- Drag from the well along the lanes, or use the arrow keys. Or tap a corner or a house, and the line runs there without passing anyone else's door.
- Retrace the line, or tap one of its corners, to back up. Backspace undoes a step, R starts over and H gives a hint.
- The headline's red words are those that the rumor still lacks. The villagers' cards say just what each will do.

## The rules, and what's proved

1. **Each doorstep makes its stated change, and leaves the rest of the story alone.** Proved for every villager and story, against the separate statement of their habits in habits.stet. That the cards' words match it, and that the poet's and the hermit's word pairs are the right ones, is only tested.
2. **A route starts at the well, keeps to the lanes, never comes to a corner twice, and stops at the last door.** Proved, and so is that every step within those limits is allowed. Lanes only join neighbors on a grid, so such a route can't cross itself.
3. **Each doorstep on the route applies exactly once, in route order.** Proved, both for the story that's judged and for the list of retellings that the comic is drawn from.
4. **Any legal route that brings the headline to the last door wins, and no other does.** Proved, comparing stories part by part. That different stories never read the same is only tested.
5. **Every headline comes from a real route through its village,** so every puzzle can be won. Proved. That the generator finishes, and that its headlines need several doorsteps, is only tested, on some seeds.

The proofs are about calls that return, and none is about what's on the screen. These are only tested: the wording, hints, turning taps, drags and keys into steps, the drawn line, the pictures' contents, links, saved wins, printing and the fit on a phone. The art was only looked at, and the sound hasn't been listened to.

## Where the brief was silent

- The twins turn a whale into a mega-whale, so there's always a bigger animal. The butler stops at king and the matchmaker at marriage, as their cards say.
- The widow swaps the two parties whole, with their numbers, hats and drink.
- Touching your own line counts as crossing it.
- The wrong story still gets its comic, stamped as a misprint, and you can back up from there.

## The code

It's all in site/src, with each file's tests and styles beside it.

| | |
|-|-|
| The rules | story, villagers, habits, village, route, puzzle |
| Puzzles to play | tales, generator, search, edition |
| Words, gestures and geometry | wording, prompts, moves, keys, chart |
| The page | app, masthead, game, map, tools, cast, comic, gazette, finale, help, progress, sound |
| The drawings | art/ |

Of Stet's parts, it uses the look, icons, dialog, menus, toasts, tooltips and shortcuts. It leaves out extra/undo, since a route is its own history; extra/zoomable, since a drag on the map has to draw and not pan; and widgets/tabs, since each tale is a link with an address of its own, and the arrow keys are for walking.
