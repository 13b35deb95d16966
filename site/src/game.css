.game {
  display: grid;
  grid-template:
    "wanted board cast" auto
    "latest board cast" 1fr
    "journey journey journey" auto
    / clamp(250px, 20%, 310px) minmax(0, 1fr) clamp(236px, 20%, 300px);
  gap: 16px 26px;
  /* The browser would scroll to keep a panel or a card still, and move the map to do it. */
  overflow-anchor: none;
}

h2 {
  margin: 0 0 6px;
  color: var(--faint-ink);
  font: bold 12px/1.3 var(--font-sans);
  letter-spacing: 0.1em;
  text-transform: uppercase;
}

.wanted { grid-area: wanted; --headline-size: 19px; }
.latest { grid-area: latest; --speech-size: 18px; }
.board { grid-area: board; }
.board h2 { color: var(--ink); text-align: center; margin-bottom: 8px; padding-inline: 12px; outline: none; }
/* The tick takes no room, since a title that wrapped would push the map down. */
.board .won::after { position: absolute; margin-left: 6px; }
.cast { grid-area: cast; }
.journey { grid-area: journey; margin-top: 8px; padding-top: 14px; border-top: 4px double var(--ink); }
.journey h2 { margin-bottom: 12px; text-align: center; }

/* The longest prompt sets this height, unseen, so that the one that's shown can't move the buttons. */
.prompt-room {
  position: relative;
  display: flex;
  align-items: center;
  min-height: 2.5em;
  margin: 12px 0 4px;
  font: 17px/1.25 var(--font-heading);
}

.prompt-room::before { content: attr(data-longest); visibility: hidden; }
.prompt { position: absolute; width: 100%; margin: 0; text-align: center; }
.prompt.refused { color: var(--red); font-weight: bold; }

.unsaved { margin: 8px 0 0; color: var(--faint-ink); text-align: center; }

.unfinished {
  display: grid;
  place-items: center;
  min-height: 90px;
  margin: 0;
  border: 2.5px dashed #bfae8a;
  border-radius: 4px;
  color: var(--faint-ink);
  font: italic 18px var(--font-heading);
}

/* On a wide, low screen, the whole map stays in view. */
@media (min-width: 1100px) {
  .board { justify-self: center; width: 100%; max-width: max(560px, calc((100dvh - 230px) * 1.42)); }
}

@media (min-width: 1100px) and (max-height: 699px) {
  .wanted :global(.photo) { display: none; }
}

/* Above the map, the rumor keeps one height, so that the map doesn't shift under a finger. */
@media (max-width: 1099px) {
  .game { grid-template: "wanted latest" "board board" "cast cast" "journey journey" / 2fr 3fr; gap: 12px 20px; }
  .board { justify-self: center; width: 100%; max-width: max(560px, calc((100dvh - 320px) * 1.42)); }
  .wanted { --headline-size: 16px; }
  .wanted :global(.photo), .latest :global(.speaker i) { display: none; }
  .latest { --speech-size: 15px; }
  .latest :global(.panel) { display: grid; grid-template: 132px / minmax(0, 1fr) min(42%, 211px); }
  .latest :global(figcaption) { grid-template-columns: 30px 1fr; gap: 6px; padding: 4px 6px 14px; }
  .latest :global(.speech) { padding: 2px 6px; }
  .latest :global(.scene) { align-self: center; width: calc(100% - 6px); border-radius: 8px; }
}

@media (max-width: 600px) {
  .game { grid-template: "wanted" "latest" "board" "cast" "journey" / minmax(0, 1fr); }
  .wanted :global(.masthead) { display: none; }
  .wanted :global(.front-page) { padding: 0 8px; rotate: none; }
}
