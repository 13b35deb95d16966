@import "stet/look";

@palette { color: #b92b21; gray: warm }

/* The page is ink on paper, so it stays light. Each view's own styles are beside its file. */
:root {
  color-scheme: only light;
  --ink: #2e241d;
  --faint-ink: #6a5a4a;
  --paper: #f7eed8;
  --sheet: #fffcf3;
  --shade: #2e241d26;
  --red: #b92b21;
  --green: #2b7040;
  --rumor: #e5432f;
  --highlight: #ffe07a;
  --font-heading: "Iowan Old Style", "Palatino Linotype", Palatino, Georgia, "Liberation Serif", serif;
}

/* A scroll bar that came and went with the length of the strip would move the map sideways. */
html { overflow-y: scroll; }

html, body { background: var(--paper); color: var(--ink); }

dialog { border: 2.5px solid var(--ink); background: var(--paper); color: var(--ink); }
dialog h2 { color: var(--red); font: italic 900 28px/1.1 var(--font-heading); }

main button:not(.plain, .ghost), a.button {
  border: 2px solid var(--ink);
  border-radius: 999px;
  box-shadow: 0 2px 0 var(--ink);
  font-weight: bold;
}

main button:not(.plain, .ghost, .primary) { background: var(--sheet); }

/* The tick of a village that's been won. Each view says where it goes. */
.won::after {
  content: "✓";
  display: inline-block;
  width: 14px;
  border-radius: 50%;
  background: var(--green);
  color: white;
  font: bold 10px/14px var(--font-sans);
  letter-spacing: 0;
  text-align: center;
}

/* Every drawing has this outline, unless a shape sets its own. */
.ink { fill: none; stroke: var(--ink); stroke-width: 2.5; stroke-linecap: round; stroke-linejoin: round; }
.ink text { stroke: none; text-anchor: middle; }

@media (prefers-reduced-motion: reduce) {
  * { animation: none !important; }
}

/* The comic is printed by itself, without the game or the back issues behind it. */
@media print {
  html, body { background: white; }
  .page:has(.comic) .top, .game:has(.comic) > :is(section, .back-issues) { display: none; }
}
