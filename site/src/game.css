.game {
  display: grid;
  grid-template:
    "wanted board cast" auto
    "latest board cast" 1fr
    "journey journey journey" auto
    / clamp(250px, 20%, 310px) minmax(0, 1fr) clamp(236px, 20%, 300px);
  gap: 16px 26px;
  outline: none;
}

h2 {
  margin: 0 0 6px;
  color: var(--faint-ink);
  font: bold 12px/1.3 var(--font-sans);
  letter-spacing: 0.1em;
  text-transform: uppercase;
}

.wanted { grid-area: wanted; --headline-size: 19px; }
.latest { grid-area: latest; --speech-size: 18px; }
.board { grid-area: board; }
.board h2 { color: var(--ink); text-align: center; margin-bottom: 8px; }
.cast { grid-area: cast; }
.journey { grid-area: journey; margin-top: 8px; padding-top: 14px; border-top: 4px double var(--ink); }
.journey h2 { margin-bottom: 12px; text-align: center; }

.prompt {
  align-content: center;
  min-height: 2.5em;
  margin: 12px 0 4px;
  font: 17px/1.25 var(--font-heading);
  text-align: center;
}

.prompt.refused { color: var(--red); font-weight: bold; }
.tools { display: flex; flex-wrap: wrap; justify-content: center; gap: 10px; }

.unfinished {
  display: grid;
  place-items: center;
  min-height: 90px;
  margin: 0;
  border: 2.5px dashed #bfae8a;
  border-radius: 4px;
  color: var(--faint-ink);
  font: italic 18px var(--font-heading);
}
