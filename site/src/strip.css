.strip { display: flex; flex-wrap: wrap; justify-content: center; gap: 16px; }
.strip > :global(*) { flex: 0 1 var(--panel-width, 232px); }

.panel {
  display: flex;
  flex-direction: column;
  margin: 0;
  overflow: hidden;
  border: 2.5px solid var(--ink);
  border-radius: 4px;
  background: #fdf3cf;
  box-shadow: 4px 5px 0 var(--shade);
  break-inside: avoid;
  animation: deal 0.3s ease-out;
}

figcaption {
  display: grid;
  flex: 1;
  grid-template: auto 1fr / 44px 1fr;
  align-items: center;
  gap: 9px 8px;
  margin: 0;
  padding: 8px 8px 0;
  color: var(--ink);
}

.speaker { margin: 0; font: 14px/1.2 var(--font-heading); }
.speaker b { display: block; font: bold 11px/1.5 var(--font-sans); text-transform: uppercase; }

.speech {
  position: relative;
  grid-column: 1 / -1;
  align-self: stretch;
  align-content: center;
  margin: 0 0 -8px;
  padding: 7px 10px;
  border: 2px solid var(--ink);
  border-radius: 16px;
  background: white;
  font: bold var(--speech-size, 16px)/1.25 var(--font-heading);
  text-align: center;
  text-wrap: balance;
}

/* The bubble's tail points up at the speaker. */
.speech::before {
  content: "";
  position: absolute;
  top: -8px;
  left: 16px;
  width: 12px;
  height: 12px;
  border: solid var(--ink);
  border-width: 2px 0 0 2px;
  background: white;
  rotate: 45deg;
}

.speech mark { padding: 0 2px; border-radius: 4px; background: var(--highlight); color: inherit; }

@keyframes deal { from { scale: 0.92; rotate: -2deg; } }

@media screen and (max-width: 540px) {
  .strip { --panel-width: 340px; }
}
