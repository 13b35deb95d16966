.map {
  position: relative;
  border-radius: 14px;
  background: radial-gradient(#b3cf88 1.2px, transparent 1.6px) 0 0 / 13px 13px, #c4dc9a;
  box-shadow: 0 0 0 2.5px var(--ink), 4px 5px 0 2px var(--shade);
  user-select: none;
  -webkit-user-select: none;
}

svg { display: block; width: 100%; }

.lane-edge { stroke: #a8ab6e; stroke-width: 25; }
.lane { stroke: #f8ecc9; stroke-width: 20; }
.leash { stroke: var(--rumor); stroke-width: 6; stroke-dasharray: 0 11; }
.route-edge { stroke-width: 14; }
.route { stroke: var(--rumor); stroke-width: 10; }
.route-flow { stroke: #ffe9c4; stroke-width: 4; stroke-dasharray: 0 16; animation: flow 0.9s linear infinite; }
.hint-lane { stroke: #1f5fd0; stroke-width: 10; stroke-dasharray: 0 16; animation: flow 0.5s linear infinite; }
.hint-ring { stroke: #1f5fd0; stroke-width: 4; fill: #1f5fd022; }

.house { cursor: pointer; }
.house.lit { --window: #ffd23f; }
.open { stroke: var(--red); stroke-dasharray: 4 7; fill: #fff7; }
.tip { stroke: none; fill: var(--rumor); opacity: 0.35; animation: pulse 1s ease-in-out infinite alternate; }
.dot { fill: var(--red); }
.turn { fill: white; font: bold 16px var(--font-sans); }
.map .label { fill: var(--red); stroke: var(--sheet); stroke-width: 7; paint-order: stroke; font: italic 900 26px var(--font-heading); }
.teller.told { animation: gasp 0.45s ease-out; }

/* These lie unseen over the corners. A finger on one draws, and a finger elsewhere scrolls. */
.spot {
  position: absolute;
  width: max(10%, 46px);
  min-height: 0;
  aspect-ratio: 1;
  padding: 0;
  border-radius: 50%;
  background: none;
  translate: -50% -50%;
  cursor: pointer;
  touch-action: none;
  -webkit-tap-highlight-color: transparent;
}

@keyframes flow { to { stroke-dashoffset: -16; } }
@keyframes pulse { to { scale: 1.2; opacity: 0.18; } }
@keyframes gasp { 35% { scale: 1.4; rotate: -10deg; } }
