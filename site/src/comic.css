.comic {
  width: fit-content;
  max-width: calc(100vw - 20px);
  max-height: calc(100dvh - 20px);
  padding: 16px 20px 0;
  overflow-x: hidden;
}

header { display: block; margin: 0; text-align: center; }
h2 { margin: 0; font-size: 36px; }
header p { margin: 2px 0 0; font: 16px/1.3 var(--font-heading); }
header .cheer { color: var(--green); font-weight: bold; }

.pages {
  --speech-size: 15px;
  width: calc(var(--per-row) * 246px);
  max-width: 100%;
  margin: 14px auto 18px;
}

.pages :global(.front-page) { animation: spin-in 0.8s ease-out; }

footer {
  position: sticky;
  bottom: 0;
  display: flex;
  flex-flow: row wrap;
  justify-content: center;
  gap: 10px;
  margin: 0 -20px;
  padding: 10px 10px 14px;
  background: var(--paper);
}

@keyframes spin-in { from { scale: 0; rotate: -720deg; } }

@media screen and (min-width: 1100px) {
  .pages { --panel-width: calc(100% / var(--per-row) - 16px); }
}

@media print {
  .comic { width: auto; max-width: none; max-height: none; overflow: visible; border: none; background: none; }
  .pages { --panel-width: 30%; width: auto; print-color-adjust: exact; }
  footer { display: none; }
}
