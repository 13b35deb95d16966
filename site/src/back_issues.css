.back-issues {
  width: fit-content;
  max-width: min(1020px, 100vw - 20px);
  max-height: calc(100dvh - 20px);
  padding: 16px 20px 0;

  /* A front page that gets the focus is scrolled clear of the footer. */
  scroll-padding: 16px 0 84px;
}

header { display: block; margin: 0; text-align: center; }
h2 { margin: 0; }
header p { margin: 2px 0 0; font: 16px/1.3 var(--font-heading); }
header .complete { color: var(--green); font-weight: bold; }

ol { display: flex; flex-wrap: wrap; justify-content: center; gap: 24px 20px; margin: 16px 0 24px; padding: 0; list-style: none; }
li { display: grid; width: 222px; max-width: 100%; margin: 0; }
li button { display: grid; grid-template-columns: 100%; align-items: stretch; padding: 0; outline-offset: 6px; }
li button:hover { rotate: -2deg; }

/* A stamp that thumped down would be wider than a phone for a moment. */
li :global(.front-page .stamp) { animation: none; }

footer {
  position: sticky;
  bottom: 0;
  display: flex;
  flex-direction: row;
  justify-content: center;
  margin: 0 -20px;
  padding: 10px 10px 14px;
  background: var(--paper);
}
