header {
  display: flex;
  flex-wrap: wrap;
  align-items: center;
  justify-content: space-between;
  gap: 4px 20px;
  margin-bottom: 16px;
  padding-bottom: 10px;
  border-bottom: 4px double var(--ink);
}

h1 { margin: 0; font: 900 clamp(22px, 2.6vw, 34px)/1.2 var(--font-heading); letter-spacing: -0.02em; }
h1 em { color: var(--red); }

nav { display: flex; gap: clamp(3px, 0.5vw, 7px); }

nav a {
  position: relative;
  display: grid;
  place-items: center;
  width: min(32px, 8.4vw);
  aspect-ratio: 1;
  border: 2px solid #cdbf9f;
  border-radius: 50%;
  color: var(--ink);
  font: bold 16px/1 var(--font-heading);
  text-decoration: none;
}

nav a:hover { border-color: var(--ink); }
nav a.won { border-color: var(--green); background: #dcebc0; }
nav a[aria-current] { border-color: var(--ink); background: var(--ink); color: var(--paper); }

.won::after { position: absolute; top: -7px; right: -5px; }

.extras { display: flex; }
.daily { position: relative; }
.daily.won::after { top: -1px; right: -2px; }

@media (max-width: 900px) {
  header { gap: 4px 0; margin-bottom: 10px; }
  h1 { font-size: clamp(18px, 5vw, 28px); }
  nav { order: 1; flex-basis: 100%; justify-content: space-between; }
  .extras :global(button.ghost) { padding-inline: 6px; }
}
