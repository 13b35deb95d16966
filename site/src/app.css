.page { max-width: 1560px; margin: 0 auto; padding: 10px 24px 48px; overflow-x: clip; background: none; }

header {
  display: flex;
  flex-wrap: wrap;
  align-items: center;
  justify-content: space-between;
  gap: 4px 20px;
  margin-bottom: 16px;
  padding-bottom: 10px;
  border-bottom: 4px double var(--ink);
}

h1 { margin: 0; font: 900 clamp(22px, 2.6vw, 34px)/1.2 var(--font-heading); letter-spacing: -0.02em; }
h1 em { color: var(--red); }
