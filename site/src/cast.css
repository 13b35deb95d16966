ul {
  display: grid;
  grid-template-columns: repeat(auto-fill, minmax(230px, 1fr));
  gap: 0 20px;
  margin: 0;
  padding: 0;
  list-style: none;
}

li {
  display: grid;
  grid-template-columns: 44px 1fr;
  align-content: start;
  align-items: center;
  gap: 2px 9px;
  margin: 0;
  padding: 6px 0;
  border-top: 1px solid #dccfae;
}

p { margin: 0; font-size: 13px; line-height: 1.25; }
b { font: bold 16px/1.2 var(--font-heading); }
small { color: var(--green); font-weight: bold; }
.habit { display: block; }

.crib { grid-column: 1 / -1; color: var(--faint-ink); font: italic 14px/1.25 var(--font-heading); }
.chain { display: inline-block; }
.crib mark { padding: 0 2px; margin: 0 -2px; background: var(--highlight); color: var(--ink); }
