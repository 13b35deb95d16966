.front-page {
  position: relative;
  display: flex;
  flex-direction: column;
  justify-content: space-between;
  margin: 0;
  padding: 8px 12px 12px;
  border: 1px solid #cdbf9f;
  background: var(--sheet);
  box-shadow: 3px 3px 0 #ebe0c4, 4px 4px 0 #cdbf9f, 6px 8px 0 var(--shade);
  break-inside: avoid;
  rotate: 1deg;
}

figcaption { margin: 0; color: var(--ink); text-align: center; }
.masthead { margin: 0; border-bottom: 4px double var(--ink); font: italic bold 17px/1.4 var(--font-heading); }

.headline {
  margin: 8px 0;
  font: 900 var(--headline-size, 17px)/1.18 var(--font-heading);
  text-transform: uppercase;
  text-wrap: balance;
}

.headline :global(mark) {
  padding: 0;
  background: none;
  color: var(--red);
  text-decoration: underline dotted 2px;
  text-underline-offset: 2px;
}

.photo { border: 1.5px solid var(--ink); filter: sepia(0.3); }

.stamp {
  position: absolute;
  right: -6px;
  bottom: -8px;
  margin: 0;
  padding: 0 10px;
  border: 4px double;
  border-radius: 6px;
  background: var(--sheet);
  color: var(--red);
  font: 900 18px/1.4 var(--font-sans);
  text-transform: uppercase;
  rotate: -8deg;
  animation: thump 0.25s ease-in;
}

.stamp.approved { color: var(--green); }

@keyframes thump { from { scale: 2.2; opacity: 0; } }
