.tools { display: flex; flex-wrap: wrap; justify-content: center; gap: 8px; }
.tools .icon:not(:hover) { background: none; }

/* These wrap together, so that the sound's icon never has a row to itself. */
.asides { display: flex; gap: 8px; }
