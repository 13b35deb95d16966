.tools, .edits, .others { display: flex; flex-wrap: wrap; justify-content: center; align-items: start; gap: 8px; }

/* The others' share of a row doesn't depend on their labels, so those can't move Undo and Redo. */
.edits { flex: auto; }
.others { flex: 1 1 26rem; min-width: 0; }

.tools .icon:not(:hover) { background: none; }

/* These wrap together, so that the sound's icon never has a row to itself. */
.asides { display: flex; gap: 8px; }
