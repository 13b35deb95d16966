.tools { display: flex; flex-wrap: wrap; justify-content: center; gap: 8px; }
.tools .icon:not(:hover) { background: none; }
