.scene { display: block; width: 100%; }
.swag { fill: var(--ink); font: bold 20px var(--font-heading); }

.scene .noise {
  fill: var(--highlight);
  stroke: var(--ink);
  stroke-width: 5;
  paint-order: stroke;
  font: italic 900 22px "Arial Black", Arial, sans-serif;
  letter-spacing: 1px;
}
