.window { fill: var(--window, #b9d3da); transition: fill 0.3s; }
.house-name { fill: white; font: bold 17px var(--font-heading); }
.house-sign { fill: var(--ink); font: bold 14px Arial, sans-serif; }
