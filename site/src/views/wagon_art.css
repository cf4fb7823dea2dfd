svg { display: block; width: 100%; overflow: visible }
text { font: 700 20px var(--font-sans); text-anchor: middle; fill: #fff8ea }

.paint { fill: var(--paint, #9aa3ad); transition: fill 0.4s }
.livery { fill: #2f6b4f }
.iron { fill: light-dark(#22262e, #0d0f13) }
.roof { fill: #59606c }
.cream { fill: #f6eedb }
.lit { fill: #ffdf85 }
.timber { fill: #b98a56; stroke: #76532c; stroke-width: 1.5 }
.warning-paint { fill: #f5c63c }
.shade { fill: #000; opacity: 0.18 }
.shine { fill: #fff; opacity: 0.35 }
.plate { fill: #1b1f27; opacity: 0.82 }
.seam { fill: none; stroke: #000; stroke-width: 2.5; opacity: 0.2 }
.frost { fill: none; stroke: #3d7fb5; stroke-width: 2.5; stroke-linecap: round }
.wheel { fill: #22262e; stroke: #7d8592; stroke-width: 3 }
.hub { fill: #a9b0ba }
