.ropes { stroke: #aab6d688; stroke-width: 0.6 }
.doorway { fill: #f2c879 }
.camper { fill: #4a5680 }
.arm { fill: none; stroke: #5d6b9b; stroke-width: 2.6; stroke-linecap: round; stroke-linejoin: round }
.face { fill: #c99d7c }
.lens { fill: #8a7b52; stroke: #151b2c; stroke-width: 0.8 }

.target { fill: transparent; cursor: pointer }

.name { fill: #b4c0e4; font: italic 26px var(--font-heading); text-anchor: middle; dominant-baseline: hanging }
.name.read { fill: #8fe0a8 }
.name.close { font-size: 9px }
.camp:hover .name { fill: var(--lamp) }

@container (width < 600px) or (height < 400px) {
  .name { font-size: 42px }
}

.light { opacity: 0 }
.light.lit { opacity: 1 }

/* For those who ask for less motion, a light only flickers gently. */
@media (prefers-reduced-motion: reduce) {
  .light { opacity: 0.5 }
  .light.lit { opacity: 0.6 }
}
