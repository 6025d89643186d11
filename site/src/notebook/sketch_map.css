.sketch-map {
  position: relative;
  flex: none;
  width: min(100%, 38rem);
  margin-inline: auto;
  container-type: inline-size;
  user-select: none;
}
svg { display: block; width: 100%; border-radius: 0.4rem; outline: 1px solid var(--faint-ink); background: #e9dcbb }

.crag, .face { stroke: #5d5240; stroke-width: 3.5; stroke-linejoin: round }
.crag { fill: #a2957a }
.face { fill: #e3d6b4 }

.lamplight { fill: #fff0b5 }
.shadow { fill: #b7b0a6; stroke: #b7b0a6; stroke-width: 2 }

.arrow { fill: none; stroke: #263d78; stroke-width: 7; stroke-linecap: round; stroke-linejoin: round }
.unfinished { opacity: 0.55 }

.pin {
  position: absolute;
  display: grid;
  place-items: center;
  width: 5.4cqw;
  height: 5.4cqw;
  min-height: 0;
  padding: 0;
  translate: -50% -50%;
  border: 1.5px solid var(--ink);
  border-radius: 50%;
  background: hsl(var(--hue) 62% 76%);
  color: var(--ink);
  font: 700 2.9cqw / 1 var(--font-sans);
  cursor: pointer;
  touch-action: none;
}

/* A finger gets more room than the pin takes up. */
.pin::before { content: ""; position: absolute; inset: -2.8cqw; border-radius: 50% }

.pin span {
  position: absolute;
  top: 108%;
  font: italic 600 max(2.7cqw, 11px) / 1 var(--font-heading);
  text-shadow: 0 0 2px var(--paper), 0 0 2px var(--paper), 0 0 3px var(--paper);
}

.pin.unread { border-style: dashed; background: var(--paper) }
.pin.misted { border-style: dotted; background: #f4f7fb; box-shadow: 0 0 1.4cqw 0.7cqw #93a7c6 }
.pin.misted :global(svg) { width: 3.9cqw; height: 3.9cqw }
.pin.out-of-sight { opacity: 0.45 }
.pin.watched { box-shadow: 0 0 0 0.8cqw #e9b53baa }
.pin:hover, .pin[aria-pressed="true"] { box-shadow: 0 0 0 0.6cqw #263d78 }
