.lookout { position: relative; height: 100%; overflow: hidden; container-type: size; background: #03070d }

/* The whole valley just fits the frame. */
.picture { position: relative; width: min(100cqw, 100cqh * 16 / 11); aspect-ratio: 16 / 11 }
.camps { position: absolute; inset: 0; width: 100%; height: 100%; will-change: opacity }

.eyepieces { position: absolute; inset: 0; width: 100%; height: 100%; pointer-events: none }
.rim { fill: #03050c; fill-rule: evenodd; stroke: #28324f; stroke-width: 4 }
.blur { fill: none; stroke: #03050c1c; stroke-linejoin: round }
.ring { fill: none; stroke: #c9d6ff66; stroke-width: 2.5; transition: stroke 0.2s }
.pip { fill: var(--lamp); stroke: none }
.ring.holding { stroke: var(--lamp) }

/* The zoom buttons stay in front of the rim. */
.lookout :global(.zoomable-buttons) { z-index: 1; inset: 0.6rem 0.6rem auto auto }
