.lookout { position: relative; height: 100%; overflow: clip; container-type: size; background: #03070d }

/* The whole valley just fits the pane. */
.picture, .lookout :global(.zoomable-frame) { width: min(100cqw, 100cqh * 16 / 11); aspect-ratio: 16 / 11 }
.picture { position: relative }

/* A sweep stops when the picture's edge meets the frame's. So the frame is no larger than the
   picture, or the outermost lights couldn't reach the ring, and the scenery spills out of it. */
.lookout :global(.zoomable-frame) { position: absolute; inset: 0; height: auto; margin: auto; overflow: visible }

.camps { position: absolute; inset: 0; width: 100%; height: 100%; will-change: opacity }

.eyepieces { position: absolute; inset: 0; width: 100%; height: 100%; pointer-events: none }
.rim { fill: #03050c; fill-rule: evenodd; stroke: #28324f; stroke-width: 4 }
.blur { fill: none; stroke: #03050c1c; stroke-linejoin: round }
.ring { fill: none; stroke: #c9d6ff66; stroke-width: 2.5; transition: stroke 0.2s }
.pip { fill: var(--lamp); stroke: none }
.ring.holding { stroke: var(--lamp) }

/* The scenery covers the frame's own focus ring, so the eyepieces show it. */
.lookout:has(:global(.zoomable-frame):focus-visible) .eyepieces { outline: 2px solid var(--lamp); outline-offset: -2px }

/* The zoom buttons stay in front of the rim. */
.lookout :global(.zoomable-buttons) { z-index: 1; inset: 0.6rem 0.6rem auto auto }
