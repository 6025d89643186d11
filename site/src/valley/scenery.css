svg { display: block; width: 100%; height: 100%; overflow: visible }

.zenith { stop-color: #050818 }
.mid-sky { stop-color: #131c45 }
.horizon { stop-color: #56609f }
.dawn .zenith { stop-color: #1a2358 }
.dawn .mid-sky { stop-color: #5b4a8c }
.dawn .horizon { stop-color: #ffae7a }
stop { transition: stop-color 3s }
.stars { stroke: #e6ecff; stroke-linecap: round }
.moon { fill: #f1efdc }
.crater { fill: #d9d8c6 }

/* In a small valley the pace buttons reach the moon, so it hangs between them and the zoom buttons. */
@container (width < 800px) {
  .moves-with-moon { translate: 520px }
}
@container (width < 350px) {
  .moves-with-moon { translate: 405px }
}

.far-range { fill: #222c5c }
.near-range { fill: #1a234b }
.hill { stroke: #9db8ff1f; stroke-width: 1.5 }

.grass { fill: none; stroke: #9fc4d833; stroke-width: 0.7 }
.gully { fill: #111a2e44 }
.summit { fill: #c6d4ff; opacity: 0.42 }
.scrub { fill: #0b1824 }

.lake { fill: #1c2f58; stroke: #8ea8e844; stroke-width: 2 }
.ripples { stroke: #dfe6ff99; stroke-width: 2.5; stroke-linecap: round }
.silhouette { fill: #08101d }
.serpent { fill: none; stroke: #0d1930; stroke-width: 5; stroke-linecap: round }
.near-shore { fill: #03070d }
