.relay path {
  stroke-dasharray: 1 2;
  stroke-linecap: round;
  animation: shine 0.7s calc(var(--turn) * 0.7s) both;
}
.halo { stroke: #ffd97830; stroke-width: 14 }
.beam { stroke: #ffeab0; stroke-width: 3 }

.confession { fill: #fff7e0; animation: appear 0.6s 0.5s both }
.confession text { fill: #2c2619; font: italic 600 30px var(--font-heading); text-anchor: middle }

.reveal {
  position: absolute;
  inset: auto 0 0;
  padding: 5cqh 0.5rem 4cqh;
  background: linear-gradient(transparent, #03070ddd 60%);
  text-align: center;
  pointer-events: none;
  animation: appear 1s 0.5s both;
}
.reveal h2 { color: #fff; font: italic clamp(0.9rem, 3cqw, 1.7rem) var(--font-heading); letter-spacing: 0 }
.reveal p { margin: 0.2em 0 0; color: var(--lamp); font: 700 clamp(0.9rem, 3.8cqw, 2.2rem) var(--font-message) }

@keyframes shine {
  from { stroke-dashoffset: 1.05 }
}

@keyframes appear {
  from { opacity: 0 }
}

@media (prefers-reduced-motion: reduce) {
  .relay path { animation: none }
}
