@import "stet/look";

@palette { color: #f5c451; gray: cool }

:root {
  --font-heading: "Iowan Old Style", "Palatino Linotype", Palatino, Georgia, serif;
  --font-message: ui-monospace, Menlo, Consolas, "DejaVu Sans Mono", monospace;
  --lamp: #ffd978;
}

/* Toasts keep clear of the notebook's buttons. */
.toasts { --toasts-inset: auto 1rem 4.5rem auto }

/* A refusal has a button only so that pencil.stet can take it back. Its × is enough for her. */
.toast[data-kind="warning"] button:not([aria-label]) { display: none }

/* On a phone held sideways they would cover the map there, so they go over the valley. */
@media (orientation: landscape) and (height < 520px) {
  .toasts { --toasts-inset: auto auto 0.5rem 0.5rem; max-width: 44vw }
}

dialog { background: #0f1730 }
dialog h2 { color: var(--lamp); font: italic 1.5rem var(--font-heading) }
