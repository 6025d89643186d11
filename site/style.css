@import "stet/look";

@palette { color: #f5c451; gray: cool }

:root {
  --font-heading: "Iowan Old Style", "Palatino Linotype", Palatino, Georgia, serif;
  --font-message: ui-monospace, Menlo, Consolas, "DejaVu Sans Mono", monospace;
  --lamp: #ffd978;
}

/* Toasts keep clear of the notebook's buttons. */
.toasts { --toasts-inset: auto 1rem 4.5rem auto }

dialog { background: #0f1730 }
dialog h2 { color: var(--lamp); font: italic 1.5rem var(--font-heading) }
