@import "stet/look";

@palette { color: #f5c451; gray: cool }

:root {
  --font-heading: "Iowan Old Style", "Palatino Linotype", Palatino, Georgia, serif;
  --font-message: ui-monospace, Menlo, Consolas, "DejaVu Sans Mono", monospace;
  --lamp: #ffd978;
}
