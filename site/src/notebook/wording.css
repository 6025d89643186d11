.layers { display: grid; grid-template-columns: minmax(0, 1fr); font-family: var(--font-message); white-space: normal }
.layers > span { grid-area: 1 / 1 }
.room { visibility: hidden }
.room::before { content: attr(data-text) }

del { color: #a8412b }

/* A word is parted from its label only if the row is too narrow for the two. */
.marked { display: inline-block; border-radius: 0.15em; background: var(--tint); box-shadow: 0 0 0 0.12em var(--tint); line-height: 1.05; word-spacing: -0.35em }
.dull { --tint: #cdd8e4 }
.wild { --tint: #ffd34f }
mark { padding: 0; background: none; color: #2c2619 }
small { color: #2c2619; font: italic max(0.8em, 10px) / 1 var(--font-sans) }
.wild small { font-weight: 700 }
