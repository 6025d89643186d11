.family-tree { flex: 1 0 auto; border: 0; background: none; color: var(--ink) }

.version { display: flex; flex-wrap: wrap; gap: 0.1rem 0.5rem; align-items: baseline; padding-block: 0.15rem; font-size: clamp(0.7rem, 2.6cqw, 0.95rem); line-height: 1.35 }

/* Deep in a narrow tree, a message goes under its name. */
.version > :global(span) { flex: 1 1 7rem }
.partial { color: var(--soft-ink); font-family: var(--font-message); white-space: normal }

/* The room under a name is kept, so that no row moves when a tent is chosen. */
.version > .tag { position: relative; flex: none; width: 3.7rem; padding-bottom: 0.75rem }
.behind { position: absolute; bottom: 0; left: 50%; translate: -50%; color: #8a2d18; font: 0.65rem / 1.1 var(--font-sans); letter-spacing: -0.02em; white-space: nowrap }

b {
  display: block;
  border-radius: 1rem;
  background: hsl(var(--hue) 62% 78%);
  font: italic 600 0.88rem / 1.35 var(--font-heading);
  text-align: center;
}

/* A row grows when its message wraps. */
.family-tree :global([role="treeitem"]) { height: auto; min-height: 1.75rem }
.family-tree :global([role="treeitem"]:has(.picked)) { background: #fffaf0; box-shadow: inset 0 0 0 1.5px #263d78 }

/* The arrow that folds a branch is level with the name, however tall the row is. */
.family-tree :global(.tree-arrow > svg) { align-self: flex-start; margin-top: 0.25rem }

/* The eraser's room is kept for it, or a row would wrap anew as a drag passed over it. */
.family-tree { --eraser: 1.625rem }
@media (pointer: coarse) { .family-tree { --eraser: 2.25rem } }
.family-tree :global(.tree-buttons) { position: absolute; right: 0.25rem }
.version.erasable { padding-right: var(--eraser) }

/* During a drag, only the row that would take the drop is outlined, whatever Movable makes of it. */
.family-tree:global(.is-dragging) :global([role="treeitem"]) { outline: none; box-shadow: none }
.family-tree:global(.is-dragging) :global([role="treeitem"])::after { display: none }
.family-tree:global(.is-dragging) :global([role="treeitem"]:has(.target)) { outline: 2px solid #8f5f00; outline-offset: -2px }

/* A misted tent's places go under its name and its words, across the whole row. */
.version.misted { width: 100cqw; max-width: 100% }
.version > .guess { flex-basis: 100% }
.misted b { outline: 1.5px dotted var(--ink); outline-offset: -1.5px; background: #f4f7fb; box-shadow: 0 0 0.3rem 0.1rem #93a7c6 }
