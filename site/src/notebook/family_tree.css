.family-tree { flex: 1 0 auto; border: 0; background: none; color: var(--ink) }

.version { display: flex; gap: 0.5rem; align-items: baseline; padding-block: 0.25rem; font-size: clamp(0.7rem, 2.6cqw, 0.95rem); line-height: 1.35 }
.partial { color: var(--soft-ink); font-family: var(--font-message); white-space: normal }

b {
  flex: none;
  width: 3.7rem;
  border-radius: 1rem;
  background: hsl(var(--hue) 62% 78%);
  font: italic 600 0.88rem / 1.35 var(--font-heading);
  text-align: center;
}

/* A row grows when its message wraps. */
.family-tree :global([role="treeitem"]) { height: auto; min-height: 1.75rem }
.family-tree :global([role="treeitem"]:has(.picked)) { background: #fffaf0; box-shadow: inset 0 0 0 1.5px #263d78 }

/* This matches the ring that Movable puts round any other row that a drag is over. */
.family-tree :global([role="treeitem"]:has(.target)) { box-shadow: inset 0 0 0 2px #8f5f00 }
