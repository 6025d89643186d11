.copy-from { display: block; width: fit-content; max-width: 100%; margin-bottom: 0.25rem }

/* Deep in a narrow tree, the label wraps. */
.copy-from > :global(button) {
  flex-wrap: wrap;
  gap: 0 0.2rem;
  max-width: 100%;
  min-height: 1.75rem;
  height: auto;
  padding: 0 0.35rem;
  border: 1px solid #8494ad;
  background: none;
  color: var(--ink);
  font-size: 0.75rem;
  white-space: normal;
}

@media (pointer: coarse) {
  .copy-from > :global(button) { min-height: 2.25rem }
}

/* The menu would otherwise take the row's print, which is tiny on a phone. */
.copy-from :global([role="menu"]) { font-size: 0.9rem }
small { margin-left: auto; font-size: 0.75rem; font-style: italic }
