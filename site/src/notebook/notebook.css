.notebook {
  --paper: #f3ead2;
  --ink: #2c2619;
  --soft-ink: #675a40;
  --faint-ink: #c4b48c;

  display: flex;
  flex-direction: column;
  height: 100%;
  container-type: inline-size;
  background: radial-gradient(130% 90% at 50% 35%, var(--paper) 45%, #dccba0);
  color: var(--ink);
}

.sheet { display: flex; flex: 1; flex-direction: column; gap: 0.5rem; padding: 0.75rem 1rem; overflow-y: auto }

hgroup { display: grid; gap: 0.1rem }
h2 { color: var(--soft-ink); font: italic 1rem var(--font-heading); letter-spacing: 0 }
.hearsay { margin: 0; color: #93301c; font: 700 1rem var(--font-message) }

/* Choosing a tent changes the prompt, which mustn't move the list. */
.prompt { flex: none; min-height: 2.25rem; margin: 0; color: var(--soft-ink); font-size: 0.82rem; line-height: 1.125rem }

aside { padding-top: 0.5rem; border-top: 1px dashed var(--faint-ink); color: var(--soft-ink); font-size: 0.82rem }
