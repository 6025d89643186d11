ol, ul { display: grid; gap: 0.3rem; margin-bottom: 0; padding-left: 1.2rem }
li { margin: 0 }
h2 { outline: none }
h3 { margin: 0.9rem 0 0.3rem; color: var(--lamp); font: italic 1.1rem var(--font-heading) }
.help { width: 36rem }
