.game { display: grid; grid-template: auto minmax(0, 1fr) / minmax(0, 1fr); height: 100dvh }

header { display: flex; align-items: center; gap: 0.25rem; padding: 0.4rem 0.5rem 0.4rem 1rem; background: #070b18 }
h1 { margin: 0 auto 0 0; font-size: 1.25rem; font-weight: 500; color: var(--lamp) }
