header { display: flex; align-items: center; padding: 0.3rem 0.4rem 0.3rem 0.8rem; background: #0b1124 }
header button { flex: none }

h1 {
  display: flex;
  gap: 0.4em;
  align-items: center;
  margin: 0 auto 0 0;
  color: var(--lamp);
  font: italic 500 clamp(0.9rem, 3vw, 1.35rem) / 1.05 var(--font-heading);
  letter-spacing: 0;
}
