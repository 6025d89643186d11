.pace { position: absolute; top: 0.6rem; left: 0.6rem }

/* In a narrow valley, this keeps clear of the moon and the zoom buttons. */
@container (width < 350px) {
  .pace { left: 0.2rem }
  .pace button { padding-inline: 0.25rem; font-size: 0.75rem }
}

.readout {
  position: absolute;
  inset: auto 0.5rem clamp(0.4rem, 3cqh - 0.4rem, 1.5rem);
  max-width: 44rem;
  margin: 0 auto;
  padding: clamp(0.3rem, 1.3cqmin, 0.7rem) clamp(0.6rem, 2cqw, 1.1rem);
  border: 1px solid #ffffff1c;
  border-radius: 0.75rem;
  background: #080d1ce0;
  color: #c9d3ee;
  font-size: clamp(0.75rem, 2cqw, 0.95rem);
  pointer-events: none;
}
.advice { width: fit-content; text-align: center }

.next { position: absolute; right: 0; bottom: calc(100% + 0.4rem); pointer-events: auto }

.excuse { margin: 0.15em 0 0 }

.heading { display: grid; grid-template-columns: 1fr auto 1fr; align-items: center }
.progress { display: flex; gap: 0.3rem; align-items: center; justify-self: end }
.done { color: #8fe0a8 }

.marks { display: flex; gap: 0.3em }
.marks i { width: 0.5em; height: 0.5em; border-radius: 1em; background: var(--lamp) }
.marks .dash { width: 1.4em }

.letters {
  margin: 0.15em 0 0;
  color: #66739c;
  font: 600 clamp(0.8rem, 2.7cqw, 1.4rem) / 1.4 var(--font-message);
  letter-spacing: 0.08em;
  text-align: center;
}
.caught { color: var(--lamp); animation: catch 0.8s }

@keyframes catch {
  from { color: #fff; text-shadow: 0 0 0.7em #fff }
}
