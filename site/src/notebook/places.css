.places { display: grid; grid-template-columns: repeat(auto-fill, minmax(min(max(6.1rem, 30%), 100%), 1fr)); gap: 0.25rem; padding-bottom: 0.2rem }

.place { display: flex; gap: 0.2rem; align-items: center; color: var(--soft-ink); font-size: 0.7rem }

select {
  flex: 1;
  width: 0;
  min-height: 1.75rem;
  height: auto;
  padding: 0 0.9rem 0 0.25rem;
  border: 1px solid #8494ad;
  background-color: #f4f7fb;
  background-position: right 0.5rem center, right 0.2rem center;
  background-size: 0.3rem 0.3rem;
  color: var(--ink);
  font: 0.7rem var(--font-message);
}

@media (pointer: coarse) {
  select { min-height: 2.25rem }
}
