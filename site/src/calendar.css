.nights { display: grid; grid-template-columns: repeat(auto-fill, minmax(4rem, 1fr)); gap: 0.4rem }

.nights button {
  display: grid;
  justify-items: center;
  padding: 0.4rem 0;
  border: 1px solid #ffffff1c;
  border-radius: 0.5rem;
  background: #18213d;
  font-size: 0.75rem;
}
.nights button:hover, .nights [aria-current="true"] { border-color: var(--lamp) }
.nights strong { font: 1.4rem var(--font-heading) }
