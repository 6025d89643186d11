footer { padding: 0.5rem 1rem; border-top: 1px solid var(--faint-ink) }

.row { --gap: 0.4rem }
.tally { display: grid; margin-right: auto; font-size: 1.15rem; line-height: 1.15 }
.tally small { color: var(--soft-ink); font-size: 0.8rem }

.primary { border-color: transparent; background: #263d78; color: #fff }
.primary:disabled { opacity: 0.35 }

.remark { margin: 0 0 0.5rem; padding-left: 0.6rem; border-left: 3px solid #a8412b; font-size: 0.88rem }

/* In a narrow notebook the buttons stay on one line, which leaves the sheet its room. */
@container (width < 360px) {
  footer { padding: 0.3rem 0.5rem }
  button { padding-inline: 0.45rem; font-size: 0.9rem }
  .remark { margin-bottom: 0.25rem; font-size: 0.8rem; line-height: 1.25 }
}
