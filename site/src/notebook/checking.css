footer { padding: 0.5rem 1rem; border-top: 1px solid var(--faint-ink) }

.row { --gap: 0.4rem }
.tally { display: grid; margin-right: auto; font-size: 1.15rem; line-height: 1.15 }
.tally small { color: var(--soft-ink); font-size: 0.8rem }

.primary { border-color: transparent; background: #263d78; color: #fff }
.primary:disabled { opacity: 0.35 }

.remark { margin: 0 0 0.5rem; padding-left: 0.6rem; border-left: 3px solid #a8412b; font-size: 0.88rem }
