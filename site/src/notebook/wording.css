.wording { font-family: var(--font-message); white-space: normal }
mark { padding: 0; border-radius: 0.15em; background: #ffd34f; box-shadow: 0 0 0 0.12em #ffd34f; color: #2c2619 }
del { color: #a8412b }
