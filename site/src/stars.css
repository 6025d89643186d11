.stars { color: #8885; letter-spacing: 0.05em; white-space: nowrap }
.earned { color: light-dark(#b97a00, var(--lamp)) }
