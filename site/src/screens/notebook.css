.pool { display: grid; gap: 0.5rem; width: min(100%, 44rem); margin: 0 auto; padding: 1rem }
.pool h3, .pool small { text-align: center }
.pool small { color: var(--soft-ink) }
.mornings { padding: 0.4rem 0.8rem }
.verdict { white-space: normal }
