button { border-color: var(--color); border-radius: 2rem; color: var(--deep) }
