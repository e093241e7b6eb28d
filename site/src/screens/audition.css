button { border: 1px solid var(--color); background: var(--cream); border-radius: 2rem; color: var(--deep) }
