.mornings { padding: 0.4rem 0.8rem; border: 1px solid var(--rule); border-radius: 1rem; background: var(--cream) }
