.singers { display: flex; flex-wrap: wrap; gap: 0.6rem; justify-content: center; --portrait-size: 2.4rem }
section { display: grid; flex: 1 1 10.5rem; gap: 0.5rem; max-width: 14rem; padding: 0.7rem; border: 1px solid var(--rule); border-radius: 1rem; background: var(--cream) }
.fixed { border-color: var(--color); background: color-mix(in srgb, var(--color) 14%, white) }
header { display: flex; align-items: center; justify-content: space-between }
label { gap: 0 }
label span { display: flex; justify-content: space-between; color: var(--soft-ink); font-size: 0.875rem; font-weight: 400 }
strong { color: var(--deep) }
input { width: 100%; --primary-text: var(--color) }
