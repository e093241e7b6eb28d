.singers { display: flex; flex-wrap: wrap; gap: 0.6rem; justify-content: center; --portrait-size: 2.4rem }
section { display: grid; flex: 1 1 10.5rem; gap: 0.5rem; max-width: 14rem; padding: 0.7rem }
.fixed { border-color: var(--color); background: color-mix(in srgb, var(--color) 14%, white) }
header { display: flex; align-items: center; justify-content: space-between }
label { display: block }
label span { display: flex; justify-content: space-between; color: var(--soft-ink); font-size: 0.875rem; font-weight: 400 }
strong { color: var(--deep) }

/* These are the browser's own sliders, which can take their vendor's color. */
input { all: revert; display: block; width: 100%; height: 1.6rem; margin: 0; accent-color: var(--deep) }
input::-webkit-slider-thumb, input::-webkit-slider-runnable-track { all: revert }
input::-moz-range-thumb, input::-moz-range-track, input::-moz-range-progress { all: revert }
