.light { min-height: 100dvh; background: var(--paper); color: var(--ink) }
header { position: relative }
h1 { position: absolute; inset: 0.45rem 0 auto; z-index: 1; font-size: clamp(1.5rem, 3vw, 2rem); font-style: italic; text-align: center }
