@import "stet/look";

@palette { color: #b8402c; gray: warm; buttons: ink }

:root {
  --paper: #fbf3e4;
  --cream: #fffbf2;
  --dark: #33232b;
  --ink: var(--dark);
  --soft-ink: #6b585c;
  --rule: #e5d5bb;
  --astray: #ddd5cc;
  --unanswered: #b3a59c;
  --radius: 12px;
  --font-size: 16px;
  --font-heading: "Iowan Old Style", "Palatino Linotype", Palatino, Georgia, serif;
}

h2, h3 { font-family: var(--font-heading) }
h2 { font-size: clamp(1.45rem, 4vw, 1.85rem); line-height: 1.15 }
h3 { font-size: 1.2rem }

/* Each vendor has one color wherever they appear, and a deeper shade of it for text. */
.vendor-bruno { --color: #d6452f; --deep: #a32c1a; --on-color: white }
.vendor-mira { --color: #e5a50a; --deep: #855c00; --on-color: var(--dark) }
.vendor-tomas { --color: #2b80bd; --deep: #1a5c8c; --on-color: white }
.vendor-odile { --color: #9350a8; --deep: #6f3483; --on-color: white }
.vendor-kofi { --color: #319560; --deep: #1c6b41; --on-color: white }

/* A slip that's only possible has a tint of its vendor's color. */
.possible { --faint: color-mix(in srgb, var(--color) 30%, var(--cream)) }

/* A high-contrast theme would drop the fills and rings by which a drawing tells vendors apart. So a
   drawing keeps those, and takes just its ink and its ground from the theme. */
@media (forced-colors: active) {
  .drawing { forced-color-adjust: none; color: CanvasText; --ink: CanvasText; --soft-ink: CanvasText; --cream: Canvas; --rule: color-mix(in srgb, CanvasText 45%, Canvas) }
  .drawing, .drawing [class*=vendor-] { --deep: color-mix(in srgb, var(--color) 65%, CanvasText) }
}

.screen {
  display: grid;
  grid-template-columns: minmax(0, 1fr);
  gap: 1.1rem;
  max-width: 62rem;
  margin: 0 auto;
  padding: 1.1rem 1rem 3rem;
}

.screen hgroup { max-width: 44rem; margin: 0 auto; text-align: center }
.screen h2:focus { outline: none }
.screen > .alert { justify-self: center }
.screen hgroup p { margin-top: 0.4rem; color: var(--soft-ink); text-wrap: balance }

.panel { border: 1px solid var(--rule); border-radius: 1rem; background: var(--cream) }

.actions { display: flex; flex-wrap: wrap; gap: 0.6rem; justify-content: center; align-items: center }
.actions button { min-height: 2.75rem; padding-inline: 1.2rem; border-radius: 2rem }
.actions button:where(:not(.primary, .ghost)) { border: 1px solid #d3bf9e; background: var(--cream) }
.actions button:where(:not(.primary):hover, [aria-pressed=true]) { background: color-mix(in srgb, var(--color) 22%, white) }
@media (forced-colors: active) { .actions button[aria-pressed=true] { background: Highlight; color: HighlightText } }
.footnote { max-width: 44rem; margin: 0 auto; color: var(--soft-ink); font-size: 0.875rem; text-align: center }
