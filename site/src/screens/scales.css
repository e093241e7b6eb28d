.scales { isolation: isolate; width: min(100%, 44rem); margin: 0 auto; padding: 0.5rem 1rem; --portrait-size: 2.4rem }
.scale { display: grid; grid-template-columns: 4.5rem minmax(0, 1fr); padding-block: 0.3rem }
h3 { padding-top: 0.4rem; font-size: 1.1rem }
h3 small { display: block; font-family: var(--font-sans); font-weight: 400 }
small { color: var(--soft-ink); font-size: 0.75rem }
.home small { color: var(--ink); font-weight: 700 }

ol { display: grid; grid-template-columns: repeat(5, minmax(0, 1fr)); margin: 0; padding: 0; list-style: none }
li { display: flex; flex-direction: column-reverse; gap: 0.15rem; margin: 0; text-align: center }

/* Behind the faces is a line with a dot for each step. Those that don't fit over it wrap. */
.faces {
  display: flex;
  flex: 1;
  flex-wrap: wrap;
  place-content: center;
  min-height: var(--portrait-size);
  background:
    radial-gradient(circle, #cdb999 4px, transparent 5px),
    linear-gradient(var(--rule) 0 0) center / 100% 2px no-repeat;
}

.face { z-index: 1; margin-inline: -0.4rem; border-radius: 50%; box-shadow: 0 0 0 2px var(--color) }
.shared .face { scale: 0.72; margin: -0.2rem -0.55rem; filter: saturate(0.4) }

/* Each face is in front of the next, so that none is covered from both sides. */
.face:nth-child(1) { z-index: 4 }
.face:nth-child(2) { z-index: 3 }
.face:nth-child(3) { z-index: 2 }
.face.own { z-index: 5 }

@media (max-width: 40rem) {
  .scales { padding-inline: 0.6rem; --portrait-size: 2rem }
  .scale { grid-template-columns: 3.3rem minmax(0, 1fr) }
}

/* On a phone they stand two abreast, close to their step's dot. */
@media (max-width: 32rem) {
  .faces { padding-inline: calc(50% - 1.3rem) }
}
